// The board's four columns.
import ./change { Stage }

pub table Column | label: Str   | when_empty: Str {
  waiting        | "Waiting"    | "Nothing is waiting."
  running        | "Running"    | "Start a change, or drag it here."
  verified       | "Verified"   | "Changes that pass their check go here."
  backed_out     | "Backed out" | "Nothing has been backed out."
}

pub table column_of(stage: Stage) -> Column {
  :waiting                         => :waiting
  :running(_)                      => :running
  :verified(_, _)                  => :verified
  :undoing(_, _) or :backed_out(_) => :backed_out
}
