// The board's four columns, and the moves between them.
import ./change { Stage }

pub table Column | label: Str   | when_empty: Str {
  waiting        | "Waiting"    | "Nothing is waiting."
  running        | "Running"    | "Start a change, or drag it here."
  verified       | "Verified"   | "Changes that pass their check go here."
  backed_out     | "Backed out" | "Nothing has been backed out."
}

pub table column_of(stage: Stage) -> Column {
  :waiting or :deferred                          => :waiting
  :running(_)                                    => :running
  :verified(_, _)                                => :verified
  :undoing(_, _) or :paused(_) or :backed_out(_) => :backed_out
}

pub type Move = start | verify | begin_undo | finish_undo | requeue | defer | restore

// What it means to drop a card in another column.
pub table move_for(from: Stage, to: Column) -> Move? {
  :waiting                       | :running    => :start
  :running(_)                    | :verified   => :verify
  :running(_) or :verified(_, _) | :backed_out => :begin_undo
  :backed_out(_)                 | :waiting    => :requeue
  _                              | _           => none
}

// What to say when a drop means nothing.
pub table way_on(from: Stage) -> Str {
  :waiting                     => "A waiting change has to be started first."
  :deferred                    => "A deferred change has to be restored first."
  :running(_)                  => "A running change can only be verified or backed out."
  :verified(_, _)              => "A verified change can only be backed out."
  :undoing(_, _) or :paused(_) => "Confirm that it has been undone first."
  :backed_out(_)               => "To try it again, move it to Waiting first."
}
