// What would follow from starting a change now.
import ./change { Change, Crew, Minute, are_undos_unhindered, is_in_build_order, with_stage }
import ./plan { Duty }
import ./retreat { plan_retreat, revised }
import ./work_times { all_checked_at }

// `checked_at` is when this change, and all that's running already, will have been made and
// checked. That's when she may learn that it has to go, so that's when its retreat would begin.
pub data Outlook { checked_at: Int, retreat_length: Int }

pub fn Outlook.retreat_ends(self) -> Int { @checked_at + @retreat_length }

// It goes by the plan that the start would put on the sheet, in place of the one that's `held`.
pub fn outlook_for(
  changes: [Change],
  held: [Duty],
  list_plan: [Duty],
  at: Size,
  crew: Crew,
  now: Minute,
) -> Outlook {
  proved require is_in_build_order(changes)
    and are_undos_unhindered(changes, crew)
    and at < changes.size
  proved require every base in changes {
    if changes[at].is_built_on(base) { base.stage is :verified(_, _) }
  }

  outlook_after(with_started(changes, at, now), held, list_plan, crew, now)
}

// `started` is the board as a start would leave it.
pub fn outlook_after(
  started: [Change],
  held: [Duty],
  list_plan: [Duty],
  crew: Crew,
  now: Minute,
) -> Outlook {
  proved require is_in_build_order(started) and are_undos_unhindered(started, crew)

  Outlook {
    checked_at: all_checked_at(started, now),
    retreat_length: plan_retreat(
      started,
      crew,
      now,
      held: revised(held, list_plan, started, crew, now),
    ).length,
  }
}

pub fn with_started(changes: [Change], at: Size, now: Minute) -> List<Change> {
  proved require is_in_build_order(changes) and at < changes.size
  claim result == with_stage(changes, changes[at].id, :running(now))

  var started: List<Change> = copy changes
  started[at].stage = :running(now)
  started
}
