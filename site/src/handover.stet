// What becomes of the undos that are under way when engineers go home.
import ./change { Change, Crew, Minute, has_one_undo_each, is_in_build_order }

// An undo whose engineer has gone is taken over if anyone is free, and is otherwise paused.
pub fn handed_over(changes: [Change], crew: Crew, now: Minute) -> List<Change> {
  proved require is_in_build_order(changes) and has_one_undo_each(changes)
  claim is_handover(changes, result, crew, now) and has_one_undo_each(result)

  var handed: List<Change> = copy changes
  for at, change in changes {
    :undoing(since, engineer) = change.stage else continue
    if engineer < crew { continue }
    handed[at].stage = match first_free(handed, crew) {
      some(other) => :undoing(since, other)
      none => :paused(max(0, now - since))
    }
  }

  handed
}

// Only those undos change. Each keeps the work done on it, and is paused only if everyone is busy.
pub spec fn is_handover(before: [Change], after: [Change], crew: Crew, now: Minute) -> Bool {
  after.size == before.size and every at, was in before {
    if was.stage is :undoing(since, engineer) and engineer >= crew {
      (after[at].id, after[at].card) == (was.id, was.card) and match after[at].stage {
        :undoing(from, other) => from == since and other < crew
        :paused(minutes_done) => minutes_done == max(0, now - since) and is_all_busy(after, crew)
        else => false
      }
    } else {
      after[at] == was
    }
  }
}

spec fn is_all_busy(changes: [Change], crew: Crew) -> Bool {
  every engineer in 0..crew { changes.any(change => change.engineer() == engineer) }
}

fn first_free(changes: [Change], crew: Crew) -> Size? {
  claim match result {
    some(engineer) => engineer < crew and changes.all(change => change.engineer() != engineer)
    none => is_all_busy(changes, crew)
  }

  for engineer in 0..crew {
    if changes.all(change => change.engineer() != engineer) { return engineer }
  }

  none
}
