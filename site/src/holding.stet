// Proofs that the board holds to its plan. The page calls none of this.
import ./change { Change, Minute }
import ./deadlines { decision_deadlines, latest_starts }
import ./night { Night }
import ./retreat { Retreat }
import ./timetable { Step }

// When step `at` has to end.
spec fn finish_by(retreat: Retreat, opening: Minute, at: Int) -> Int {
  require 0 <= at < retreat.steps.size

  latest_starts(retreat, opening)[at] + retreat.steps[at].end - retreat.steps[at].start
}

// Each step of `after` is one of `before`, and takes no longer. It only holds up those that it did.
pub spec fn is_left_of(before: [Step], after: [Step]) -> Bool {
  is_each_kept = every step in after {
    any was in before {
      was.change.id == step.change.id and step.end - step.start <= was.end - was.start
    }
  }

  is_each_kept and every later in 0..after.size {
    every earlier in 0..later {
      every i, first in before {
        every j, second in before {
          if first.change.id == after[earlier].change.id
              and second.change.id == after[later].change.id
              and after[earlier].holds_up(after[later]) {
            i < j and first.holds_up(second)
          }
        }
      }
    }
  }
}

// So no step has to begin or end any sooner than it did.
pub proof fn is_no_earlier(before: Retreat, after: Retreat, opening: Minute, was: Size, at: Size) {
  require is_left_of(before.steps, after.steps)
  require was < before.steps.size and at < after.steps.size
  require before.steps[was].change.id == after.steps[at].change.id
  require latest_starts(before, opening) returns _ and latest_starts(after, opening) returns _

  claim finish_by(before, opening, was) <= finish_by(after, opening, at)
  claim latest_starts(before, opening)[was] <= latest_starts(after, opening)[at]

  decreases after.steps.size - at

  prove every next in at + 1..after.steps.size {
    if after.steps[at].holds_up(after.steps[next]) {
      finish_by(before, opening, was) <= latest_starts(after, opening)[next]
    }
  } by {
    if before.steps.find_where(step => step.change.id == after.steps[next].change.id)
        is some(next_was) {
      is_no_earlier(before, after, opening, next_was, next)
    }
  }
}

proof fn is_decided_no_earlier(
  before: Retreat,
  after: Retreat,
  opening: Minute,
  was: Size,
  at: Size,
) {
  require is_left_of(before.steps, after.steps)
  require every step in after.steps { before.steps.any(it => it.change == step.change) }
  require was < before.steps.size and at < after.steps.size
  require before.steps[was].change == after.steps[at].change
  require latest_starts(before, opening) returns _ and latest_starts(after, opening) returns _
  require decision_deadlines(before, opening) returns _
    and decision_deadlines(after, opening) returns _

  claim decision_deadlines(before, opening)[was] <= decision_deadlines(after, opening)[at]

  decreases at

  is_no_earlier(before, after, opening, was, at)
  prove every above in 0..at {
    if after.steps[above].change.is_built_on(after.steps[at].change) {
      decision_deadlines(before, opening)[was] <= decision_deadlines(after, opening)[above]
    }
  } by {
    if before.steps.find_where(step => step.change == after.steps[above].change)
        is some(above_was) {
      is_decided_no_earlier(before, after, opening, above_was, above)
    }
  }
}

// The clock alone changes no engineer's steps or their order.
pub proof fn the_clock_moves_no_step(night: Night, now: Minute, later: Minute) {
  spec before = night.retreat(now).steps
  spec after = night.retreat(later).steps

  require night.is_planned() and now <= later
  require night.retreat(now) returns _ and night.retreat(later) returns _

  claim every was in before {
    after.any(step => (step.change, step.engineer) == (was.change, was.engineer))
  }

  claim every step in after { before.any(was => was.change == step.change) }
  claim is_left_of(before, after)

  prove every was in before { after.any(step => step.change == was.change) }
}

// Nor does it move a "Begin by" or a "Decide by" earlier.
pub proof fn the_clock_brings_nothing_forward(night: Night, now: Minute, later: Minute) {
  spec before = night.retreat(now)
  spec after = night.retreat(later)
  spec opening = night.opening

  require night.is_planned() and now <= later
  require latest_starts(before, opening) returns _ and latest_starts(after, opening) returns _
  require decision_deadlines(before, opening) returns _
    and decision_deadlines(after, opening) returns _

  claim every i, was in before.steps {
    every j, step in after.steps {
      if step.change == was.change {
        latest_starts(before, opening)[i] <= latest_starts(after, opening)[j]
          and decision_deadlines(before, opening)[i] <= decision_deadlines(after, opening)[j]
      }
    }
  } by {
    is_no_earlier(before, after, opening, i, j)
    is_decided_no_earlier(before, after, opening, i, j)
  }

  the_clock_moves_no_step(night, now, later)
}
