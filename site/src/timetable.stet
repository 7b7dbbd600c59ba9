// Gives each undo an engineer and a time.
import ./change { Change, Crew, Minute }
import ./plan { Duty, engineer_in }

// `start` and `end` are in minutes after the retreat is called.
pub data Step { change: Change, engineer: Size, start: Int, end: Int }

pub fn Step.minutes(self) -> Int { @end - @start }

// Whether `later` needs the same engineer as `earlier`, or undoes something that it was built on.
pub fn Step.holds_up(self, later: Step) -> Bool {
  @engineer == later.engineer or @change.is_built_on(later.change)
}

// No step begins until those ahead of it that hold it up have ended.
pub spec fn is_workable(steps: [Step]) -> Bool {
  every later in 0..steps.size {
    every earlier in 0..later {
      if steps[earlier].holds_up(steps[later]) { steps[earlier].end <= steps[later].start }
    }
  }
}

// No step begins later than it has to: it's at once, or just as one that holds it up ends.
pub spec fn has_no_delay(steps: [Step]) -> Bool {
  every later, step in steps {
    step.start == 0 or any earlier in 0..later {
      steps[earlier].holds_up(step) and steps[earlier].end == step.start
    }
  }
}

// The undos that are under way come first, by engineer, and none of them waits for another.
pub spec fn has_undos_first(order: [Change]) -> Bool {
  every later in 0..order.size {
    every earlier in 0..later {
      if order[later].engineer() is some(engineer) {
        order[earlier].engineer() is some(other)
          and other < engineer
          and not order[earlier].is_built_on(order[later])
      }
    }
  }
}

// An undo that's under way carries on at once, with its own engineer.
pub spec fn carries_on(steps: [Step]) -> Bool {
  every step in steps {
    if step.change.engineer() is some(engineer) { step.engineer == engineer and step.start == 0 }
  }
}

// Begins each undo as soon as it can, with the engineer whom the plan names, if it names one.
pub fn lay_out(order: [Change], plan: [Duty], crew: Crew, now: Minute) -> List<Step> {
  proved require every change in order {
    not change.is_irreversible() and (engineer_in(plan, change) else 0) < crew
  }

  claim result.size == order.size and is_workable(result) and has_no_delay(result)
  claim every i, step in result {
    step.change == order[i]
      and step.engineer < crew
      and (engineer_in(plan, order[i]) else step.engineer) == step.engineer
      and step.start >= 0
      and step.end == step.start + order[i].minutes_to_undo(now)
  }

  claim if has_undos_first(order) { carries_on(result) }

  var steps = List<Step>(), free_at = List.filled(crew, 0)
  for change in order {
    invariant every step in steps { step.engineer < crew and step.end <= free_at[step.engineer] }

    // An engineer is only ever busy until the end of a step.
    invariant free_at.size == crew
    invariant every engineer, free in free_at {
      free == 0 or (free > 0 and steps.any(step => step.engineer == engineer and step.end == free))
    }

    // So a step that waits for its engineer begins just as another ends.
    invariant has_no_delay(steps)

    // So an undo that's under way finds its own engineer free.
    invariant if has_undos_first(order) { carries_on(steps) }

    ready_at = earliest_start(steps, change)
    engineer = engineer_in(plan, change) else choose_engineer(free_at, ready_at)
    start = max(ready_at, free_at[engineer])
    end = start + change.minutes_to_undo(now)
    free_at[engineer] = end
    steps.push(Step { change, engineer, start, end })
  }

  steps
}

fn earliest_start(steps: [Step], change: Change) -> Int {
  claim result >= 0
  claim every step in steps { not step.change.is_built_on(change) or step.end <= result }
  claim result == 0 or any step in steps { step.change.is_built_on(change) and step.end == result }

  var start = 0
  for step in steps {
    if step.change.is_built_on(change) { start = max(start, step.end) }
  }

  start
}

// Whoever can begin it soonest, and of those the one who finished last, so that one person tends to
// follow a chain down.
fn choose_engineer(free_at: [Int], ready_at: Int) -> Size {
  proved require not free_at.is_empty()
  claim result < free_at.size
  claim every free in free_at { max(free_at[result], ready_at) <= max(free, ready_at) }

  var chosen: Size = 0
  for engineer, free in free_at {
    if (max(free, ready_at), -free) < (max(free_at[chosen], ready_at), -free_at[chosen]) {
      chosen = engineer
    }
  }

  chosen
}
