// How long a retreat can be put off, as a whole and for each change in it.
import ./change { Minute }
import ./retreat { Retreat }
import ./timetable { Step }

// The last moment at which the whole retreat can be called, and still end by opening.
pub fn last_safe_moment(retreat: Retreat, opening: Minute) -> Int {
  claim every step in retreat.steps { result + step.end <= opening }

  // A minute later would be too late.
  claim if retreat.steps.is_empty() {
    result == opening
  } else {
    any step in retreat.steps { result + step.end == opening }
  }

  opening - retreat.length
}

// Whether the retreat would end after opening, even if it were called now.
pub fn is_retreat_late(retreat: Retreat, opening: Minute, now: Minute) -> Bool {
  claim result == (now + retreat.length > opening)

  now > last_safe_moment(retreat, opening)
}

// The last moment at which each step can begin, if it and those after it are to end by opening.
pub fn latest_starts(retreat: Retreat, opening: Minute) -> List<Int> {
  spec steps = retreat.steps
  claim result.size == steps.size
  claim every i in 0..steps.size { is_latest(steps, result, i, opening) }
  claim every i, step in steps { result[i] >= last_safe_moment(retreat, opening) + step.start }

  var starts = List<Int>.filled(retreat.steps.size, 0)
  for i, step in reverse retreat.steps {
    var end: Int = opening
    for later in i + 1..retreat.steps.size {
      if step.holds_up(retreat.steps[later]) { end = min(end, starts[later]) }
    }

    starts[i] = end - step.minutes()
  }

  starts
}

// Step i ends in time for opening and for every step that it holds up, with no minute to spare.
spec fn is_latest(steps: [Step], starts: [Int], i: Int, opening: Int) -> Bool {
  require starts.size == steps.size and 0 <= i < steps.size

  end = starts[i] + steps[i].end - steps[i].start
  is_in_time = end <= opening and every later in i + 1..steps.size {
    if steps[i].holds_up(steps[later]) { end <= starts[later] }
  }

  is_tight = end == opening
    or any later in i + 1..steps.size { steps[i].holds_up(steps[later]) and end == starts[later] }
  is_in_time and is_tight
}

// The last moment to decide against each step's change. Backing it out begins with whatever was
// built on it, so that's as early as the first of those steps has to begin.
pub fn decision_deadlines(retreat: Retreat, opening: Minute) -> List<Int> {
  spec steps = retreat.steps
  spec starts = latest_starts(retreat, opening)
  claim result.size == steps.size
  claim every i in 0..steps.size { last_safe_moment(retreat, opening) <= result[i] <= starts[i] }
  claim every i, base in steps {
    every j, above in steps {
      if above.change.is_built_on(base.change) { result[i] <= result[j] }
    }
  }

  // It's no earlier than that, either.
  claim every i, base in steps {
    result[i] == starts[i] or any j in 0..i {
      steps[j].change.is_built_on(base.change) and result[i] == result[j]
    }
  }

  var deadlines = List<Int>()
  for i, start in latest_starts(retreat, opening) {
    invariant deadlines.size == i and every base in 0..i {
      every above in 0..base {
        if steps[above].change.is_built_on(steps[base].change) {
          deadlines[base] <= deadlines[above]
        }
      }
    }

    var deadline = start
    for above in 0..i {
      if retreat.steps[above].change.is_built_on(retreat.steps[i].change) {
        deadline = min(deadline, deadlines[above])
      }
    }

    deadlines.push(deadline)
  }

  deadlines
}
