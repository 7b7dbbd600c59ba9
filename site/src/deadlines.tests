import ./retreat { plan_retreat }
import ./samples { Sketch, from_sketches, placed }

const opening = 600

test "a base has to be decided as early as what's built on it" {
  retreat = plan_retreat([placed(1, 10), placed(2, 40, on: [1]), placed(3, 5)], 2, 0)
  expect retreat.steps.map(step => step.change.id) == [2, 3, 1]
  expect last_safe_moment(retreat, opening) == 550
  expect latest_starts(retreat, opening) == [550, 595, 590]
  expect decision_deadlines(retreat, opening) == [550, 595, 550]
}

test "changes that share an engineer can't both wait until the end" {
  retreat = plan_retreat([placed(1, 30), placed(2, 60)], 1, 0)
  expect decision_deadlines(retreat, opening) == [510, 570]
}

test "the first card's deadline is the last safe moment" (sketches: List<Sketch>) {
  retreat = plan_retreat(from_sketches(sketches[..min(sketches.size, 8)]), 2, 0)
  first = decision_deadlines(retreat, opening).min() else opening
  expect first == last_safe_moment(retreat, opening)
}
