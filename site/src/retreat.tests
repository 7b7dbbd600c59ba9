import ./handover { handed_over }
import ./samples { for_good, ids, placed, waiting }

// Each step as its change's id, its engineer, its start and its end.
fn rows(retreat: Retreat) -> List<(Int, Int, Int, Int)> {
  retreat.steps.map(step => (step.change.id, Int(step.engineer), step.start, step.end))
}

fn plan_of(duties: [(Int, Size)]) -> List<Duty> {
  duties.map(((id, engineer)) => Duty { id, engineer })
}

test "a plan that fits is followed, though it's slow, and its steps are listed by time" {
  changes = [placed(1, 10), placed(2, 20), placed(3, 30), placed(4, 5, stage: :backed_out(0))]
  held = plan_of([(4, 1), (2, 0), (3, 0), (1, 1)])
  expect rows(plan_retreat(changes, 2, 0, held: held))
    == [(2, 0, 0, 20), (1, 1, 0, 10), (3, 0, 20, 50)]
}

test "a plan isn't followed if it misses a change, undoes a base first or names nobody" {
  changes = [placed(1, 10), placed(2, 20, on: [1])]
  for held in [plan_of([(2, 1)]), plan_of([(1, 1), (2, 1)]), plan_of([(2, 1), (1, 2)])] {
    expect rows(plan_retreat(changes, 2, 0, held: held)) == [(2, 0, 0, 20), (1, 0, 20, 30)]
  }
}

test "with nothing started there's nothing to undo" {
  retreat = plan_retreat([waiting(1, 10)], 2, 0)
  expect retreat.steps.is_empty() and retreat.length == 0
}

test "a chain is undone from the top, and spare engineers can't hurry it" {
  retreat = plan_retreat([placed(1, 10), placed(2, 20, on: [1]), placed(3, 5, on: [2])], 3, 0)
  expect rows(retreat) == [(3, 0, 0, 5), (2, 0, 5, 25), (1, 0, 25, 35)]
  expect retreat.length == 35
}

test "two engineers undo two branches at once, and their base waits for both" {
  changes = [placed(1, 10), placed(2, 20, on: [1]), placed(3, 30, on: [1])]
  expect rows(plan_retreat(changes, 2, 0)) == [(3, 0, 0, 30), (2, 1, 0, 20), (1, 0, 30, 40)]
  expect plan_retreat(changes, 1, 0).length == 60
}

test "an irreversible change and its base are left out" {
  retreat = plan_retreat([placed(1, 10), for_good(2, on: [1]), placed(3, 15, on: [2])], 2, 0)
  expect rows(retreat) == [(3, 0, 0, 15)] and ids(retreat.staying) == [2, 1]
}

test "an undo that's under way keeps its engineer, and needs only what's left" {
  changes = [placed(1, 10), placed(2, 30, on: [1], stage: :undoing(100, 1))]
  expect rows(plan_retreat(changes, 2, 112)) == [(2, 1, 0, 18), (1, 1, 18, 28)]

  // That engineer has gone home.
  expect rows(plan_retreat(handed_over(changes, 1, 112), 1, 112)) == [(2, 0, 0, 18), (1, 0, 18, 28)]
}

test "when the crew is cut, an undo that has lost its engineer is taken over before any new one" {
  changes = [
    placed(1, 50),
    placed(2, 10, stage: :undoing(0, 2)),
    placed(3, 20, stage: :undoing(0, 1)),
  ]
  expect rows(plan_retreat(handed_over(changes, 2, 0), 2, 0))
    == [(2, 0, 0, 10), (3, 1, 0, 20), (1, 0, 10, 60)]

  // Alone, the engineer takes over one, and the other is paused.
  expect rows(plan_retreat(handed_over(changes, 1, 0), 1, 0))
    == [(2, 0, 0, 10), (1, 0, 10, 60), (3, 0, 60, 80)]
}
