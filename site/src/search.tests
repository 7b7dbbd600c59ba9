import random

import ./retreat { plan_retreat }
import ./samples { Sketch, from_sketches, placed }

type FewEngineers = Int where 1 <= it <= 3

// The least time that any plan could take. It tries every order, with every engineer for each undo.
fn shortest_possible(changes: [Change], ends: Map<Int, Int>, free_at: List<Int>) -> Int {
  var lengths = List<Int>()
  for change in changes {
    above = changes.filter(other => other.card.builds_on.has(change.id))
    if ends.has(change.id) or above.any(other => not ends.has(other.id)) { continue }
    :undo(minutes) = change.card.way_back else panic("these can all be undone")
    for engineer, free in free_at {
      if free_at[..engineer].has(free) { continue }
      end = max(free, above.map(other => ends[other.id]).max() else 0) + minutes
      var next_ends = copy ends, next_free_at = copy free_at
      next_ends[change.id] = end
      next_free_at[engineer] = end
      lengths.push(shortest_possible(changes, next_ends, next_free_at))
    }
  }

  lengths.min() else (free_at.max() else 0)
}

fn random_night(seed: Int, size: Int) -> List<Change> {
  var rng = random.new(seed), changes = List<Change>()
  for id in 0..size {
    var bases = List<Int>()
    for base in 0..id {
      if rng.below(size) == 0 { bases.push(base) }
    }

    changes.push(placed(id, 5 + rng.below(56), on: bases))
  }

  changes
}

test "it beats taking the longest undo first" {
  changes = [placed(1, 30), placed(2, 30), placed(3, 20), placed(4, 20), placed(5, 20)]
  expect plan_retreat(changes, 2, 0).length == 60
}

test "a small retreat is as short as any could be" (sketches: List<Sketch>, crew: FewEngineers) {
  changes = from_sketches(sketches[..min(sketches.size, 5)])
  best = shortest_possible(changes, Map(), List.filled(crew, 0))
  expect plan_retreat(changes, crew, 0).length == best
}

test "so is one of seven changes with uneven times" {
  set_time_limit(120s)
  for seed in 0..12 {
    changes = random_night(seed, 7)
    expect plan_retreat(changes, 2, 0).length == shortest_possible(changes, Map(), [0, 0])
  }
}

test "on ten changes, far more effort finds nothing better" {
  for seed in 0..40 {
    (changes, crew) = (random_night(seed, 10).reversed(), 2 + seed % 3)
    expect propose_order(changes, crew, 0) == propose_order(changes, crew, 0, effort: 100_000_000)
  }
}

test "with no effort to spend, it still proposes a whole, safe order" (sketches: List<Sketch>) {
  changes = from_sketches(sketches).reversed()
  places = propose_order(changes, 2, 0, effort: 0)
  expect places.size == changes.size
  for above in changes {
    for base in above.card.builds_on { expect places[above.id] < places[base] }
  }
}

test "an undo that's under way isn't put off, even for a longer one" {
  changes = [placed(1, 50), placed(2, 10, stage: :undoing(0, 0))]
  expect plan_retreat(changes, 1, 0).steps.map(step => step.change.id) == [2, 1]
}
