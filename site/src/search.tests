import random

import ./handover { handed_over }
import ./retreat { plan_retreat }
import ./samples { Scene, Sketch, from_scenes, from_sketches, placed, random_scenes, scene_time }

type FewEngineers = Int where 1 <= it <= 3

// The least time that any plan could take. It tries every order, with every engineer for each undo.
fn shortest_possible(changes: [Change], ends: Map<Int, Int>, free_at: List<Int>) -> Int {
  var lengths = List<Int>()
  for change in changes {
    above = changes.filter(other => other.card.builds_on.has(change.id))
    if ends.has(change.id) or above.any(other => not ends.has(other.id)) { continue }
    :undo(whole) = change.card.way_back else panic("these can all be undone")
    minutes = if change.stage is :paused(done) { max(1, whole - done) } else { whole }
    for engineer, free in free_at {
      if free_at[..engineer].has(free) { continue }
      end = max(free, above.map(other => ends[other.id]).max() else 0) + minutes
      var next_ends = copy ends, next_free_at = copy free_at
      next_ends[change.id] = end
      next_free_at[engineer] = end
      lengths.push(shortest_possible(changes, next_ends, next_free_at))
    }
  }

  lengths.min() else (free_at.max() else 0)
}

// Whether it's irreversible, or something that can't be undone is in place on top of it.
fn must_stay(change: Change, changes: [Change]) -> Bool {
  change.card.way_back is :irreversible
    or changes.any(
      above => above.stage is not :waiting | :backed_out(_)
        and above.card.builds_on.has(change.id)
        and must_stay(above, changes)
    )
}

// The same, for changes in any stages. An undo that's under way goes on with its own engineer.
fn shortest_from_here(changes: [Change], crew: Crew, now: Minute) -> Int {
  var ends = Map<Int, Int>(), free_at = List.filled(crew, 0)
  for change in changes {
    (:undoing(since, own), :undo(whole)) = (change.stage, change.card.way_back) else continue
    free_at[own] = max(1, since + whole - now)
    ends[change.id] = free_at[own]
  }

  going = changes.filter(
    change => change.stage is not :waiting | :backed_out(_) and not must_stay(change, changes)
  )
  shortest_possible(going, ends, free_at)
}

fn random_night(seed: Int, size: Int) -> List<Change> {
  var rng = random.new(seed), changes = List<Change>()
  for id in 0..size {
    var bases = List<Int>()
    for base in 0..id {
      if rng.below(size) == 0 { bases.push(base) }
    }

    changes.push(placed(id, 5 + rng.below(56), on: bases))
  }

  changes
}

test "the search beats taking the longest undo first" {
  changes = [placed(1, 30), placed(2, 30), placed(3, 20), placed(4, 20), placed(5, 20)]
  expect plan_retreat(changes, 2, 0).length == 60
}

test "a small retreat is as short as any could be" (sketches: List<Sketch>, crew: FewEngineers) {
  changes = from_sketches(sketches[..min(sketches.size, 5)])
  best = shortest_possible(changes, Map(), List.filled(crew, 0))
  expect plan_retreat(changes, crew, 0).length == best
}

test "a retreat of seven changes with uneven times is as short as any could be" {
  set_time_limit(120s)
  for seed in 0..12 {
    changes = random_night(seed, 7)
    expect plan_retreat(changes, 2, 0).length == shortest_possible(changes, Map(), [0, 0])
  }
}

test "a small retreat with changes under way or irreversible is as short as any could be" (
  scenes: List<Scene>,
  crew: FewEngineers,
) {
  changes = handed_over(from_scenes(scenes[..min(scenes.size, 5)]), crew, scene_time)
  expect plan_retreat(changes, crew, scene_time).length
    == shortest_from_here(changes, crew, scene_time)
}

test "a retreat of seven changes, some under way or irreversible, is as short as any could be" {
  set_time_limit(120s)
  var mixed = 0, taken_over = 0
  for seed in 0..300 {
    (drawn, crew) = (from_scenes(random_scenes(seed, 7)), 1 + seed % 3)
    changes = handed_over(drawn, crew, scene_time)
    retreat = plan_retreat(changes, crew, scene_time)
    expect retreat.length == shortest_from_here(changes, crew, scene_time)

    engineers = drawn.filter_map(change => change.engineer())
    if not engineers.is_empty() and not retreat.staying.is_empty() { mixed += 1 }
    if engineers.any(engineer => engineer >= crew) { taken_over += 1 }
  }

  // The nights that this test is for do come up.
  expect mixed >= 50 and taken_over >= 50
}

test "on ten changes, far more effort finds nothing better" {
  for seed in 0..40 {
    (changes, crew) = (random_night(seed, 10).reversed(), 2 + seed % 3)
    expect propose_order(changes, crew, 0) == propose_order(changes, crew, 0, effort: 100_000_000)
  }
}

test "with no effort to spend, the search still proposes a whole, safe order" (
  sketches: List<Sketch>,
) {
  changes = from_sketches(sketches).reversed()
  places = propose_order(changes, 2, 0, effort: 0)
  expect places.size == changes.size
  for above in changes {
    for base in above.card.builds_on { expect places[above.id] < places[base] }
  }
}

test "an undo that's under way isn't put off, even for a longer one" {
  changes = [placed(1, 50), placed(2, 10, stage: :undoing(0, 0))]
  expect plan_retreat(changes, 1, 0).steps.map(step => step.change.id) == [2, 1]
}
