import json
import random

import ./change { Crew }
import ./deadlines { decision_deadlines, latest_starts }
import ./samples { from_scenes, night_of, placed, random_scenes, scene_time }
import ./timetable { Step }

// Verified changes, a few of which build on another. There are too many for the search to try
// every order.
fn large_night(seed: Int, size: Int, crew: Crew) -> Night {
  var rng = random.new(seed), changes = List<Change>()
  for id in 0..size {
    bases: List<Int> = if id > 0 and rng.below(4) == 0 { [rng.below(id)] } else { [] }
    changes.push(placed(id, 5 + rng.below(40), on: bases))
  }

  night_of(crew, changes)
}

fn reloaded(night: Night) -> Night {
  json.try_decode<Night>(json.encode(night)) else panic("a night reads back")
}

// Each engineer's cards, in turn.
fn lanes(night: Night, now: Minute) -> List<List<Int>> {
  steps = night.retreat(now).steps
  List.filled_by(
    night.crew,
    engineer => steps.filter(step => step.engineer == engineer).map(step => step.change.id),
  )
}

// Each card's "Begin by" and "Decide by", by its id.
fn times_shown(night: Night, now: Minute) -> Map<Int, (Int, Int)> {
  retreat = night.retreat(now)
  begin_by = latest_starts(retreat, night.opening)
  decide_by = decision_deadlines(retreat, night.opening)
  var times = Map<Int, (Int, Int)>()
  for at, step in retreat.steps { times[step.change.id] = (begin_by[at], decide_by[at]) }
  times
}

fn expect_to_hold(night: Night, from: Minute, minutes: Int) {
  for now in from..from + minutes {
    expect lanes(night, now + 1) == lanes(night, now)
    later = times_shown(night, now + 1)
    for id, (begin_by, decide_by) in times_shown(night, now) {
      expect later[id].0 >= begin_by and later[id].1 >= decide_by
    }
  }
}

test "the clock alone changes nobody's steps, and brings no deadline forward" {
  set_time_limit(120s)
  for seed in 0..100 {
    var night = night_of(4, from_scenes(random_scenes(seed, 9)))
    night.set_crew(1 + seed % 3, scene_time)
    expect_to_hold(reloaded(night), scene_time, 8)
  }

  for seed in 0..6 {
    var night = large_night(seed, 15, 2 + seed % 3)
    night.begin_undo(14, 100)
    expect_to_hold(reloaded(night), 100, 45)
  }
}

// The first step whose minutes are up, or else the first that's in turn and whose "Begin by" is
// within `early_by` minutes.
fn step_due(night: Night, now: Minute, early_by: Int) -> Step? {
  retreat = night.retreat(now)
  begin_by = latest_starts(retreat, night.opening)
  for at, step in retreat.steps {
    is_due = if step.change.engineer() is none {
      step.start == 0 and begin_by[at] <= now + early_by
    } else {
      step.change.due_at() == now
    }

    if is_due { return step }
  }

  none
}

test "beginning each step by its Begin by ends by opening, on large nights too" {
  set_time_limit(240s)
  for seed in 0..24 {
    var night = large_night(seed, 12 + seed, 2 + seed % 4), rng = random.new(seed)

    // Moving the opening is an edit, so the retreat has been planned by the board itself.
    night.set_opening(700, 0)
    for now in last_safe_moment(night.retreat(0), night.opening) - 10..=night.opening {
      early_by = if seed % 2 == 0 { 0 } else { rng.below(10) }
      while step_due(night, now, early_by) is some(step) {
        id = step.change.id
        if step.change.engineer() is none {
          night.begin_undo(id, now)
        } else {
          night.finish_undo(id, now)
        }

        night = reloaded(night)
      }
    }

    expect not night.changes.any(change => change.is_in_place())
  }
}
