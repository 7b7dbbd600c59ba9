// Short ways to write changes, for the tests of the rules.
import json { Json }
import random

import ./change { Card, Change, Crew, Minutes, Stage, WayBack }
import ./forecast { forecast_of }
import ./log { Entry, Start }
import ./night { Night }

// It takes 20 minutes to make and 10 to check.
pub fn card(way_back: WayBack, on: List<Int> = []) -> Card {
  Card { title: "A change", make: 20, check: 10, way_back, builds_on: on }
}

// A change at any stage but waiting, which has its own function below.
pub fn placed(
  id: Int,
  undo: Minutes,
  on: List<Int> = [],
  stage: Stage = :verified(0, 0),
) -> Change {
  require stage is not :waiting

  Change { id, card: card(:undo(undo), on: on), stage }
}

pub fn waiting(
  id: Int,
  undo: Minutes,
  on: List<Int> = [],
  make: Minutes = 20,
  check: Minutes = 10,
) -> Change {
  Change { id, card: Card { ..card(:undo(undo), on: on), make, check } }
}

pub fn for_good(id: Int, on: List<Int> = [], stage: Stage = :verified(0, 0)) -> Change {
  Change { id, card: card(:irreversible, on: on), stage }
}

// Verified changes with no bases, numbered from 1.
pub fn side_by_side(undos: [Minutes]) -> List<Change> {
  List.filled_by(undos.size, at => placed(at + 1, undos[at]))
}

pub fn ids(changes: [Change]) -> List<Int> { changes.map(change => change.id) }

data SavedNight { name: Text, opening: Int, crew: Crew, changes: List<Change>, log: List<Entry> }
SavedNight is Json

// A night that's part of the way through, as it would be saved, with a start in the log for each
// change that's in place.
pub fn night_text(crew: Crew, changes: [Change], opening: Int = 600) -> Text {
  start = Start { minutes_late: 0, is_irreversible: false, override: none }
  log = changes.filter(change => change.is_in_place()).map(change => Entry {
    at: change.started_at() else 0,
    event: :started(start),
    change_id: change.id,
  })

  json.encode(SavedNight { name: "Test", opening, crew, changes, log })
}

// That night, for a bank that opens at minute 600.
pub fn night_of(crew: Crew, changes: [Change]) -> Night {
  json.try_decode<Night>(night_text(crew, changes))
    else panic("the test's changes should fit together")
}

// The file of a rehearsal that's `now` minutes past midnight, for a bank that opens at 06:00.
pub fn rehearsal_text(crew: Crew, changes: [Change], now: Int) -> Text {
  `{"night":` + night_text(crew, changes, opening: 360) + `,"clock":{"rehearsal":` + "{now}}}"
}

// What a generated test knows of one change. Few values are used, so that ties are common.
pub type Short = Int where 1 <= it <= 7
pub type Back = Int where 1 <= it <= 4
pub data Sketch { undo: Short, steps_back: List<Back> }

pub type Fate =
  | verified
  | running
  | irreversible
  | undoing(engineer: Back, for_minutes: Short)
  | paused(after_minutes: Short)
  | waiting
  | backed_out

pub data Scene { sketch: Sketch, fate: Fate }

pub const scene_time = 500

// Changes in any stages that a night could have at `scene_time`. One whose fate is impossible,
// given its bases, is waiting. An undo may have overrun, and its engineer may have left a smaller
// crew.
pub fn from_scenes(scenes: [Scene]) -> List<Change> {
  var changes = from_sketches(scenes.map(scene => scene.sketch))
  for id, scene in scenes {
    is_ready = changes[id].card.builds_on.all(base => changes[base].stage is :verified(_, _))
    if scene.fate is :irreversible { changes[id].card.way_back = :irreversible }
    changes[id].stage = match scene.fate {
      :backed_out => :backed_out(0)
      :verified | :irreversible if is_ready => :verified(0, 0)
      :running if is_ready => :running(scene_time - 5)
      :paused(minutes) if is_ready => :paused(minutes)
      :undoing(engineer, minutes)
        if is_ready and changes.all(other => other.engineer() != engineer - 1) =>
          :undoing(scene_time + 1 - minutes, engineer - 1)
      else => :waiting
    }
  }

  changes
}

// Scenes that are mostly in place, since a generated list is often short, or all waiting.
pub fn random_scenes(seed: Int, size: Int) -> List<Scene> {
  var rng = random.new(seed), scenes = List<Scene>()
  for _ in 0..size {
    fate: Fate = match rng.below(12) {
      0 => :irreversible
      1 => :waiting
      2 => :running
      3..=5 => :undoing(1 + rng.below(4), 1 + rng.below(4))
      else => :verified
    }

    steps_back: List<Back> = if rng.below(2) == 0 { [1 + rng.below(4)] } else { [] }
    scenes.push(Scene { sketch: Sketch { undo: 1 + rng.below(7), steps_back }, fate })
  }

  scenes
}

// Verified changes, numbered from 0, each built on some of the four before it.
pub fn from_sketches(sketches: [Sketch]) -> List<Change> {
  var changes = List<Change>()
  for id, sketch in sketches {
    bases = sketch.steps_back.map(back => id - back).filter(base => base >= 0)
    changes.push(placed(id, sketch.undo, on: bases[..min(bases.size, 2)]))
  }

  changes
}

// A night at `scene_time` that's mostly still to come, with cards in every stage. Its cards aren't
// numbered in build order.
pub fn random_list(seed: Int, size: Int) -> Night {
  var rng = random.new(seed), scenes = random_scenes(seed, size)
  for at, edit scene in scenes {
    if at >= size / 3 or rng.below(3) == 0 {
      scene.fate = if rng.below(15) == 0 { :backed_out } else { :waiting }
    }
  }

  var numbers = List.filled_by(size, at => at + 1), changes = from_scenes(scenes)
  rng.shuffle(edit numbers)
  for at, edit change in changes {
    if change.stage is :waiting and at > 0 and rng.below(5) == 0 {
      change.card.builds_on.push(rng.below(at))
    }

    change.id = numbers[at]
    change.card.builds_on = change.card.builds_on.map(base => numbers[base])
    (change.card.make, change.card.check) = (1 + rng.below(40), 1 + rng.below(3))
    change.must_go = rng.below(10) == 0
    if not change.is_irreversible() { change.card.way_back = :undo(5 + 5 * rng.below(9)) }
    if change.stage is :waiting and rng.below(10) == 0 { change.card.way_back = :irreversible }
    if change.stage is :waiting and rng.below(15) == 0 { change.stage = :deferred }
  }

  // Setting the crew hands over its undos, and plans it.
  var night = night_of(5, changes)
  night.set_crew(1 + seed % 4, scene_time)
  night
}

// Moves the opening, so that the list has this many minutes to spare at `scene_time`. If they're
// negative, it's over.
pub fn with_spare(take night: Night, minutes: Int) -> Night {
  spare = forecast_of(night, scene_time).minutes_spare()
  night.set_opening(night.opening - spare + minutes, scene_time)
  night
}
