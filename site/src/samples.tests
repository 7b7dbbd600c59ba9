// Short ways to write changes, for the tests of the rules.
import ./change { Card, Change, Minutes, Stage, WayBack }

// It takes 20 minutes to make and 10 to check.
pub fn card(way_back: WayBack, on: List<Int> = []) -> Card {
  Card { title: "A change", make: 20, check: 10, way_back, builds_on: on }
}

pub fn placed(
  id: Int,
  undo: Minutes,
  on: List<Int> = [],
  stage: Stage = :verified(0, 0),
) -> Change {
  Change { id, card: card(:undo(undo), on: on), stage }
}

pub fn for_good(id: Int, on: List<Int> = [], stage: Stage = :verified(0, 0)) -> Change {
  Change { id, card: card(:irreversible, on: on), stage }
}

pub fn ids(changes: [Change]) -> List<Int> { changes.map(change => change.id) }

// What a generated test knows of one change. Few values are used, so that ties are common.
pub type Short = Int where 1 <= it <= 7
pub type Back = Int where 1 <= it <= 4
pub data Sketch { undo: Short, steps_back: List<Back> }

// Verified changes, numbered from 0, each built on some of the four before it.
pub fn from_sketches(sketches: [Sketch]) -> List<Change> {
  var changes = List<Change>()
  for id, sketch in sketches {
    bases = sketch.steps_back.map(back => id - back).filter(base => base >= 0)
    changes.push(placed(id, sketch.undo, on: bases[..min(bases.size, 2)]))
  }

  changes
}
