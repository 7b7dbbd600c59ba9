// Short ways to write changes, for the tests of the rules.
import ./change { Card, Change, Minutes, Stage, WayBack }

// It takes 20 minutes to make and 10 to check.
pub fn card(way_back: WayBack, on: List<Int> = []) -> Card {
  Card { title: "A change", make: 20, check: 10, way_back, builds_on: on }
}

pub fn placed(
  id: Int,
  undo: Minutes,
  on: List<Int> = [],
  stage: Stage = :verified(0, 0),
) -> Change {
  Change { id, card: card(:undo(undo), on: on), stage }
}

pub fn for_good(id: Int, on: List<Int> = [], stage: Stage = :verified(0, 0)) -> Change {
  Change { id, card: card(:irreversible, on: on), stage }
}

pub fn ids(changes: [Change]) -> List<Int> { changes.map(change => change.id) }
