// Questions about what builds on what.
import ./change { Change }

// Puts each change after all that it builds on, and otherwise keeps their order. Returns none if
// they build on each other in a circle, or on a change that isn't there.
pub fn sort_for_building(changes: [Change]) -> List<Change>? {
  claim if result is some(sorted) {
    every change in sorted { changes.has(change) }
  }

  var sorted = List<Change>(), sorted_ids = Set<Int>()
  while sorted.size < changes.size {
    next = try changes.first_where(
      change => not sorted_ids.has(change.id)
        and change.card.builds_on.all(id => sorted_ids.has(id))
    )
    sorted.push(next)
    sorted_ids.add(next.id)
  }

  sorted
}

// The ids of all that a change builds on, however far down. `changes` is in build order.
pub fn ids_below(changes: [Change], id: Int) -> Set<Int> {
  var below = Set<Int>()
  for change in reverse changes {
    if change.id != id and not below.has(change.id) { continue }
    for base in change.card.builds_on { below.add(base) }
  }

  below
}

// The ids of all that builds on a change, however far up. `changes` is in build order.
pub fn ids_above(changes: [Change], id: Int) -> Set<Int> {
  var above = Set<Int>()
  for change in changes {
    if change.card.builds_on.any(base => base == id or above.has(base)) { above.add(change.id) }
  }

  above
}
