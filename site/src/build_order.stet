// Questions about what builds on what.
import ./change { Change, is_in_build_order }

// Puts each change after all that it builds on, and otherwise keeps their order. Returns none if
// they build on each other in a circle, or on a change that isn't there.
pub fn sort_for_building(changes: [Change]) -> List<Change>? {
  claim if result is some(sorted) { is_permutation(sorted, changes) }
  claim if is_in_build_order(changes) and has_every_base(changes) { result == changes }

  var sorted = List<Change>(), sorted_ids = Set<Int>()
  while sorted.size < changes.size {
    invariant sorted.size <= changes.size and sorted.all_distinct(change => change.id)
    invariant every change in sorted { changes.has(change) and sorted_ids.has(change.id) }
    invariant every id in sorted_ids { sorted.any(change => change.id == id) }
    invariant if is_in_build_order(changes) and has_every_base(changes) {
      sorted == changes[..sorted.size]
    }

    // In a list that's already in order, the next to be chosen is the next in line.
    spec done = sorted.size
    prove if is_in_build_order(changes) and has_every_base(changes) {
      every i in 0..done { sorted_ids.has(changes[i].id) }
    }

    prove if is_in_build_order(changes) and has_every_base(changes) {
      not sorted_ids.has(changes[done].id)
    }

    next = try changes.first_where(
      change => not sorted_ids.has(change.id)
        and change.card.builds_on.all(id => sorted_ids.has(id))
    )
    sorted.push(next)
    sorted_ids.add(next.id)
  }

  proof pigeonhole(sorted, change => change, changes)
  sorted
}

pub fn has_every_base(changes: [Change]) -> Bool {
  changes.all(change => change.card.builds_on.all(id => changes.any(base => base.id == id)))
}

// The ids of all that a change builds on, however far down. `changes` is in build order.
pub fn ids_below(changes: [Change], id: Int) -> Set<Int> {
  proved require is_in_build_order(changes)
  claim every base: Int {
    result.has(base) == any change in changes {
      (change.id == id or result.has(change.id)) and change.card.builds_on.has(base)
    }
  }

  var below = Set<Int>()
  for at, change in reverse changes {
    invariant every base: Int {
      below.has(base) == any i in at..changes.size {
        (changes[i].id == id or below.has(changes[i].id)) and changes[i].card.builds_on.has(base)
      }
    }

    if change.id != id and not below.has(change.id) { continue }
    spec before = below
    for done, base in change.card.builds_on {
      invariant every other: Int {
        below.has(other) == (before.has(other) or change.card.builds_on[..done].has(other))
      }

      below.add(base)
    }
  }

  below
}

// The ids of all that builds on a change, however far up. `changes` is in build order.
pub fn ids_above(changes: [Change], id: Int) -> Set<Int> {
  proved require is_in_build_order(changes)
  claim every other: Int {
    result.has(other) == any change in changes {
      change.id == other and change.card.builds_on.any(base => base == id or result.has(base))
    }
  }

  var above = Set<Int>()
  for at, change in changes {
    invariant every other: Int {
      above.has(other) == any i in 0..at {
        changes[i].id == other
          and changes[i].card.builds_on.any(base => base == id or above.has(base))
      }
    }

    if change.card.builds_on.any(base => base == id or above.has(base)) { above.add(change.id) }
  }

  above
}
