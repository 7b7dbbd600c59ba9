// Which changes a retreat undoes, and which it has to leave.
//
// A change is undone before anything that it was built on, and an irreversible one is never undone.
// So once an irreversible change has started, everything under it has to stay as well.
import ./change { Card, Change, is_in_build_order }

pub data Scope { going: List<Change>, staying: List<Change> }

// No change is listed twice, or after one that it was built on.
pub fn is_in_undo_order(changes: [Change]) -> Bool {
  every later in 0..changes.size {
    every earlier in 0..later {
      changes[earlier].id != changes[later].id and not changes[later].is_built_on(changes[earlier])
    }
  }
}

pub fn scope_of(changes: [Change]) -> Scope {
  proved require is_in_build_order(changes)
  claim every change in changes {
    if change.is_in_place() { result.going.has(change) or result.staying.has(change) }
  }

  claim every change in result.going {
    changes.has(change) and change.is_in_place() and not change.is_irreversible()
  }

  claim every change in result.staying { changes.has(change) and change.is_in_place() }
  claim is_in_undo_order(result.going)

  // Nothing is pulled out from under a change that stays, and nothing stays without a cause.
  claim every kept in result.staying {
    every change in result.going { not kept.is_built_on(change) }
  }

  claim every kept in result.staying {
    kept.is_irreversible() or result.staying.any(above => above.is_built_on(kept))
  }

  var going = List<Change>(), staying = List<Change>()
  for change in reverse changes {
    if not change.is_in_place() { continue }
    if change.is_irreversible() or staying.any(above => above.is_built_on(change)) {
      staying.push(change)
    } else {
      going.push(change)
    }
  }

  Scope { going, staying }
}

// The ids of the changes that would leave the retreat if this one were marked irreversible.
pub fn leaving_with(changes: [Change], id: Int) -> List<Int> {
  proved require is_in_build_order(changes)

  marked = changes.map(change => if change.id == id {
    Change { ..change, card: Card { ..change.card, way_back: :irreversible } }
  } else {
    change
  })

  staying = scope_of(marked).staying.map(kept => kept.id)
  scope_of(changes).going.map(change => change.id).filter(other => staying.has(other))
}

// If two boards only differ in changes that don't stay on the one, what stays there stays on both.
pub proof fn stays_too(one: [Change], other: [Change], at: Size) {
  require is_in_build_order(one)
    and is_in_build_order(other)
    and at < one.size
    and one.size == other.size
  require scope_of(one) returns _ and scope_of(other) returns _
  require every i, change in one {
    if scope_of(one).staying.has(change) { other[i] == change }
  }

  claim if scope_of(one).staying.has(one[at]) { scope_of(other).staying.has(other[at]) }

  decreases one.size - at

  prove every above in at + 1..one.size {
    if scope_of(one).staying.has(one[above]) { scope_of(other).staying.has(other[above]) }
  } by {
    stays_too(one, other, above)
  }
}
