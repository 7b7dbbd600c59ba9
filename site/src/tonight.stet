// Tonight's list: the waiting changes that can still go in.
import ./change { Change, Crew, are_undos_unhindered, is_in_build_order }

// The ids of the changes that are verified, running or on the list.
pub fn ids_going_in(changes: [Change]) -> Set<Int> {
  proved require is_in_build_order(changes)
  claim every change in changes { result.has(change.id) == can_go_in(change, result) }

  var ids = Set<Int>()
  for at, change in changes {
    invariant every id in ids {
      any i in 0..at { changes[i].id == id }
    }

    invariant every i in 0..at { ids.has(changes[i].id) == can_go_in(changes[i], ids) }

    goes_in = match change.stage {
      :running(_) | :verified(_, _) => true
      :waiting => change.card.builds_on.all(base => ids.has(base))
      else => false
    }

    if goes_in { ids.add(change.id) }
  }

  ids
}

spec fn can_go_in(change: Change, going_in: Set<Int>) -> Bool {
  change.stage is :running(_) | :verified(_, _)
    or (change.stage is :waiting and every base in change.card.builds_on { going_in.has(base) })
}

pub spec fn is_listed(change: Change, changes: [Change]) -> Bool {
  require is_in_build_order(changes)

  change.stage is :waiting and ids_going_in(changes).has(change.id)
}

// The list, in build order.
pub fn listed(changes: [Change]) -> List<Change> {
  proved require is_in_build_order(changes)
  claim every change in changes {
    if is_listed(change, changes) { result.has(change) }
  }

  claim every change in result { changes.has(change) and is_listed(change, changes) }
  claim is_in_build_order(result)

  going_in = ids_going_in(changes)
  changes.filter(change => change.stage is :waiting and going_in.has(change.id))
}

// The board that the cut-off supposes. An irreversible change stays waiting, so it holds nothing. A
// retreat doesn't depend on when a change was verified, so this has no need of the time.
pub fn with_list_in_place(changes: [Change]) -> List<Change> {
  proved require is_in_build_order(changes)
  claim result.size == changes.size and every at, change in changes {
    if is_listed(change, changes) and change.card.way_back is :undo(_) {
      result[at] == Change { ..change, stage: :verified(0, 0) }
    } else {
      result[at] == change
    }
  }

  claim is_in_build_order(result)
  claim every crew: Crew {
    if are_undos_unhindered(changes, crew) { are_undos_unhindered(result, crew) }
  }

  going_in = ids_going_in(changes)
  changes.map(
    change => if change.stage is :waiting
        and going_in.has(change.id)
        and not change.is_irreversible() {
      Change { ..change, stage: :verified(0, 0) }
    } else {
      change
    }
  )
}

// A card in Waiting that isn't on the list. `cause` is the change that's deferred or backed out,
// which is the card itself or one that's under it.
pub data LeftOff { change: Change, cause: Change }

pub fn left_off(changes: [Change]) -> List<LeftOff> {
  proved require is_in_build_order(changes)

  going_in = ids_going_in(changes)
  var causes = Map<Int, Change>(), all = List<LeftOff>()
  for change in changes {
    if going_in.has(change.id) { continue }
    cause = if change.stage is :waiting {
      change.card.builds_on.filter_map(base => copy causes.get(base)).min_by(it => it.id)
        else panic("a waiting card is only off the list if one of its bases is")
    } else {
      change
    }

    causes[change.id] = cause
    if change.stage is :waiting | :deferred { all.push(LeftOff { change, cause }) }
  }

  all.sorted_by(it => it.change.id)
}

// The listed cards that must go, or are anywhere under a listed one that must. They're never
// proposed for deferring, and they go first if the ready cards can't all start.
pub fn needed_ids(list: [Change]) -> Set<Int> {
  proved require is_in_build_order(list)
  claim every change in list {
    result.has(change.id)
      == (change.must_go or list.any(above => above.is_built_on(change) and result.has(above.id)))
  }

  var needed = List<Change>()
  for at, change in reverse list {
    invariant every kept in needed {
      any i in at..list.size { list[i] == kept }
    }

    invariant every i in at..list.size {
      needed.has(list[i]) == (list[i].must_go or needed.any(above => above.is_built_on(list[i])))
    }

    if change.must_go or needed.any(above => above.is_built_on(change)) { needed.push(change) }
  }

  Set.of(needed.map(change => change.id))
}

// The must-go cards that won't go in, as things stand.
pub fn missing_must_go(changes: [Change]) -> List<Change> {
  proved require is_in_build_order(changes)

  going_in = ids_going_in(changes)
  changes.filter(change => change.must_go and not going_in.has(change.id))
}
