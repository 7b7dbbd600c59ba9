// The retreat: the plan for undoing everything that has been started.
import ./change { Change, Crew, Minute, are_undos_unhindered, is_in_build_order }
import ./scope { is_in_undo_order, scope_of }
import ./search { propose_order }
import ./timetable { Step, carries_on, has_no_delay, has_undos_first, is_workable, lay_out }

// `staying` is what's in place but can't be undone, and `length` is in minutes.
pub type Retreat {
  pub readonly steps: List<Step>,
  pub readonly staying: List<Change>,
  pub readonly length: Int,
}
  // A change is undone before anything that it was built on, both on the sheet and by the clock.
  claim every i, above in @steps {
    every j, base in @steps {
      if above.change.is_built_on(base.change) { i < j and above.end <= base.start }
    }
  }
  claim every kept in @staying {
    every step in @steps { not kept.is_built_on(step.change) }
  }
  // An irreversible change is never a step.
  claim every step in @steps { not step.change.is_irreversible() }
  // No change is undone twice, and no engineer does two things at once.
  claim every j, later in @steps {
    every i in 0..j { @steps[i].change.id != later.change.id }
  }
  claim every j, later in @steps {
    every i in 0..j {
      @steps[i].engineer != later.engineer or @steps[i].end <= later.start
    }
  }
  claim is_workable(@steps)
  claim @length >= 0 and every step in @steps { 0 <= step.start < step.end <= @length }
  // It has no padding, either between its steps or after the last.
  claim has_no_delay(@steps)
  claim @length == 0 or @steps.any(step => step.end == @length)

// The retreat has each of these changes that's in place, as a step or as staying, and no other.
pub spec fn accounts_for(retreat: Retreat, changes: [Change]) -> Bool {
  retreat.steps.all(step => changes.has(step.change))
    and retreat.staying.all(kept => changes.has(kept))
    and every change in changes {
      change.is_in_place()
        == (retreat.steps.any(step => step.change == change) or retreat.staying.has(change))
    }
}

pub fn plan_retreat(changes: [Change], crew: Crew, now: Minute) -> Retreat {
  proved require is_in_build_order(changes) and are_undos_unhindered(changes, crew)

  // All that's in place is accounted for, and it only stays if something irreversible holds it.
  claim every change in changes {
    if change.is_in_place() {
      result.steps.any(step => step.change == change) or result.staying.has(change)
    }
  }

  claim every kept in result.staying {
    changes.has(kept)
      and kept.is_in_place()
      and (kept.is_irreversible() or result.staying.any(above => above.is_built_on(kept)))
  }

  // Each step undoes something that's in place, and has a real engineer and enough time.
  claim every step in result.steps {
    changes.has(step.change)
      and step.change.is_in_place()
      and step.engineer < crew
      and step.end - step.start == step.change.minutes_to_undo(now)
  }

  // An undo that's under way is always a step. It comes before any that isn't, and isn't put off.
  claim every kept in result.staying { kept.engineer() is none }
  claim has_undos_first(result.steps.map(step => step.change)) and carries_on(result.steps)

  scope = scope_of(changes)
  steps = lay_out(quickest_order(scope.going, crew, now), crew, now)
  Retreat { steps, staying: scope.staying, length: steps.map(step => step.end).max() else 0 }
}

// Takes the search's advice if it's safe, and otherwise keeps the order that it was given. Either
// way, the undos that are under way go first.
fn quickest_order(changes: [Change], crew: Crew, now: Minute) -> List<Change> {
  proved require is_in_undo_order(changes) and are_undos_unhindered(changes, crew)
  proved require every change in changes { change.is_in_place() }
  claim is_in_undo_order(result) and is_permutation(result, changes)
  claim has_undos_first(result)

  places = propose_order(changes, crew, now)
  proposed = changes.sorted_by(change => (turn(change), places.get(change.id) else 0))
  if is_in_undo_order(proposed) { proposed } else { with_undos_first(changes, crew) }
}

fn with_undos_first(changes: [Change], crew: Crew) -> List<Change> {
  proved require is_in_undo_order(changes) and are_undos_unhindered(changes, crew)
  proved require every change in changes { change.is_in_place() }
  claim is_in_undo_order(result) and is_permutation(result, changes)
  claim every later in 0..result.size {
    every earlier in 0..later { turn(result[earlier]) <= turn(result[later]) }
  }

  // Nothing is built on an undo, so none is moved ahead of a change that has to go before it.
  prove every base in changes {
    every above in changes {
      if above.is_built_on(base) { turn(above) <= turn(base) }
    }
  }

  changes.sorted_by(change => turn(change))
}

fn turn(change: Change) -> Int { change.engineer() else Int.max_value() }
