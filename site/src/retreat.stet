// The retreat: the plan for undoing everything that has been started.
import ./change { Change, Crew, Minute, are_undos_unhindered, is_in_build_order }
import ./plan { Duty, engineer_in, fits, turn_in }
import ./scope { is_in_undo_order, scope_of }
import ./search { propose_order }
import ./timetable { Step, carries_on, has_no_delay, has_undos_first, is_workable, lay_out }

// `staying` is what's in place but can't be undone, and `length` is in minutes.
pub type Retreat {
  pub readonly steps: List<Step>,
  pub readonly staying: List<Change>,
  pub readonly length: Int,
}
  // A change is undone before anything that it was built on, both on the sheet and by the clock.
  claim every i, above in @steps {
    every j, base in @steps {
      if above.change.is_built_on(base.change) { i < j and above.end <= base.start }
    }
  }
  claim every kept in @staying {
    every step in @steps { not kept.is_built_on(step.change) }
  }
  // An irreversible change is never a step.
  claim every step in @steps { not step.change.is_irreversible() }
  // No change is undone twice, and no engineer does two things at once.
  claim every j, later in @steps {
    every i in 0..j { @steps[i].change.id != later.change.id }
  }
  claim every j, later in @steps {
    every i in 0..j {
      @steps[i].engineer != later.engineer or @steps[i].end <= later.start
    }
  }
  // The steps are in order of time.
  claim is_workable(@steps) and every j, later in @steps {
    every i in 0..j { @steps[i].start <= later.start }
  }
  claim @length >= 0 and every step in @steps { 0 <= step.start < step.end <= @length }
  // It has no padding, either between its steps or after the last.
  claim has_no_delay(@steps)
  claim @length == 0 or @steps.any(step => step.end == @length)

// The retreat has each of these changes that's in place, as a step or as staying, and no other.
pub spec fn accounts_for(retreat: Retreat, changes: [Change]) -> Bool {
  retreat.steps.all(step => changes.has(step.change))
    and retreat.staying.all(kept => changes.has(kept))
    and every change in changes {
      change.is_in_place()
        == (retreat.steps.any(step => step.change == change) or retreat.staying.has(change))
    }
}

// Each step has the engineer whom the plan names, and only waits for steps that are ahead in it.
pub spec fn follows(steps: [Step], plan: [Duty]) -> Bool {
  every j, later in steps {
    engineer_in(plan, later.change) == later.engineer and every i in 0..j {
      if steps[i].holds_up(later) { turn_in(plan, steps[i].change) < turn_in(plan, later.change) }
    }
  }
}

// The retreat by the plan that's `held`, or by a new one if that doesn't fit.
pub fn plan_retreat(changes: [Change], crew: Crew, now: Minute, held: [Duty] = []) -> Retreat {
  proved require is_in_build_order(changes) and are_undos_unhindered(changes, crew)

  // All that's in place is accounted for, and it only stays if something irreversible holds it.
  claim every change in changes {
    if change.is_in_place() {
      result.steps.any(step => step.change == change) or result.staying.has(change)
    }
  }

  claim every kept in result.staying {
    changes.has(kept)
      and kept.is_in_place()
      and (kept.is_irreversible() or result.staying.any(above => above.is_built_on(kept)))
  }

  // Each step undoes something that's in place, and has a real engineer and enough time.
  claim every step in result.steps {
    changes.has(step.change)
      and step.change.is_in_place()
      and step.engineer < crew
      and step.end - step.start == step.change.minutes_to_undo(now)
  }

  // An undo that's under way is always a step. It comes before any that isn't, and isn't put off.
  claim every kept in result.staying { kept.engineer() is none }
  claim has_undos_first(result.steps.map(step => step.change)) and carries_on(result.steps)

  // Which changes are steps doesn't depend on the plan or on the time.
  claim every step in result.steps { scope_of(changes).going.has(step.change) }
  claim every change in scope_of(changes).going { result.steps.any(step => step.change == change) }
  claim if fits(held, scope_of(changes).going, crew) { follows(result.steps, held) }

  scope = scope_of(changes)
  plan = if fits(held, scope.going, crew) { copy held } else { new_plan(scope.going, crew, now) }
  steps = steps_by(plan, scope.going, crew, now)
  Retreat { steps, staying: scope.staying, length: steps.map(step => step.end).max() else 0 }
}

// The plan to hold once the board has changed to this. The search can miss a plan that it found for
// another board, so the sheet's plan and the list's are each `offered` in place of the other.
pub fn revised(
  held: [Duty],
  offered: [Duty],
  changes: [Change],
  crew: Crew,
  now: Minute,
) -> List<Duty> {
  proved require is_in_build_order(changes) and are_undos_unhindered(changes, crew)
  claim fits(result, scope_of(changes).going, crew)
    and is_fair_revision(held, result, changes, crew, now)
  claim is_as_short(result, offered, changes, crew, now)

  found = better_of(held, new_plan(scope_of(changes).going, crew, now), changes, crew, now)
  better_of(found, offered, changes, crew, now)
}

// The plan has stayed, unless it no longer fits or the new one is strictly shorter.
pub spec fn is_fair_revision(
  held: [Duty],
  plan: [Duty],
  changes: [Change],
  crew: Crew,
  now: Minute,
) -> Bool {
  require is_in_build_order(changes) and are_undos_unhindered(changes, crew)

  plan == held
    or not fits(held, scope_of(changes).going, crew)
    or plan_retreat(changes, crew, now, held: plan).length
      < plan_retreat(changes, crew, now, held: held).length
}

spec fn is_as_short(
  plan: [Duty],
  offered: [Duty],
  changes: [Change],
  crew: Crew,
  now: Minute,
) -> Bool {
  require is_in_build_order(changes) and are_undos_unhindered(changes, crew)

  plan == offered
    or not fits(offered, scope_of(changes).going, crew)
    or plan_retreat(changes, crew, now, held: plan).length
      <= plan_retreat(changes, crew, now, held: offered).length
}

// The plan that's held wins a tie.
pub fn better_of(
  held: [Duty],
  offered: [Duty],
  changes: [Change],
  crew: Crew,
  now: Minute,
) -> List<Duty> {
  proved require is_in_build_order(changes) and are_undos_unhindered(changes, crew)
  spec all_going = scope_of(changes).going
  claim result == held or result == offered
  claim fits(result, all_going, crew)
    == (fits(held, all_going, crew) or fits(offered, all_going, crew))
  claim is_fair_revision(held, result, changes, crew, now)
  claim is_as_short(result, offered, changes, crew, now)

  going = scope_of(changes).going
  if not fits(held, going, crew) { return copy offered }
  is_shorter = fits(offered, going, crew)
    and plan_retreat(changes, crew, now, held: offered).length
      < plan_retreat(changes, crew, now, held: held).length
  if is_shorter { copy offered } else { copy held }
}

// These are the changes of a retreat, in an order in which they could be undone.
spec fn can_all_go(going: [Change], crew: Crew) -> Bool {
  is_in_undo_order(going) and are_undos_unhindered(going, crew) and every change in going {
    change.is_in_place() and not change.is_irreversible() and not change.is_built_on(change)
  }
}

fn steps_by(plan: [Duty], going: [Change], crew: Crew, now: Minute) -> List<Step> {
  proved require can_all_go(going, crew) and fits(plan, going, crew)
  claim every change in going { result.any(step => step.change == change) }
  claim every step in result {
    going.has(step.change)
      and step.engineer < crew
      and step.start >= 0
      and step.end == step.start + step.change.minutes_to_undo(now)
  }

  claim is_in_sheet_order(result) and is_workable(result) and has_no_delay(result)
  claim follows(result, plan) and carries_on(result)
  claim has_undos_first(result.map(step => step.change))

  order = going.sorted_by(change => turn_in(plan, change))
  prove order.all_distinct(change => change.id) and has_undos_first(order)
  unsorted = lay_out(order, plan, crew, now)

  // Sorting keeps these facts, since they don't speak of positions.
  spec all = unsorted
  prove every a in all {
    every b in all {
      if a != b and a.holds_up(b) {
        if turn_in(plan, a.change) < turn_in(plan, b.change) {
          a.end <= b.start
        } else {
          b.end <= a.start and not a.change.is_built_on(b.change)
        }
      }
    }
  }

  prove every b in all {
    b.start == 0 or all.any(a => a.holds_up(b) and a.end == b.start)
  }

  steps = unsorted.sorted_by(step => (step.start, turn_in(plan, step.change)))
  prove every step in steps { all.has(step) and 0 <= step.start < step.end }
  prove every step in all { steps.has(step) }
  prove steps.all_distinct(step => step.change.id)
  prove is_in_sheet_order(steps)
  steps
}

// The steps are in order of time, and none is listed twice, or after one that it was built on.
spec fn is_in_sheet_order(steps: [Step]) -> Bool {
  every j, later in steps {
    every i in 0..j {
      steps[i].start <= later.start
        and steps[i].change.id != later.change.id
        and not later.change.is_built_on(steps[i].change)
    }
  }
}

fn new_plan(going: [Change], crew: Crew, now: Minute) -> List<Duty> {
  proved require can_all_go(going, crew)
  claim fits(result, going, crew)

  order = quickest_order(going, crew, now)
  plan =
    lay_out(order, [], crew, now).map(step => Duty { id: step.change.id, engineer: step.engineer })
  prove every at, change in order { plan[at].id == change.id }
  prove every at, change in order { plan.find_where(duty => duty.id == change.id) == at }

  plan
}

// Takes the search's advice if it's safe, and otherwise keeps the order that it was given. Either
// way, the undos that are under way go first.
fn quickest_order(changes: [Change], crew: Crew, now: Minute) -> List<Change> {
  proved require is_in_undo_order(changes) and are_undos_unhindered(changes, crew)
  proved require every change in changes { change.is_in_place() }
  claim is_in_undo_order(result) and is_permutation(result, changes)
  claim has_undos_first(result)

  places = propose_order(changes, crew, now)
  proposed = changes.sorted_by(change => (under_way_rank(change), places.get(change.id) else 0))
  if is_in_undo_order(proposed) { proposed } else { with_undos_first(changes, crew) }
}

fn with_undos_first(changes: [Change], crew: Crew) -> List<Change> {
  proved require is_in_undo_order(changes) and are_undos_unhindered(changes, crew)
  proved require every change in changes { change.is_in_place() }
  claim is_in_undo_order(result) and is_permutation(result, changes)
  claim every later in 0..result.size {
    every earlier in 0..later {
      under_way_rank(result[earlier]) <= under_way_rank(result[later])
    }
  }

  // Nothing is built on an undo, so none is moved ahead of a change that has to go before it.
  prove every base in changes {
    every above in changes {
      if above.is_built_on(base) { under_way_rank(above) <= under_way_rank(base) }
    }
  }

  changes.sorted_by(change => under_way_rank(change))
}

// Sorting by this puts the undos that are under way first, by engineer.
fn under_way_rank(change: Change) -> Int { change.engineer() else Int.max_value() }
