// The night's two plans, the retreats that follow from them, and when they're revised.
part of night

pub fn Night.retreat(self, now: Minute) -> Retreat {
  claim accounts_for(result, @changes)
  claim every step in result.steps { step.engineer < @crew }
  claim carries_on(result.steps)
  claim if @is_planned() { follows(result.steps, @plan) }

  plan_retreat(@changes, @crew, now, held: @plan)
}

pub fn Night.is_planned(self) -> Bool { fits(@plan, scope_of(@changes).going, @crew) }

// The retreat that there'd be with the whole list in place.
pub fn Night.list_retreat(self, now: Minute) -> Retreat {
  plan_retreat(with_list_in_place(@changes), @crew, now, held: @list_plan)
}

pub fn Night.is_list_planned(self) -> Bool {
  fits(@list_plan, scope_of(with_list_in_place(@changes)).going, @crew)
}

// Each move and edit revises both plans. The clock never does, so between moves they hold. The
// list's goes first, so that the sheet can take the new one over if it's shorter.
pub fn Night.revise_plans(edit self, now: Minute) {
  claim identical(self, Night {
    ..old self,
    plan: revised(old @plan, @list_plan, @changes, @crew, now),
    list_plan: @list_plan,
  })

  claim holds_the_plan(old self, self, now) and @is_planned()
  claim holds_the_list_plan(old self, self, now) and @is_list_planned()

  @revise_list_plan(now)
  @plan = revised(@plan, @list_plan, @changes, @crew, now)
}

// A start revises them in the other order. It was judged by the plan that `outlook_after` made from
// the two as they stood, so the sheet has to get that very one, before the list's can change.
fn Night.revise_plans_as_judged(edit self, now: Minute) {
  claim identical(self, Night {
    ..old self,
    plan: revised(old @plan, old @list_plan, @changes, @crew, now),
    list_plan: @list_plan,
  })

  claim holds_the_plan(old self, self, now) and @is_planned() and @is_list_planned()

  @plan = revised(@plan, @list_plan, @changes, @crew, now)
  @revise_list_plan(now)
}

pub fn Night.revise_list_plan(edit self, now: Minute) {
  claim identical(self, Night { ..old self, list_plan: @list_plan })
  claim holds_the_list_plan(old self, self, now) and @is_list_planned()

  @list_plan = revised(@list_plan, @plan, with_list_in_place(@changes), @crew, now)
}

// The plan has stayed, unless it no longer fits the board or the new one is strictly shorter.
pub spec fn holds_the_plan(before: Night, after: Night, now: Minute) -> Bool {
  is_fair_revision(before.plan, after.plan, after.changes, after.crew, now)
}

pub spec fn holds_the_list_plan(before: Night, after: Night, now: Minute) -> Bool {
  is_fair_revision(
    before.list_plan,
    after.list_plan,
    with_list_in_place(after.changes),
    after.crew,
    now,
  )
}
