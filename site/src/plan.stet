// A plan says who undoes what, and in what order. It has no times, so the clock can't change it.
//
// It may also name changes that have since left the retreat, and those are passed over.
import json { Json }

import ./change { Change, Crew }

pub data Duty { id: Int, engineer: Size }

pub Duty is Json

// An undo that's under way keeps its engineer, whomever the plan names.
pub fn engineer_in(plan: [Duty], change: Change) -> Size? {
  if change.engineer() is some(own) { return own }
  plan.first_where(duty => duty.id == change.id)?.engineer
}

// Lower turns go first. The undos that are under way are ahead of the whole plan, by engineer.
pub fn turn_in(plan: [Duty], change: Change) -> Int {
  if change.engineer() is some(own) { return Int.min_value() + own }
  plan.find_where(duty => duty.id == change.id) else plan.size
}

// The plan gives each of these changes to one of the crew, after all that's built on it.
pub fn fits(plan: [Duty], going: [Change], crew: Crew) -> Bool {
  going.all(
    base => engineer_in(plan, base) is some(engineer)
      and engineer < crew
      and going.all(
        above => not above.is_built_on(base) or turn_in(plan, above) < turn_in(plan, base)
      )
  )
}
