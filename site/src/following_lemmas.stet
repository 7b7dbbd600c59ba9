// The lemmas behind following.stet.
part of following

// The undos can't be as many as the engineers, if one of those has none.
proof fn one_is_spare(night: Night, engineer: Size) {
  claim if is_free(night, engineer) { undos_under_way(night.changes) < night.crew }

  spec busy = night.changes.filter(change => change.stage is :undoing(_, _))
  if is_free(night, engineer) {
    prove busy.all_distinct(change => change.id)
    pigeonhole_in_range(
      busy,
      change => match change.engineer() {
        some(own) if own > engineer => own - 1
        some(own) => own
        none => 0
      },
      0,
      night.crew - 1,
    )
  }
}

// If no step's latest start is before `from`, a retreat that's called then reaches each in time.
proof fn is_reached_in_time(retreat: Retreat, opening: Minute, from: Int, at: Size) {
  require latest_starts(retreat, opening) returns _
  require at < retreat.steps.size
    and every start in latest_starts(retreat, opening) { from <= start }

  claim from + retreat.steps[at].start <= latest_starts(retreat, opening)[at]

  decreases at

  prove every earlier in 0..at {
    from + retreat.steps[earlier].start <= latest_starts(retreat, opening)[earlier]
  } by {
    is_reached_in_time(retreat, opening, from, earlier)
  }
}

// A plan that's shorter by a minute makes up for the one that an unconfirmed undo adds.
proof fn shorter_is_on_course(held: Retreat, shorter: Retreat, opening: Minute, now: Minute) {
  require latest_starts(held, opening) returns _ and latest_starts(shorter, opening) returns _
  require is_on_course(held, opening, now) and shorter.length < held.length

  claim is_on_course(shorter, opening, now)

  if held.steps.find_where(step => step.end == held.length) is some(last) {
    is_reached_in_time(held, opening, now - 1, last)
  }
}

// The step at `at` has been confirmed, or begun in turn by its own engineer, and that's all.
spec fn is_made_in_turn(before: Night, after: Night, now: Minute, at: Size, stage: Stage) -> Bool {
  require at < before.retreat(now).steps.size

  step = before.retreat(now).steps[at]
  is_begun = step.change.engineer() is none
    and stage == :undoing(step.change.undo_timed_from(now), step.engineer)
    and if step.change.stage is :paused(done) { done <= now }
  step.start == 0
    and (stage is :backed_out(_) or is_begun)
    and after.changes == with_stage(before.changes, step.change.id, stage)
    and (after.crew, after.opening) == (before.crew, before.opening)
}

// Such a move adds no step, so the plan still fits.
proof fn plan_still_fits(before: Night, after: Night, now: Minute, at: Size, stage: Stage) {
  spec moved = before.retreat(now).steps[at].change

  require before.is_planned() and at < before.retreat(now).steps.size
  require is_made_in_turn(before, after, now, at, stage)
  require scope_of(before.changes) returns _ and scope_of(after.changes) returns _

  claim every change in scope_of(after.changes).going {
    if change.id == moved.id {
      change == Change { ..moved, stage }
    } else {
      scope_of(before.changes).going.has(change)
    }
  }

  claim fits(before.plan, scope_of(after.changes).going, after.crew)

  prove every i, change in before.changes {
    after.changes[i] == if change.id == moved.id { Change { ..change, stage } } else { change }
  }

  prove every kept in scope_of(before.changes).staying { kept.id != moved.id }
  prove every i in 0..before.changes.size {
    if scope_of(before.changes).staying.has(before.changes[i]) {
      scope_of(after.changes).staying.has(after.changes[i])
    }
  } by {
    stays_too(before.changes, after.changes, i)
  }

  prove every change in scope_of(after.changes).going {
    if change.id == moved.id {
      change == Change { ..moved, stage }
    } else {
      scope_of(before.changes).going.has(change)
    }
  }
}

// If `held` is `sheet` with one step confirmed or begun in turn, the same plan keeps it on course.
proof fn same_plan_is_on_course(
  sheet: Retreat,
  held: Retreat,
  plan: [Duty],
  opening: Minute,
  now: Minute,
  at: Size,
) {
  spec moved = sheet.steps[at]

  require at < sheet.steps.size and moved.start == 0
  require follows(sheet.steps, plan) and follows(held.steps, plan) and carries_on(held.steps)
  require every step in held.steps { sheet.steps.any(was => was.change.id == step.change.id) }
  require every step in held.steps {
    every was in sheet.steps {
      if was.change.id == step.change.id {
        was.engineer == step.engineer
          and was.change.card == step.change.card
          and step.end - step.start == was.end - was.start
          and (was.change == step.change
            or (was == moved and was.change.engineer() is none and step.start == 0))
      }
    }
  }

  require latest_starts(sheet, opening) returns _ and latest_starts(held, opening) returns _
  require is_on_course(sheet, opening, now)

  claim is_on_course(held, opening, now)

  prove every j, later in held.steps {
    every i in 0..j {
      if held.steps[i].holds_up(later) { later.start > 0 }
    }
  }

  prove every i, first in sheet.steps {
    every j, second in sheet.steps {
      if i != j
          and first.holds_up(second)
          and (i == at or turn_in(plan, first.change) < turn_in(plan, second.change)) {
        i < j
      }
    }
  }

  prove is_left_of(sheet.steps, held.steps)
  prove every i, step in held.steps { is_in_time(held, opening, now, i) } by {
    if sheet.steps.find_where(it => it.change.id == step.change.id) is some(was) {
      is_no_earlier(sheet, held, opening, was, i)
    }
  }
}

proof fn move_stays_on_course(before: Night, after: Night, now: Minute, at: Size, stage: Stage) {
  spec sheet = before.retreat(now)
  spec held = plan_retreat(after.changes, after.crew, now, held: before.plan)
  spec opening = before.opening

  require before.is_planned() and at < sheet.steps.size
  require is_made_in_turn(before, after, now, at, stage) and holds_the_plan(before, after, now)
  require scope_of(before.changes) returns _ and scope_of(after.changes) returns _
  require latest_starts(sheet, opening) returns _ and latest_starts(held, opening) returns _
  require latest_starts(after.retreat(now), opening) returns _
  require is_on_course(sheet, opening, now)

  claim is_on_course(after.retreat(now), opening, now)

  plan_still_fits(before, after, now, at, stage)
  spec moved = sheet.steps[at].change
  prove every step in held.steps {
    if step.change.id == moved.id {
      step.change == Change { ..moved, stage }
    } else {
      sheet.steps.any(was => was.change == step.change)
    }
  }

  prove every step in sheet.steps {
    step.end - step.start == step.change.minutes_to_undo(now)
      and engineer_in(before.plan, step.change) == step.engineer
  }

  prove every step in held.steps {
    step.end - step.start == step.change.minutes_to_undo(now)
      and engineer_in(before.plan, step.change) == step.engineer
  }

  same_plan_is_on_course(sheet, held, before.plan, opening, now, at)
  if after.plan != before.plan { shorter_is_on_course(held, after.retreat(now), opening, now) }
}
