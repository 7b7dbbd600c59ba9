// The proof that following the screen ends by opening. The page calls none of this.
//
// A night is on course if the board says that there's time. It stays so as the clock ticks, and as
// steps are begun in turn and confirmed. While it's on course, no step is left after opening.
import ./change { Change, Minute, Stage, with_stage }
import ./deadlines { last_safe_moment, latest_starts }
import ./holding { is_left_of, is_no_earlier, the_clock_moves_no_step }
import ./night { Night, can_go, holds_the_plan, is_free, undos_under_way }
import ./plan { Duty, engineer_in, fits, turn_in }
import ./retreat { Retreat, follows, plan_retreat }
import ./scope { scope_of, stays_too }
import ./timetable { carries_on }

part following_lemmas

// Such an undo still counts as a minute, until it's confirmed.
spec fn has_had_its_minutes(change: Change, now: Minute) -> Bool {
  change.stage is :undoing(since, _)
    and change.card.way_back is :undo(whole)
    and since + whole <= now
}

// The step's latest start hasn't passed, except by that minute.
spec fn is_in_time(retreat: Retreat, opening: Minute, now: Minute, at: Int) -> Bool {
  require 0 <= at < retreat.steps.size

  grace = if has_had_its_minutes(retreat.steps[at].change, now) { 1 } else { 0 }
  now <= latest_starts(retreat, opening)[at] + grace
}

spec fn is_on_course(retreat: Retreat, opening: Minute, now: Minute) -> Bool {
  every at in 0..retreat.steps.size { is_in_time(retreat, opening, now, at) }
}

pub proof fn having_time_is_on_course(retreat: Retreat, opening: Minute, now: Minute) {
  require latest_starts(retreat, opening) returns _
  require now <= last_safe_moment(retreat, opening)

  claim is_on_course(retreat, opening, now)
}

pub proof fn nothing_is_left_at_opening(retreat: Retreat, opening: Minute, now: Minute) {
  require latest_starts(retreat, opening) returns _
  require is_on_course(retreat, opening, now) and now >= opening

  claim every step in retreat.steps { now == opening and has_had_its_minutes(step.change, now) }
}

// Once the undos that are over have been confirmed, a step whose "Begin by" has come is in turn.
pub proof fn what_is_due_can_begin(retreat: Retreat, opening: Minute, now: Minute, at: Size) {
  require latest_starts(retreat, opening) returns _
  require is_on_course(retreat, opening, now)
  require every step in retreat.steps { not has_had_its_minutes(step.change, now) }
  require at < retreat.steps.size and latest_starts(retreat, opening)[at] == now

  claim retreat.steps[at].start == 0
}

// The clock may tick once each step that's due has been begun or confirmed.
pub proof fn waiting_stays_on_course(night: Night, now: Minute, next: Minute) {
  spec before = night.retreat(now)
  spec after = night.retreat(next)
  spec opening = night.opening

  require night.is_planned() and next == now + 1
  require latest_starts(before, opening) returns _ and latest_starts(after, opening) returns _
  require is_on_course(before, opening, now)
  require every at, step in before.steps {
    if step.change.stage is :undoing(since, _) {
      since <= now and not has_had_its_minutes(step.change, now)
    } else {
      now < latest_starts(before, opening)[at]
    }
  }

  claim is_on_course(after, opening, next)

  the_clock_moves_no_step(night, now, next)
  prove every step in before.steps { step.end - step.start == step.change.minutes_to_undo(now) }
  prove every step in after.steps { step.end - step.start == step.change.minutes_to_undo(next) }
  prove every at, step in after.steps { is_in_time(after, opening, next, at) } by {
    if before.steps.find_where(it => it.change == step.change) is some(was) {
      is_no_earlier(before, after, opening, was, at)
    }
  }
}

// This begins a step that's in turn, or confirms one that's under way. Neither is refused.
pub fn moving_in_turn_stays_on_course(night: Night, now: Minute, at: Size) -> ProofOnly<Bool> {
  spec sheet = night.retreat(now)
  proved require night.is_planned() and is_on_course(sheet, night.opening, now)
  proved require at < sheet.steps.size and sheet.steps[at].start == 0
  proved require if sheet.steps[at].change.stage is :paused(done) { done <= now }
  claim result

  step = night.retreat(now).steps[at]
  is_under_way = step.change.engineer() is not none
  prove is_under_way or is_free(night, step.engineer)
  prove is_under_way or can_go(night.changes, step.change)
  proof one_is_spare(night, step.engineer)

  var after = copy night
  if is_under_way {
    after.finish_undo(step.change.id, now) catch _ { return proof_only(false) }
  } else {
    after.begin_undo(step.change.id, now) catch _ { return proof_only(false) }
    prove night.changes.has(step.change) and after.find(step.change.id)?.engineer() == step.engineer
  }

  // A proof only knows about calls that return, so those that the lemma names are made here.
  held = plan_retreat(after.changes, after.crew, now, held: night.plan)
  _ = latest_starts(night.retreat(now), night.opening)
  _ = latest_starts(held, night.opening)
  _ = latest_starts(after.retreat(now), night.opening)
  stage: Stage = if is_under_way {
    :backed_out(now)
  } else {
    :undoing(step.change.undo_timed_from(now), step.engineer)
  }

  prove after.changes == with_stage(night.changes, step.change.id, stage)
  proof move_stays_on_course(night, after, now, at, stage)
  proof_only(after.is_planned() and is_on_course(after.retreat(now), after.opening, now))
}
