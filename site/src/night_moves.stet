// The moves that take one card from column to column.
part of night

// Starts a waiting change. An irreversible one has no retreat that could end in time, so it always
// needs an override. An override that turns out not to be needed isn't recorded.
pub fn Night.start(edit self, id: Int, now: Minute, override: Override? = none) {
  claim if fails { identical(self, old self) }
  claim if succeeds {
    @opening == old @opening
      and @crew == old @crew
      and @changes == with_stage(old @changes, id, :running(now))
      and @plan == revised(old @plan, old @list_plan, @changes, @crew, now)
  }

  // Either everything running could fail its check and still be undone by opening, or the log has
  // an override for this start.
  claim if succeeds {
    @log.size == old @log.size + 1
      and @log.last() is some(entry)
      and entry.at == now
      and entry.change_id == id
      and (@is_safe_with(id, now) or (override is not none and entry.override() == override))
  }

  // The entry gives the very minutes by which that retreat would be late, and has the override
  // just when one was needed.
  claim every was in old @changes {
    if succeeds and was.id == id {
      minutes_late = max(0, all_checked_at(@changes, now) + @retreat(now).length - @opening)
      is_irreversible = was.card.way_back is :irreversible
      @log.last()?.event is some(:started(start))
        and (start.minutes_late, start.is_irreversible) == (minutes_late, is_irreversible)
        and start.override == (if minutes_late > 0 or is_irreversible { override } else { none })
        and is_move(old self, self, was, :running(now), :started(start), now)
    }
  }

  claim if succeeds {
    any was in old @changes {
      was.id == id and was.stage is :waiting and unverified_base(old @changes, was) is none
    }
  }

  // A change that's ready is refused for no other reason.
  claim every at, change in old @changes {
    if change.id == id
        and change.stage is :waiting
        and unverified_base(old @changes, change) is none {
      is_in_time = outlook_for(old @changes, old @plan, old @list_plan, at, @crew, now)
          .retreat_ends()
        <= @opening
      succeeds == (override is not none or (is_in_time and not change.is_irreversible()))
    }
  }

  at = @position(id)
  change = @changes[at]
  if change.stage is :deferred { fail Refusal.deferred }
  if change.stage is not :waiting { fail Refusal.wrong_stage }
  if unverified_base(@changes, change) is some(base) {
    fail Refusal.base_not_verified(base.card.title)
  }

  minutes_late =
    max(0, outlook_for(@changes, @plan, @list_plan, at, @crew, now).retreat_ends() - @opening)
  is_irreversible = change.is_irreversible()
  is_risky = minutes_late > 0 or is_irreversible
  if is_risky and override is none { fail Refusal.needs_override }

  start = Start { minutes_late, is_irreversible, override: if is_risky { override } else { none } }
  @log.push(entry_about(change, :started(start), now))
  @changes[at].stage = :running(now)
  @revise_plans_as_judged(now)

  // The board is now the one that the outlook was for.
  prove @changes == with_started(old @changes, at, now)
  prove minutes_late == max(0, all_checked_at(@changes, now) + @retreat(now).length - @opening)
}

pub spec fn Night.is_safe_with(self, id: Int, now: Minute) -> Bool {
  all_checked_at(@changes, now) + @retreat(now).length <= @opening
    and every change in @changes { change.id != id or not change.is_irreversible() }
}

pub fn Night.verify(edit self, id: Int, now: Minute) {
  claim if fails { identical(self, old self) }
  claim succeeds == any was in old @changes { was.id == id and was.stage is :running(_) }
  claim every was in old @changes {
    if was.id == id and was.stage is :running(since) {
      is_move(old self, self, was, :verified(since, now), :verified, now)
    }
  }

  at = @position(id)
  :running(since) = @changes[at].stage else fail Refusal.wrong_stage
  @log.push(entry_about(@changes[at], :verified, now))
  @changes[at].stage = :verified(since, now)
  @revise_plans(now)
}

// Begins an undo, or resumes one that was paused.
pub fn Night.begin_undo(edit self, id: Int, now: Minute) {
  claim if fails { identical(self, old self) }
  claim every was in old @changes {
    if succeeds and was.id == id {
      @find(id)?.engineer() is some(engineer)
        and is_free(old self, engineer)
        and is_move(
          old self,
          self,
          was,
          :undoing(was.undo_timed_from(now), engineer),
          :began_undo,
          now,
        )
    }
  }

  // It goes to the engineer whom the sheet named, if that one is free.
  claim every step in (old self).retreat(now).steps {
    if succeeds and step.change.id == id and is_free(old self, step.engineer) {
      @find(id)?.engineer() == step.engineer
    }
  }

  // It's refused just when the change can't go, or there are as many undos as engineers.
  claim succeeds
    == (undos_under_way(old @changes) < @crew
      and any was in old @changes { was.id == id and can_go(old @changes, was) })

  at = @position(id)
  change = @changes[at]
  if change.stage is not :running(_) | :verified(_, _) | :paused(_) { fail Refusal.wrong_stage }
  if change.is_irreversible() { fail Refusal.irreversible }
  if placed_above(@changes, change) is some(above) { fail Refusal.still_built_on(above.card.title) }

  engineer = @free_engineer(id, now) else fail Refusal.engineers_busy
  @log.push(entry_about(change, :began_undo, now))
  @changes[at].stage = :undoing(change.undo_timed_from(now), engineer)
  @revise_plans(now)
}

pub spec fn is_free(night: Night, engineer: Size) -> Bool {
  engineer < night.crew and every change in night.changes { change.engineer() != engineer }
}

pub spec fn undos_under_way(changes: [Change]) -> Int {
  changes.count(change => change.stage is :undoing(_, _))
}

// It has been started and can be undone, and nothing is in place on top of it.
pub spec fn can_go(changes: [Change], change: Change) -> Bool {
  change.stage is :running(_) | :verified(_, _) | :paused(_)
    and change.card.way_back is :undo(_)
    and every above in changes { not (above.is_in_place() and above.is_built_on(change)) }
}

pub fn Night.finish_undo(edit self, id: Int, now: Minute) {
  claim if fails { identical(self, old self) }
  claim succeeds
    == any was in old @changes { was.id == id and was.stage is :undoing(_, _) | :paused(_) }
  claim every was in old @changes {
    if succeeds and was.id == id {
      is_move(old self, self, was, :backed_out(now), :backed_out, now)
    }
  }

  at = @position(id)
  if not @changes[at].is_partly_undone() { fail Refusal.wrong_stage }
  @log.push(entry_about(@changes[at], :backed_out, now))
  @changes[at].stage = :backed_out(now)
  @revise_plans(now)
}

// Puts a change that was backed out in line for another try.
pub fn Night.requeue(edit self, id: Int, now: Minute) {
  claim if fails { identical(self, old self) }
  claim succeeds == any was in old @changes { was.id == id and was.stage is :backed_out(_) }
  claim every was in old @changes {
    if succeeds and was.id == id { is_move(old self, self, was, :waiting, :requeued, now) }
  }

  at = @position(id)
  if @changes[at].stage is not :backed_out(_) { fail Refusal.wrong_stage }
  @log.push(entry_about(@changes[at], :requeued, now))
  @changes[at].stage = :waiting
  @revise_plans(now)
}

// The engineer whom the retreat names for this undo, or another if that one is busy.
fn Night.free_engineer(self, id: Int, now: Minute) -> Size? {
  claim (result is none) == (undos_under_way(@changes) >= @crew)
  claim if result is some(engineer) { is_free(self, engineer) }
  claim every step in @retreat(now).steps {
    if result is not none and step.change.id == id and is_free(self, step.engineer) {
      result == step.engineer
    }
  }

  busy = @changes.filter_map(change => change.engineer())

  // There's one busy engineer for each undo.
  prove busy.size == undos_under_way(@changes)
  if busy.size >= @crew { return none }
  planned = @retreat(now).steps.first_where(step => step.change.id == id)?.engineer
  if planned is some(engineer) and not busy.has(engineer) { return engineer }
  for engineer in 0..@crew {
    if not busy.has(engineer) { return engineer }
  }

  // This isn't reached, since fewer undos than engineers can't keep them all busy.
  proof pigeonhole(range_list(0, @crew), engineer => engineer, busy.map(it => Int(it)))
  none
}
