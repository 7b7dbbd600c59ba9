// Starting several cards as one move.
part of night

// A waiting card whose bases are all verified is always on tonight's list.
pub fn Night.is_ready(self, change: Change) -> Bool {
  change.stage is :waiting and unverified_base(@changes, change) is none
}

// Starts the cards with these `ids`. `seen_ready` are all that she was shown as ready, which
// another tab may have changed since. This takes no override, so it's refused if the cards would
// need one.
pub fn Night.start_together(edit self, seen_ready: [Int], ids: [Int], now: Minute) {
  claim if fails { identical(self, old self) }
  claim if succeeds {
    is_started_from(old @changes, @changes, ids, now)
      and logs_start_of(old self, self, ids, now)
      and (@name, @opening, @crew) == old (@name, @opening, @crew)
      and holds_the_plan(old self, self, now)
  }

  // Everything running could fail its check and still be undone by opening.
  claim if succeeds {
    every id in ids { @is_safe_with(id, now) }
  }

  // It starts only cards that she saw, and only if those are still just the ones that are ready.
  claim succeeds
    == (are_the_ready(seen_ready, old @changes)
      and ids.size > 0
      and (every id in ids { seen_ready.has(id) })
      and (old self).can_start_together(ids, now))

  if not @has_just_ready(seen_ready) { fail Refusal.ready_changed }
  if not ids.all(id => seen_ready.has(id)) { fail Refusal.wrong_stage }

  // The button sends no cards just when each that's ready would need an override, so that's what
  // she's told.
  if ids.is_empty() or not @can_start_together(ids, now) { fail Refusal.needs_override }

  cards = ids.map(id => Mention { id, title: @changes[@position(id)].card.title })
  @changes = @with_all_started(ids, now)
  @log.push(Entry { at: now, event: :started_together(cards) })
  @revise_plans_as_judged(now)

  prove all_checked_at(@changes, now) + @retreat(now).length <= @opening
}

// Whether these are the ids of the ready cards, in any order.
fn Night.has_just_ready(self, ids: [Int]) -> Bool {
  ids.all(id => @changes.any(change => change.id == id))
    and @changes.all(change => @is_ready(change) == ids.has(change.id))
}

// Whether these ready cards could all start now with no override. Each may be in time by itself
// though they aren't together.
pub fn Night.can_start_together(self, ids: [Int], now: Minute) -> Bool {
  not @changes.any(change => change.is_irreversible() and ids.has(change.id))
    and outlook_after(@with_all_started(ids, now), @plan, @list_plan, @crew, now).retreat_ends()
      <= @opening
}

pub fn Night.with_all_started(self, ids: [Int], now: Minute) -> List<Change> {
  claim result.size == @changes.size and every at, was in @changes {
    result[at]
      == if ids.has(was.id) and @is_ready(was) {
        Change { ..was, stage: :running(now) }
      } else {
        was
      }
  }

  claim is_in_build_order(result) and is_well_founded(result) and has_every_base(result)
  claim are_undos_unhindered(result, @crew)

  @changes.map(change => if ids.has(change.id) and @is_ready(change) {
    Change { ..change, stage: :running(now) }
  } else {
    change
  })
}

// These are the ids of the waiting cards whose bases are all verified, and of no others.
pub spec fn are_the_ready(ids: [Int], changes: [Change]) -> Bool {
  (every id in ids { changes.any(change => change.id == id) }) and every change in changes {
    ids.has(change.id)
      == (change.stage is :waiting and every base in changes {
        if change.card.builds_on.has(base.id) { base.stage is :verified(_, _) }
      })
  }
}

// The log has one more entry, at this minute, which names just these cards, with their titles.
spec fn logs_start_of(before: Night, after: Night, ids: [Int], now: Minute) -> Bool {
  after.log.size == before.log.size + 1
    and after.log.last() is some(entry)
    and entry.at == now
    and entry.event is :started_together(cards)
    and cards.map(card => card.id) == ids
    and every card in cards {
      before.changes.any(was => was.id == card.id and was.card.title == card.title)
    }
}

// The cards with these ids have gone from waiting to running, and no other has changed.
pub spec fn is_started_from(before: [Change], after: [Change], ids: [Int], now: Minute) -> Bool {
  after.size == before.size and every at, was in before {
    if ids.has(was.id) {
      was.stage is :waiting and after[at] == Change { ..was, stage: :running(now) }
    } else {
      after[at] == was
    }
  }
}
