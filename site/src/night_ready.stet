// Starting several cards as one move.
part of night

// A waiting card whose bases are all verified is always on tonight's list.
pub fn Night.is_ready(self, change: Change) -> Bool {
  change.stage is :waiting and unverified_base(@changes, change) is none
}

// Starts the cards with these `ids`. `seen_ready` are all that she was shown as ready, which
// another tab may have changed since. This takes no override, so it's refused if the cards would
// need one.
pub fn Night.start_together(edit self, seen_ready: [Int], ids: [Int], now: Minute) {
  claim if fails { identical(self, old self) }
  claim if succeeds { is_started_from(old @changes, @changes, ids, now) }
  claim if succeeds {
    every id in ids { seen_ready.has(id) and @is_safe_with(id, now) }
  }

  if not @has_just_ready(seen_ready) { fail Refusal.ready_changed }
  if not ids.all(id => seen_ready.has(id)) { fail Refusal.wrong_stage }
  if ids.is_empty() or not @can_start_together(ids, now) { fail Refusal.needs_override }

  cards = ids.map(id => Mention { id, title: @changes[@position(id)].card.title })
  @changes = @with_all_started(ids, now)
  @log.push(Entry { at: now, event: :started_together(cards) })

  // As for one start, the sheet's plan has to be the one that they were judged by.
  @plan = revised(@plan, @list_plan, @changes, @crew, now)
  @revise_list_plan(now)
}

// Whether these are the ids of the ready cards, in any order.
fn Night.has_just_ready(self, ids: [Int]) -> Bool {
  ids.all(id => @changes.any(change => change.id == id))
    and @changes.all(change => @is_ready(change) == ids.has(change.id))
}

// Whether these ready cards could all start now with no override. Each may be in time by itself
// though they aren't together.
pub fn Night.can_start_together(self, ids: [Int], now: Minute) -> Bool {
  not @changes.any(change => change.is_irreversible() and ids.has(change.id))
    and outlook_after(@with_all_started(ids, now), @plan, @list_plan, @crew, now).retreat_ends()
      <= @opening
}

pub fn Night.with_all_started(self, ids: [Int], now: Minute) -> List<Change> {
  @changes.map(change => if ids.has(change.id) and @is_ready(change) {
    Change { ..change, stage: :running(now) }
  } else {
    change
  })
}

// The cards with these ids have gone from waiting to running, and no other has changed.
pub spec fn is_started_from(before: [Change], after: [Change], ids: [Int], now: Minute) -> Bool {
  after.size == before.size and every at, was in before {
    if ids.has(was.id) {
      was.stage is :waiting and after[at] == Change { ..was, stage: :running(now) }
    } else {
      after[at] == was
    }
  }
}
