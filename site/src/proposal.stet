// What to leave off a list that doesn't fit.
import ./change { Change, Minute, is_in_build_order }
import ./forecast { forecast_of }
import ./night { Night, with_deferred }
import ./tonight { listed, needed_ids }
import ./trimming { cards_to_trim }

// The cards to defer, by number, and what that would leave.
pub data Proposal { ids: List<Int>, minutes_spare: Int, empties_list: Bool }

// `still_over` is by how many minutes, with all that may be left off left off.
pub type Advice = none_needed | defer(Proposal) | still_over(Int)

pub fn advice_for(night: Night, now: Minute) -> Advice {
  spec before = forecast_of(night, now)
  claim (result is :none_needed) == (before.slots.is_empty() or before.finish <= before.cut_off)
  claim if result is :defer(proposal) {
    is_allowed(proposal.ids, listed(night.changes))
      and is_true_to(proposal, night, now)
      and proposal.is_enough()
  }

  forecast = forecast_of(night, now)
  if forecast.slots.is_empty() or forecast.fits() { return :none_needed }

  list = listed(night.changes)
  optional = optional_ids(list)
  if optional.is_empty() { return :still_over(-forecast.minutes_spare()) }

  everything = leaving_off(night, optional, now)
  if not everything.is_enough() { return :still_over(-everything.minutes_spare) }

  // The search's choice is only used if it's allowed, and is enough.
  ids = cards_to_trim(night, optional, now, ids => leaving_off(night, ids, now).minutes_spare)
  found = leaving_off(night, ids, now)
  :defer(if is_allowed(ids, list) and found.is_enough() { found } else { everything })
}

// The proposal says just what deferring its cards would leave.
spec fn is_true_to(proposal: Proposal, night: Night, now: Minute) -> Bool {
  after = forecast_of(with_deferred(night, proposal.ids, now), now)
  proposal.minutes_spare == after.cut_off - after.finish
    and proposal.empties_list == after.slots.is_empty()
}

fn Proposal.is_enough(self) -> Bool { @minutes_spare >= 0 or @empties_list }

// This makes the very move that accepting would, so the minutes that it promises are exact.
fn leaving_off(night: Night, ids: [Int], now: Minute) -> Proposal {
  claim result.ids == ids and is_true_to(result, night, now)

  after = forecast_of(with_deferred(night, ids, now), now)
  Proposal { ids, minutes_spare: after.minutes_spare(), empties_list: after.slots.is_empty() }
}

// They're all listed, none must go, and nothing that's built on one of them is kept.
fn is_allowed(ids: [Int], list: [Change]) -> Bool {
  ids.all(id => list.any(change => change.id == id)) and list.all(change => if ids.has(change.id) {
    not change.must_go
  } else {
    not change.card.builds_on.any(base => ids.has(base))
  })
}

// All that may be left off: the listed cards that neither must go, nor are under one that must.
fn optional_ids(list: [Change]) -> List<Int> {
  proved require is_in_build_order(list)
  claim is_allowed(result, list)
  claim every change in list {
    result.has(change.id)
      or change.must_go
      or list.any(above => above.is_built_on(change) and not result.has(above.id))
  }

  needed = needed_ids(list)
  list.map(change => change.id).filter(id => not needed.has(id)).sorted()
}
