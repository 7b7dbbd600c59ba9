// What to leave off a list that doesn't fit.
import ./change { Change, Minute, is_in_build_order }
import ./forecast { forecast_of }
import ./night { Night, with_deferred }
import ./tonight { listed }
import ./trimming { cards_to_trim }

// The cards to defer, by number, and what that would leave.
pub data Proposal { ids: List<Int>, minutes_spare: Int, empties_list: Bool }

// `still_over` is by how many minutes, with all that may be left off left off.
pub type Advice = none_needed | defer(Proposal) | still_over(Int)

pub fn advice_for(night: Night, now: Minute) -> Advice {
  forecast = forecast_of(night, now)
  if forecast.slots.is_empty() or forecast.fits() { return :none_needed }

  list = listed(night.changes)
  optional = optional_ids(list)
  if optional.is_empty() { return :still_over(-forecast.minutes_spare()) }

  everything = leaving_off(night, optional, now)
  if not everything.is_enough() { return :still_over(-everything.minutes_spare) }

  // The search's choice is only used if it's allowed, and is enough.
  ids = cards_to_trim(night, optional, now, ids => leaving_off(night, ids, now).minutes_spare)
  found = leaving_off(night, ids, now)
  :defer(if is_allowed(ids, list) and found.is_enough() { found } else { everything })
}

fn Proposal.is_enough(self) -> Bool { @minutes_spare >= 0 or @empties_list }

// This makes the very move that accepting would, so the minutes that it promises are exact.
fn leaving_off(night: Night, ids: [Int], now: Minute) -> Proposal {
  after = forecast_of(with_deferred(night, ids, now), now)
  Proposal { ids, minutes_spare: after.minutes_spare(), empties_list: after.slots.is_empty() }
}

// They're all listed, none must go, and nothing that's built on one of them is kept.
fn is_allowed(ids: [Int], list: [Change]) -> Bool {
  ids.all(id => list.any(change => change.id == id)) and list.all(change => if ids.has(change.id) {
    not change.must_go
  } else {
    not change.card.builds_on.any(base => ids.has(base))
  })
}

// All that may be left off: the listed cards that neither must go, nor are under one that must.
fn optional_ids(list: [Change]) -> List<Int> {
  var needed = List<Change>(), optional = List<Int>()
  for change in reverse list {
    if change.must_go or needed.any(above => above.is_built_on(change)) {
      needed.push(change)
    } else {
      optional.push(change.id)
    }
  }

  optional.sorted()
}
