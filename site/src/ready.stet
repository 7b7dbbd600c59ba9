// The cards that are ready, and which of them "Start all that's ready" would start.
import ./change { Minute }
import ./forecast { Forecast, forecast_of }
import ./night { Night, are_the_ready }
import ./scope { scope_of }
import ./tonight { listed, needed_ids }
import ./work_times { all_checked_at }

// Both have ids, in the running order.
pub data Offer { ready: List<Int>, starting: List<Int> }

// The ready cards that would be left waiting, since they'd need an override.
pub fn Offer.held_back(self) -> List<Int> { @ready.filter(id => not @starting.has(id)) }

pub fn offer_for(night: Night, forecast: Forecast, now: Minute) -> Offer {
  proved require forecast == forecast_of(night, now)
  claim are_the_ready(result.ready, night.changes)
  claim every id in result.starting { result.ready.has(id) }

  order = forecast.running_order().map(slot => slot.change.id)
  ready = night.changes
    .filter(change => night.is_ready(change))
    .sorted_by(change => order.find(change.id) else panic("a ready card is on the list"))
  prove are_the_ready(ready.map(change => change.id), night.changes)
  reversible = ready.filter(change => not change.is_irreversible()).map(change => change.id)
  Offer {
    ready: ready.map(change => change.id),
    // No part of a list that fits is late, so there's no need to plan its retreat.
    starting: if forecast.fits() {
      reversible
    } else {
      in_time = with_those_in_time(night, [], must_go_first(night, reversible), now)
      reversible.filter(id => in_time.has(id))
    },
  }
}

fn must_go_first(night: Night, ids: [Int]) -> List<Int> {
  needed = needed_ids(listed(night.changes))
  ids.filter(id => needed.has(id)) + ids.filter(id => not needed.has(id))
}

// Adds each of `ids` in turn, if it's in time with those before it. Planning a retreat is slow, and
// this is done at every move, so it tries them all at once, and then by halves.
fn with_those_in_time(night: Night, chosen: [Int], ids: [Int], now: Minute) -> List<Int> {
  claim every id in result { chosen.has(id) or ids.has(id) }

  all = chosen + ids
  if ids.is_empty() { return all }
  if not is_surely_late(night, all, now) and night.can_start_together(all, now) { return all }
  if ids.size == 1 { return copy chosen }

  half = ids.size / 2
  with_those_in_time(night, with_those_in_time(night, chosen, ids[..half], now), ids[half..], now)
}

// No retreat is shorter than its work would be if the crew shared it evenly.
fn is_surely_late(night: Night, ids: [Int], now: Minute) -> Bool {
  started = night.with_all_started(ids, now)
  work = scope_of(started).going.sum(change => Int(change.minutes_to_undo(now)))
  all_checked_at(started, now) + work.ceil_div(night.crew) > night.opening
}
