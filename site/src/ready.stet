// The cards that are ready, and which of them one press would start.
import ./change { Minute }
import ./forecast { Forecast }
import ./night { Night }

// Both have ids, in the running order.
pub data Offer { ready: List<Int>, starting: List<Int> }

// The ready cards that the press leaves waiting, since they'd need an override.
pub fn Offer.held_back(self) -> List<Int> { @ready.filter(id => not @starting.has(id)) }

// `forecast` is the night's own, as of now.
pub fn offer_for(night: Night, forecast: Forecast, now: Minute) -> Offer {
  ready = forecast.running_order().map(slot => slot.change).filter(change => night.is_ready(change))
  reversible = ready.filter(change => not change.is_irreversible()).map(change => change.id)
  Offer { ready: ready.map(change => change.id), starting: those_in_time(night, reversible, now) }
}

// If they can't all go, those that come first have the first call on the time.
fn those_in_time(night: Night, ids: [Int], now: Minute) -> List<Int> {
  if ids.is_empty() or night.can_start_together(ids, now) { return copy ids }

  var chosen = List<Int>()
  for id in ids {
    chosen.push(id)
    if not night.can_start_together(chosen, now) { _ = chosen.pop() }
  }

  chosen
}
