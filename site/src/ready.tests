import json

import ./build_order { ids_below }
import ./command { carry_out }
import ./samples { for_good, night_of, placed, random_list, scene_time, waiting, with_spare }

fn offer_at(night: Night, now: Minute) -> Offer { offer_for(night, forecast_of(night, now), now) }

// The bank opens at minute 600, and a change takes 30 minutes unless it says otherwise.
test "a card that would be late is passed over, and a later one in the order may still go" {
  night = night_of(1, [waiting(1, 10), waiting(2, 40), waiting(3, 40, make: 25)])
  expect offer_at(night, 475) == Offer { ready: [3, 1, 2], starting: [3, 1, 2] }
  expect offer_at(night, 476).starting == [3, 1] and offer_at(night, 476).held_back() == [2]
  expect offer_at(night, 525).starting == [3] and offer_at(night, 526).starting == [1]
  expect offer_at(night, 561).starting == []
}

test "a quick card is held back if it would take a slow one's way back" {
  var slow = placed(1, 40, stage: :running(400))
  slow.card.make = 140
  expect offer_at(night_of(1, [slow, waiting(2, 20)]), 400) == Offer { ready: [2], starting: [] }
}

test "an irreversible card is ready, but is always held back" {
  night = night_of(1, [for_good(1, stage: :waiting), waiting(2, 10)])
  expect offer_at(night, 0) == Offer { ready: [1, 2], starting: [2] }
}

// Eight cards that don't fit. Past the first 300 nights, more of them must go.
fn tight_night(seed: Int) -> Night {
  var night = random_list(seed, 8)
  if seed >= 300 {
    for id in [1 + seed % 8, 1 + seed / 8 % 8] {
      night.set_must_go(id, true, scene_time) catch _ { panic("the cards are C1 to C8") }
    }
  }

  with_spare(night, -(seed % 120))
}

// Whether the card must go, or is anywhere under a listed one that must.
fn has_first_turn(night: Night, id: Int) -> Bool {
  forecast_of(night, scene_time).slots.any(
    slot => slot.change.must_go
      and (slot.change.id == id or ids_below(night.changes, slot.change.id).has(id))
  )
}

test "Start all does what pressing Start on each ready card in its turn would" {
  set_time_limit(120s)
  var partial = 0
  for seed in 0..500 {
    night = tight_night(seed)
    ready = forecast_of(night, scene_time)
      .running_order()
      .filter(
        slot => slot.change.card.builds_on.all(id => night.find(id)?.stage is some(:verified(_, _)))
      )
      .map(slot => slot.change.id)
    var by_hand = copy night
    for is_first in [true, false] {
      for id in ready.filter(it => has_first_turn(night, it) == is_first) {
        by_hand.start(id, scene_time) catch :needs_override { continue }
      }
    }

    started = ready.filter(id => by_hand.find(id)?.stage is some(:running(_)))
    expect offer_at(night, scene_time) == Offer { ready, starting: started }
    if started.is_empty() { continue }
    if started != ready { partial += 1 }

    var pressed = copy night
    pressed.start_together(ready, started, scene_time)
    expect pressed.changes == by_hand.changes
  }

  expect partial >= 50
}

test "a must-go card is never left for the sake of cards that needn't go" {
  set_time_limit(120s)
  var left = 0
  for seed in 0..500 {
    night = tight_night(seed)
    offer = offer_at(night, scene_time)
    needed = offer.starting.filter(id => has_first_turn(night, id))
    for id in offer.held_back() {
      if night.find(id)?.must_go != true { continue }
      expect not night.can_start_together(needed + [id], scene_time)
      left += 1
    }
  }

  expect left >= 30
}

test "on a list that fits, Start all starts each reversible ready card, and can be taken back" {
  set_time_limit(120s)
  for seed in 0..48 {
    before = with_spare(random_list(seed, 14 + seed % 24), 0)
    offer = offer_at(before, scene_time)
    expect offer.held_back().all(id => before.find(id)?.card.way_back is some(:irreversible))
    if offer.starting.is_empty() { continue }

    var night = copy before
    receipt = carry_out(edit night, :start_together(offer.ready, offer.starting), scene_time)
      else panic("a start goes in the log")
    expect json.try_decode<Night>(json.encode(night)) == night
    night.take_back(receipt, scene_time)
    expect night.changes == before.changes
      and night.retreat(scene_time) == before.retreat(scene_time)
      and forecast_of(night, scene_time) == forecast_of(before, scene_time)
  }
}
