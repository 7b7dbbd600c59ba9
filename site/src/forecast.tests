import json
import random

import ./change { Minutes }
import ./log { Override }
import ./samples { for_good, night_of, placed, random_list, scene_time, waiting, with_spare }

fn times(forecast: Forecast) -> List<(Int, Int)> {
  forecast.slots.map(slot => (slot.soonest, slot.latest))
}

// The bank opens at minute 600, and a change takes 30 minutes unless it says otherwise.
test "a base has to leave time for the longest chain that's on it" {
  changes = [
    waiting(1, 10),
    waiting(2, 10, on: [1], make: 80),
    waiting(3, 10, on: [1]),
    waiting(4, 10, on: [3]),
  ]
  forecast = forecast_of(night_of(1, changes), 100)
  expect (forecast.finish, forecast.cut_off) == (220, 560)
  expect times(forecast) == [(100, 440), (130, 470), (130, 500), (160, 530)]
}

test "the finish counts what's running, and an overdue check ends now" {
  running = placed(1, 10, stage: :running(100))
  expect forecast_of(night_of(1, [running, waiting(2, 10, make: 1)]), 100).finish == 130

  overdue = forecast_of(night_of(1, [running, waiting(2, 10, on: [1])]), 200)
  expect overdue.finish == 230 and times(overdue) == [(200, 550)]
}

test "an irreversible change only holds its base once it has started" {
  base = placed(1, 100)
  expect forecast_of(
    night_of(1, [base, for_good(2, on: [1], stage: :waiting), waiting(3, 10, on: [2])]),
    0,
  ).cut_off == 490
  expect forecast_of(
    night_of(1, [base, for_good(2, on: [1], stage: :running(0)), waiting(3, 10, on: [2])]),
    0,
  ).cut_off == 590
}

// A plain model of the list and its times, as README.md defines them.
fn is_on_list(change: Change, all: [Change]) -> Bool {
  change.stage is :waiting
    and all.all(
      base => not change.card.builds_on.has(base.id)
        or base.stage is :verified(_, _) | :running(_)
        or is_on_list(base, all)
    )
}

fn checked_at(change: Change, all: [Change], now: Int) -> Int {
  work = change.card.make + change.card.check
  if change.stage is :running(since) { return max(now, since + work) }
  if not is_on_list(change, all) { return now }
  bases = all.filter(base => change.card.builds_on.has(base.id))
  work + (bases.map(base => checked_at(base, all, now)).max() else now)
}

fn minutes_needed(change: Change, all: [Change]) -> Int {
  above = all.filter(it => it.card.builds_on.has(change.id) and is_on_list(it, all))
  change.card.make + change.card.check + (above.map(it => minutes_needed(it, all)).max() else 0)
}

test "the forecast agrees with a plain model" {
  for seed in 0..100 {
    (night, now) = (random_list(seed, 9), scene_time + seed % 30)
    (all, forecast) = (night.changes, forecast_of(night, now))
    expect forecast.finish == all.map(change => checked_at(change, all, now)).max()
    expect forecast.slots == all.filter(change => is_on_list(change, all)).map(change => Slot {
      change,
      soonest: checked_at(change, all, now) - change.card.make - change.card.check,
      latest: forecast.cut_off - minutes_needed(change, all),
    })
  }
}

test "the clock alone moves no list time earlier, and nor does a reload" {
  set_time_limit(120s)
  for seed in 0..30 {
    night = random_list(seed, 18)
    reloaded = json.decode<Night>(json.encode(night))
    for now in scene_time..scene_time + 30 {
      later = forecast_of(reloaded, now + 1)
      for at, slot in forecast_of(night, now).slots { expect later.slots[at].latest >= slot.latest }
    }
  }
}

test "starting each change by its list time needs no override for being late, on large nights too" {
  set_time_limit(240s)
  for seed in 0..24 {
    // The list fits, with hardly a minute to spare.
    var night = with_spare(random_list(seed, 14 + seed), seed % 3), rng = random.new(seed)
    var now: Minute = scene_time
    while not listed(night.changes).is_empty() {
      for change in copy night.changes {
        if change.stage is :running(since) and since + change.card.work() <= now {
          night.verify(change.id, now)
        }
      }

      forecast = forecast_of(night, now)
      expect forecast.fits()
      for slot in forecast.slots {
        if now < slot.latest and not (slot.soonest == now and rng.below(100) < seed % 2) {
          continue
        }

        override: Override? = if slot.change.is_irreversible() {
          Override { by: "Ada", reason: "A test" }
        } else {
          none
        }

        night.start(slot.change.id, now, override: override)
        expect night.log.last()?.event is some(:started(start)) and start.minutes_late == 0
      }

      now += 1
    }
  }
}

// The search finds a retreat of 165 minutes for all of these, but only one of 170 without the last.
test "a start can use the list's plan, if the search finds none as short" {
  undos: List<Minutes> = [
    60, 60, 25, 25, 15, 35, 30, 15, 50, 25, 50, 40, 60, 55, 10, 10, 60, 10, 30, 60, 50, 10,
  ]
  bases = [0, 0, 0, 3, 3, 1, 4, 4, 8, 6, 5, 4, 12, 0, 12, 10, 0, 11, 18, 17, 0, 6]
  changes = List.filled_by(22, at => {
    on = [bases[at]].filter(id => id > 0)
    if at < 20 { placed(at + 1, undos[at], on: on) } else { waiting(at + 1, undos[at], on: on) }
  })

  var night = night_of(1, changes)
  night.set_crew(5, 0)
  expect times(forecast_of(night, 405)) == [(405, 405), (405, 405)]
  for id in [21, 22] { expect night.start(id, 405) succeeds }
}
