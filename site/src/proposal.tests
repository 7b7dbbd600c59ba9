import ./build_order { ids_above, ids_below }
import ./change { Minutes }
import ./night { Refusal }
import ./samples { ids, night_of, placed, random_list, scene_time, waiting, with_spare }

fn proposing(ids: List<Int>, minutes_spare: Int, empties_list: Bool = false) -> Advice {
  :defer(Proposal { ids, minutes_spare, empties_list })
}

// The bank opens at minute 600, and a change takes 30 minutes unless it says otherwise.
test "of the choices with the fewest cards, the proposal leaves the most to spare" {
  night = night_of(1, [
    waiting(1, 70),
    waiting(2, 10, on: [1]),
    waiting(3, 40),
    waiting(4, 50),
    waiting(5, 20),
  ])
  expect (forecast_of(night, 390).finish, forecast_of(night, 390).cut_off) == (450, 410)
  expect advice_for(night, 390) == proposing([4], 10)
  expect advice_for(night, 350) == :none_needed
}

test "emptying the list is always enough, even if what's running is over by itself" {
  running = placed(1, 60, stage: :running(520))
  expect advice_for(night_of(1, [running, waiting(2, 10)]), 520)
    == proposing([2], -10, empties_list: true)
  expect advice_for(night_of(1, [running]), 520) == :none_needed
}

test "a must-go card protects its bases, but only while it's listed" {
  top = Change { ..waiting(3, 10, on: [2]), must_go: true }
  expect advice_for(night_of(1, [waiting(1, 10), waiting(2, 90), top]), 500) == :still_over(60)
  deferred = Change { ..top, stage: :deferred }
  expect advice_for(night_of(1, [waiting(1, 10), waiting(2, 90), deferred]), 500)
    == proposing([2], 60)
}

test "on a large night, the proposal finds the two slow cards that each spoil the list" {
  changes = List.filled_by(60, at => waiting(at + 1, 10, make: if at % 30 == 6 { 480 } else { 20 }))
  expect advice_for(night_of(4, changes), 100) == proposing([7, 37], 320)
}

fn spare_by_hand(night: Night, chosen: [Int]) -> Int {
  var after = copy night
  for id in chosen { after.defer(id, scene_time) }
  forecast_of(after, scene_time).minutes_spare()
}

fn may_leave_off(night: Night, chosen: [Int]) -> Bool {
  listed(night.changes).all(change => chosen.all(id => {
    is_needed = change.must_go and (id == change.id or ids_below(night.changes, change.id).has(id))
    not is_needed and (chosen.has(change.id) or not ids_above(night.changes, id).has(change.id))
  }))
}

// A plain model of the proposal, as README.md defines it, which tries every choice.
fn plain_advice(night: Night) -> Advice {
  list = ids(listed(night.changes)).sorted()
  if list.is_empty() { return :none_needed }

  var allowed = List<Proposal>()
  for bits in 0..1 << list.size {
    var chosen = List<Int>()
    for at, id in list {
      if ((bits >> at) & 1) == 1 { chosen.push(id) }
    }

    if not may_leave_off(night, chosen) { continue }
    allowed.push(Proposal {
      ids: chosen,
      minutes_spare: spare_by_hand(night, chosen),
      empties_list: chosen == list,
    })
  }

  enough = allowed.filter(it => it.minutes_spare >= 0 or it.empties_list)
  match enough.min_by(it => (it.ids.size, -it.minutes_spare, it.ids.reversed().map(id => -id))) {
    some(best) => :defer(best)
    none => :still_over(
      -(allowed.max_by(it => it.ids.size) else panic("nothing is a choice")).minutes_spare
    )
  }
}

test "on a night of up to ten cards, the proposal is the best of every choice" {
  set_time_limit(240s)
  var several = 0, hopeless = 0
  for seed in 0..300 {
    night = with_spare(random_list(seed, 6 + seed % 5), -(1 + seed % 61))
    advice = advice_for(night, scene_time)
    expect advice == plain_advice(night)
    if advice is :defer(proposal) and proposal.ids.size > 1 { several += 1 }
    if advice is :still_over(_) { hopeless += 1 }
  }

  expect several >= 50 and hopeless >= 10
}

test "on a night of over ten cards, the proposal is allowed, and is enough" {
  set_time_limit(240s)
  var proposed = 0
  for seed in 0..50 {
    night = with_spare(random_list(seed, 11 + seed), -(1 + seed))
    :defer(proposal) = advice_for(night, scene_time) else continue
    expect may_leave_off(night, proposal.ids)
    expect proposal.empties_list or spare_by_hand(night, proposal.ids) >= 0
    if not proposal.empties_list { proposed += 1 }
  }

  expect proposed >= 20
}

test "a proposal that has changed since it was shown defers nothing" {
  var night = night_of(1, [waiting(1, 30), waiting(2, 30), waiting(3, 30)]), now: Minute = 510
  expect advice_for(night, now) == proposing([3], 0)
  match each(0..4) {
    0 => now += 1
    1 => night.set_must_go(3, true, now)
    2 => night.start(3, now)
    else => night.set_crew(2, now)
  }

  before = copy night
  expect night.accept_proposal([3], now) fails Refusal.proposal_changed
  expect night == before
}
