import json

import ./command { Command, carry_out }
import ./log { corrections }
import ./samples {
  Scene, Short, card, for_good, from_scenes, ids, night_of, night_text, placed, scene_time,
  side_by_side, waiting,
}

const signed = Override { by: "Ada", reason: "The regulator's date is tomorrow." }

fn Night.stage(self, id: Int) -> Stage? { @find(id)?.stage }

test "a change may start until its retreat would end exactly at opening" {
  night = night_of(1, [placed(1, 40), waiting(2, 20, on: [1])])
  var in_time = copy night, late = copy night
  in_time.start(2, 510)
  expect in_time.stage(2) == :running(510)
  expect late.start(2, 511) fails Refusal.needs_override

  late.start(2, 511, override: signed)
  start = Start { minutes_late: 1, is_irreversible: false, override: signed }
  entry = Entry { at: 511, event: :started(start), change_id: 2, title: "A change" }
  expect late.log == night.log + [entry]
}

test "a night can't be made with a change that has already started" {
  expect Night.of("Test", 600, 1, [waiting(1, 10)]) is not none
  stage = each(Stage.running(0), :verified(0, 0), :undoing(0, 0), :backed_out(0))
  expect Night.of("Test", 600, 1, [placed(1, 10, stage: stage)]) is none
}

test "a quick change can't take the time that a slow one needs for its retreat" {
  var slow = placed(1, 40, stage: :running(400))
  slow.card.make = 140
  var night = night_of(1, [slow, waiting(2, 20)])
  expect night.start(2, 400) fails Refusal.needs_override
  night.verify(1, 480)
  night.start(2, 480)
}

test "an irreversible change needs an override however early it is" {
  var night = night_of(1, [for_good(1, stage: :waiting)])
  expect night.start(1, 0) fails Refusal.needs_override
  night.start(1, 0, override: signed)
  expect night.begin_undo(1, 5) fails Refusal.irreversible
}

test "an override that isn't needed isn't recorded" {
  var night = night_of(1, [waiting(1, 10)])
  night.start(1, 0, override: signed)
  expect night.log[0].override() is none
}

test "no override starts a change before its base is verified" {
  var night = night_of(1, [placed(1, 10, stage: :running(0)), waiting(2, 10, on: [1])])
  expect night.start(2, 0, override: signed) fails Refusal.base_not_verified(_)
}

test "a base can't be backed out until what's on it has gone" {
  var night = night_of(2, [placed(1, 10), placed(2, 10, on: [1])])
  expect night.begin_undo(1, 0) fails Refusal.still_built_on(_)
  night.begin_undo(2, 0)
  expect night.begin_undo(1, 5) fails Refusal.still_built_on(_)
  night.finish_undo(2, 10)
  night.begin_undo(1, 10)
  night.requeue(2, 10)
  expect night.stage(1) == :undoing(10, 0) and night.stage(2) == :waiting
}

test "each undo takes an engineer" {
  var night = night_of(2, [placed(1, 10), placed(2, 20), placed(3, 30)])
  night.begin_undo(2, 0)
  night.begin_undo(1, 0)
  expect night.stage(2) == :undoing(0, 1) and night.stage(1) == :undoing(0, 0)
  expect night.begin_undo(3, 0) fails Refusal.engineers_busy
}

test "no move can be made twice, or on a card that isn't there" {
  var night = night_of(1, [waiting(1, 10)])
  night.start(1, 0)
  expect night.start(1, 0) fails Refusal.wrong_stage
  night.verify(1, 30)
  expect night.verify(1, 30) fails Refusal.wrong_stage
  night.begin_undo(1, 40)
  expect night.begin_undo(1, 40) fails Refusal.wrong_stage
  night.finish_undo(1, 50)
  expect night.finish_undo(1, 50) fails Refusal.wrong_stage
  expect night.start(9, 0) fails Refusal.gone
}

test "a card can be built on one that was added after it, but not in a circle" {
  var night = night_of(1, [])
  first = night.add_card(card(:undo(10)), 0)
  second = night.add_card(card(:undo(10)), 0)
  night.rewrite_card(first, card(:undo(10), on: [second]), 0)
  expect ids(night.changes) == [second, first]
  expect night.rewrite_card(second, card(:undo(10), on: [first]), 0) fails Refusal.circle
  expect night.rewrite_card(second, card(:undo(10), on: [second]), 0) fails Refusal.circle
}

test "a started card can have a new estimate, but not new bases, and can't be removed" {
  var night = night_of(1, [placed(1, 10), placed(2, 10, on: [1])])
  night.rewrite_card(2, card(:undo(45), on: [1]), 0)
  expect night.retreat(0).length == 55
  expect night.rewrite_card(2, card(:undo(45)), 0) fails Refusal.already_started
  expect night.remove_card(2, 0) fails Refusal.already_started
}

test "only marking a change that's in place needs an override, even if it's already held" {
  changes = [
    placed(1, 10),
    for_good(2, on: [1]),
    waiting(3, 10),
    placed(4, 10, stage: :backed_out(0)),
  ]
  var night = night_of(1, changes)
  expect night.rewrite_card(1, card(:irreversible), 0) fails Refusal.needs_override
  for id in [3, 4] {
    night.rewrite_card(id, card(:irreversible), 0, override: signed)
  }

  night.rewrite_card(2, Card { ..card(:irreversible, on: [1]), make: 5 }, 0)
  night.rewrite_card(2, card(:undo(5), on: [1]), 0)
  expect night.log.all(entry => entry.override() is none)
}

test "a marking names just the steps that leave the sheet" (scenes: List<Scene>, id: Pick) {
  var night = night_of(4, from_scenes(scenes[..min(scenes.size, 6)]))
  before = night.retreat(scene_time).steps.map(step => step.change.id)
  foretold = leaving_with(night.changes, id)
  marked = Card { ..(night.find(id)?.card else return), way_back: :irreversible }
  night.rewrite_card(id, marked, scene_time, override: signed) catch _ { return }
  left =
    before.filter(other => night.retreat(scene_time).steps.all(step => step.change.id != other))
  expect foretold.sorted() == left.sorted()
}

test "a change that's being undone can't be marked irreversible" {
  var night = night_of(1, [placed(1, 10, stage: :undoing(0, 0))])
  expect night.rewrite_card(1, card(:irreversible), 0) fails Refusal.already_started
}

test "a card can go once nothing builds on it, and its id isn't used again" {
  var night = night_of(1, [waiting(1, 10), waiting(2, 10, on: [1])])
  expect night.remove_card(1, 0) fails Refusal.still_needed_by(_)
  night.remove_card(2, 0)
  expect night.add_card(card(:undo(10)), 0) == 3
}

fn receipt_for(edit night: Night, command: Command, now: Minute) -> Receipt {
  carry_out(edit night, command, now) else panic("that should have gone in the log")
}

test "taking back can't be turned round to start a change" {
  var night = night_of(1, [waiting(1, 10)])
  start = receipt_for(edit night, :start(1, none), 0)

  // A copy is verified, so that there's a receipt whose earlier night has the change running.
  var other = copy night
  was_running = receipt_for(edit other, :verify(1), 30)
  night.take_back(start, 5)
  expect night.stage(1) == :waiting and night.log.size == 2
  expect night.take_back(was_running, 599) fails Refusal.wrong_stage
}

test "a receipt from a made-up night can't empty the retreat" {
  var night = night_of(1, [waiting(1, 10)]), empty = night_of(1, [])
  night.start(1, 0)
  forged = receipt_for(edit empty, :add_engineers(1), 0)
  expect night.take_back(forged, 5) fails Refusal.wrong_stage
}

test "a slip can't be taken back over what was done after it" {
  var night = night_of(1, [waiting(1, 10), waiting(2, 10)])
  first = receipt_for(edit night, :start(1, none), 0)
  second = receipt_for(edit night, :start(2, none), 0)
  expect night.take_back(first, 5) fails Refusal.wrong_stage
  night.take_back(second, 5)
  night.take_back(first, 5)
  expect night.retreat(5).steps.is_empty()
}

type Deed = start(Pick) | verify(Pick) | mark(Pick) | unmark(Pick) | rebase(Pick)

test "no unsigned start or edit takes a step off the sheet" (
  scenes: List<Scene>,
  deeds: List<Deed>,
) {
  var night = night_of(4, from_scenes(scenes[..min(scenes.size, 4)]))
  for deed in deeds {
    before = night.retreat(scene_time).steps.map(step => step.change.id)
    do_unsigned(edit night, deed) catch _ { continue }
    after = night.retreat(scene_time).steps.map(step => step.change.id)
    expect before.all(id => after.has(id))
  }
}

fn do_unsigned(edit night: Night, deed: Deed) {
  (:start(id) | :verify(id) | :mark(id) | :unmark(id) | :rebase(id)) = deed
  was = copy (night.find(id)?.card else return)
  match deed {
    :start(_) => night.start(id, scene_time)
    :verify(_) => night.verify(id, scene_time)
    :mark(_) => night.rewrite_card(id, Card { ..was, way_back: :irreversible }, scene_time)
    :unmark(_) => night.rewrite_card(id, Card { ..was, way_back: :undo(5) }, scene_time)
    :rebase(_) => night.rewrite_card(id, Card { ..was, builds_on: [0] }, scene_time)
  }
}

type Pick = Int where 0 <= it <= 3
type FewEngineers = Int where 1 <= it <= 4
type Turn = begin(Pick) | finish(Pick) | set_crew(FewEngineers) | work(Short)

// Who the sheet says is working on each undo just now, by its id.
fn at_work(night: Night, now: Minute) -> Map<Int, Size> {
  steps =
    night.retreat(now).steps.filter(step => step.start == 0 and step.change.engineer() is not none)
  Map.of(steps, step => (step.change.id, step.engineer))
}

test "an undo is shorter by just the minutes that were worked on it" (turns: List<Turn>) {
  var night = night_of(4, [0, 1, 2, 3].map(id => placed(id, 20)))
  var now: Minute = 100, worked = List.filled(4, 0)
  for id in 0..3 { night.begin_undo(id, now) }
  for turn in turns {
    before = at_work(night, now)
    match turn {
      :begin(id) => _ = night.begin_undo(id, now) catch _ { continue }
      :finish(id) => _ = night.finish_undo(id, now) catch _ { continue }
      :set_crew(crew) => night.set_crew(crew, now)
      :work(minutes) => {
        for id, _ in before { worked[id] += minutes }
        now += minutes
      }
    }

    for step in night.retreat(now).steps {
      expect step.minutes() == max(1, 20 - worked[step.change.id])
    }

    // Nobody who is still here is taken off an undo, and nobody who is free leaves one lying.
    after = at_work(night, now)
    for id, engineer in before {
      if engineer < night.crew and turn != :finish(id) { expect after.get(id) == engineer }
    }

    if turn is :set_crew(crew) { expect after.size == min(before.size, crew) }
  }
}

test "in any night that can be read, a step only gets shorter while its own engineer is on it" (
  scenes: List<Scene>,
  crew: FewEngineers,
) {
  changes = from_scenes(scenes[..min(scenes.size, 8)])
  night = json.try_decode<Night>(night_text(crew, changes)) else return
  for step in night.retreat(scene_time).steps {
    if step.change.minutes_to_undo(scene_time + 1) < step.minutes() {
      expect step.start == 0 and step.change.engineer() == step.engineer
    }
  }
}

// Each step's card and engineer, as the sheet lists them.
fn Night.duties(self, now: Minute) -> List<(Int, Int)> {
  @retreat(now).steps.map(step => (step.change.id, Int(step.engineer)))
}

// One engineer has C3 and C2, for 110 minutes. The other has begun C4, of 70, and then has C1.
fn night_in_retreat() -> Night {
  var night = night_of(2, side_by_side([50, 20, 90, 70]))
  night.revise_plans(0)
  night.begin_undo(4, 0)
  night
}

test "a move keeps the plan if another is only as short, and drops it for a shorter one" {
  var night = night_in_retreat()
  _ = night.add_card(card(:undo(5)), 30)
  expect night.duties(30) == [(4, 1), (3, 0), (1, 1), (2, 0)] and night.retreat(31).length == 110
  night.remove_card(5, 31)
  expect night.duties(31) == [(4, 1), (3, 0), (1, 1), (2, 1)] and night.retreat(31).length == 109
}

test "an undo that's begun out of turn goes first, and the rest of the plan stays" {
  var night = night_of(2, side_by_side([30, 30, 30, 30]))
  night.revise_plans(0)
  expect night.duties(0) == [(4, 0), (3, 1), (2, 0), (1, 1)]
  night.begin_undo(1, 0)
  expect night.duties(0) == [(1, 1), (4, 0), (3, 1), (2, 0)]
}

test "taking back a slip brings back its plan, unless the sheet's is shorter" {
  var night = night_in_retreat()
  before = night.duties(40)
  cut = receipt_for(edit night, :add_engineers(-1), 40)
  night.take_back(cut, 40)
  expect night.duties(40) == before and night.retreat(40).length == 110
  added = receipt_for(edit night, :add_card(card(:undo(5))), 40)
  night.take_back(added, 40)
  expect night.retreat(40).length == 100
}

table Number   | id: Int {
  least        | Int.min_value()
  minus_one    | -1
  one          | 1
  two          | 2
  next_to_most | Int.max_value() - 1
  most         | Int.max_value()
}

test "however its cards are or were numbered, a night takes new ones with numbers of their own" (
  numbers: Set<Number>,
  are_removed: Bool,
) {
  var changes = List<Change>()
  for number in numbers { changes.push(waiting(number.id, 10)) }
  var night = night_of(2, changes), used = ids(changes)
  for id in used {
    if are_removed { night.remove_card(id, 0) } else { night.start(id, 0) }
  }

  for _ in 0..3 {
    id = night.add_card(card(:undo(10)), 0)
    expect not used.has(id)
    used.push(id)
    night.start(id, 0)
  }
}

test "cards that start together are judged together, and are logged in one entry" {
  night = night_of(1, [waiting(1, 40), waiting(2, 20), waiting(3, 10, on: [1])])
  var in_time = copy night, late = copy night
  in_time.start_together([1, 2], [2, 1], 510)
  expect in_time.changes.map(change => change.stage) == [:running(510), :running(510), :waiting]
  cards = [2, 1].map(id => Mention { id, title: "A change" })
  expect in_time.log == [Entry { at: 510, event: :started_together(cards) }]
  expect json.try_decode<Night>(json.encode(in_time)) == in_time

  expect late.can_start_together([1], 511) and late.can_start_together([2], 511)
  expect late.start_together([1, 2], [1, 2], 511) fails Refusal.needs_override
}

test "a card that's irreversible, unseen or not ready isn't started with others" {
  var night = night_of(1, [waiting(1, 10), for_good(2, stage: :waiting), waiting(3, 10, on: [1])])
  expect night.start_together([1, 2], [1, 2], 0) fails Refusal.needs_override
  expect night.start_together([1, 2], [1, 3], 0) fails Refusal.wrong_stage
  seen = each<List<Int>>([1], [1, 2, 3], [1, 2, 9])
  expect night.start_together(seen, [1], 0) fails Refusal.ready_changed
}

test "a night isn't read if a card that started with others isn't named in the log" {
  var night = night_of(1, [waiting(1, 10), waiting(2, 10)])
  night.start_together([1, 2], [1, 2], 5)
  (from, to) = each((`{"id":2,"title"`, `{"id":3,"title"`), (`"at":5`, `"at":6`))
  expect json.try_decode<Night>(json.encode(night).replace(from, to)) is none
}

test "a start together counts as the night's first, for the edits that the sheet lists" {
  var night = night_of(1, [waiting(1, 10)])
  night.set_crew(2, 0)
  night.start_together([1], [1], 0)
  night.set_crew(3, 0)
  expect corrections(night.log) == [2]
}

test "taking back a start together brings back its plans, even if a shorter one was found" {
  var night = night_in_retreat()
  id = night.add_card(card(:undo(5)), 0)
  before = copy night
  started = receipt_for(edit night, :start_together([id], [id]), 40)
  night.take_back(started, 40)
  expect night.retreat(40).length == 110
  expect night == Night { ..before, log: night.log }
}
