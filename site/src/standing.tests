import ./change { Crew }
import ./deadlines { last_safe_moment }
import ./log { Override }
import ./night { Refusal }
import ./samples {
  Sketch, for_good, from_scenes, from_sketches, night_of, placed, random_scenes, scene_time,
  waiting,
}

// The bank opens at minute 600. Each change takes 30 minutes to make and check.
fn deadlines_at(now: Minute, changes: [Change]) -> List<Deadline> {
  night = night_of(1, changes)
  standings(night, night.retreat(now), now).map(standing => standing.deadline)
}

test "a waiting card counts the bases that haven't started yet" {
  changes = [waiting(1, 40), waiting(2, 20, on: [1])]
  expect deadlines_at(100, changes) == [
    :to_start(Prospect { start_by: 530, ready_at: 100, last_safe: 560, needs_override: false }),
    :to_start(Prospect { start_by: 510, ready_at: 130, last_safe: 540, needs_override: false }),
  ]
}

test "a held card names the first irreversible change to hold it, however far up that is" {
  later = for_good(3, on: [1], stage: :running(90))
  first = for_good(4, on: [2], stage: :running(80))
  expect deadlines_at(100, [placed(1, 10), placed(2, 10, on: [1]), later, first])
    == [:past_return(first), :past_return(first), :past_return(later), :past_return(first)]
}

test "an undo that's under way has to end in time for the next" {
  changes = [placed(1, 10), placed(2, 30, on: [1], stage: :undoing(100, 0))]
  expect deadlines_at(110, changes) == [:to_decide(570), :to_finish_undo(590)]
}

type Pick = Int where 0 <= it <= 7
type FewEngineers = Int where 1 <= it <= 3
type Move = start(Pick) | verify(Pick) | undo(Pick) | finish(Pick) | requeue(Pick) | wait(Pick)

// Plays a night with no overrides, and returns it with the time. It checks on the way that a card
// warns of an override exactly when its start is refused for want of one.
fn play(sketches: [Sketch], crew: Crew, moves: [Move]) -> (Night, Minute) {
  changes = from_sketches(sketches[..min(sketches.size, 8)])
    .map(change => Change { ..change, stage: :waiting })
  var night = Night.of("Test", 600, crew, changes) else panic("sketches fit together")
  var now: Minute = 540
  for move in moves {
    before = standings(night, night.retreat(now), now)
    _ = match move {
      :start(id) => {
        night.start(id, now)
        expect before[id].deadline is :to_start(prospect) and not prospect.needs_override
        expect before[id].deadline is :to_start(prospect) and now <= prospect.start_by
      }
      :verify(id) => night.verify(id, now)
      :undo(id) => night.begin_undo(id, now)
      :finish(id) => night.finish_undo(id, now)
      :requeue(id) => night.requeue(id, now)
      :wait(minutes) => now += minutes
    } catch refusal {
      if move is :start(id) and refusal == Refusal.needs_override {
        expect before[id].deadline is :to_start(prospect) and prospect.needs_override
      }
    }
  }

  (night, now)
}

// Does what the sheet says, a minute at a time, reading it afresh after every move as a person
// would. Returns when the last undo ended.
fn follow_the_sheet(edit night: Night, from: Minute) -> Minute {
  var now = from
  loop {
    for change in copy night.changes {
      if change.stage is :undoing(since, _) and change.card.way_back is :undo(minutes) {
        if now >= since + minutes { night.finish_undo(change.id, now) }
      }
    }

    while night.retreat(now).steps
          .first_where(step => step.start == 0 and step.change.engineer() is none)
        is some(step) {
      night.begin_undo(step.change.id, now)
    }

    if night.retreat(now).steps.is_empty() { return now }
    now += 1
  }
}

test "however a night has gone, following the sheet takes no longer than it said" (
  sketches: List<Sketch>,
  crew: FewEngineers,
  moves: List<Move>,
) {
  (played, now) = play(sketches, crew, moves)
  var night = copy played
  expect follow_the_sheet(edit night, now) <= now + played.retreat(now).length
  expect not night.changes.any(change => change.is_in_place())
}

test "a retreat that's called at the last safe moment ends at opening" (
  sketches: List<Sketch>,
  crew: FewEngineers,
) {
  changes = from_sketches(sketches[..min(sketches.size, 8)])
  var night = night_of(crew, changes)
  expect follow_the_sheet(edit night, last_safe_moment(night.retreat(0), 600)) == 600
}

test "following the sheet takes no longer with undos under way, or with changes that stay" {
  for seed in 0..150 {
    var begun = night_of(4, from_scenes(random_scenes(seed, 7)))
    begun.set_crew(1 + seed % 3, scene_time)
    retreat = begun.retreat(scene_time)
    var night = copy begun
    expect follow_the_sheet(edit night, scene_time) <= scene_time + retreat.length
    expect night.changes.filter(change => change.is_in_place()) == retreat.staying.reversed()
  }
}

test "following the sheet takes no longer after the crew is cut in the middle of a retreat" {
  var paused = 0
  for seed in 0..150 {
    var night = night_of(4, from_scenes(random_scenes(seed, 7)))
    night.set_crew(1 + seed % 2, scene_time)
    paused += night.changes.count(change => change.stage is :paused(_))
    length = night.retreat(scene_time).length
    expect follow_the_sheet(edit night, scene_time) <= scene_time + length
  }

  expect paused >= 20
}

// Starts and verifies all that a change builds on, with overrides, and then all that's running.
fn clear_the_way(edit night: Night, id: Int, now: Minute) {
  below = ids_below(night.changes, id)
  for change in copy night.changes {
    if below.has(change.id) and change.stage is :waiting {
      night.start(change.id, now, override: Override { by: "Ada", reason: "A test" })
    }

    if night.find(change.id)?.stage is some(:running(_)) { night.verify(change.id, now) }
  }
}

// The proof is about the minute at which a card is read. This waits until the minute that it names.
test "a card can start at its Start by, and not a minute later, once its bases are verified" {
  var tried = 0
  for seed in 0..150 {
    changes = from_scenes(random_scenes(seed, 7)).map(change => if change.engineer() is none {
      change
    } else {
      Change { ..change, stage: :waiting }
    })

    read = night_of(1 + seed % 3, changes)
    for standing in standings(read, read.retreat(scene_time), scene_time) {
      :to_start(prospect) = standing.deadline else continue
      if standing.change.is_irreversible() { continue }

      var night = copy read
      clear_the_way(edit night, standing.change.id, scene_time)
      expect night.start(standing.change.id, prospect.start_by + 1) fails Refusal.needs_override
      night.start(standing.change.id, prospect.start_by)
      tried += 1
    }
  }

  expect tried >= 150
}
