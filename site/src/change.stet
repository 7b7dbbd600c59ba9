// One change to a system: what its card says, and how far it has got.
import json { Json }

// A moment, in whole minutes since 1970. It has no time zone, so a night on which the clocks
// change keeps its true length.
pub type Minute = Int where 0 <= it <= 4_000_000_000

pub type Minutes = Int where 1 <= it <= 1440, "Enter from 1 to 1440 minutes."
pub type Crew = Int where 1 <= it <= 20, "Enter from 1 to 20 engineers."
pub type Words = Text where not it.is_blank(), "This can't be left blank."

pub type WayBack = undo(Minutes) | irreversible

// What the manager writes on a card. `builds_on` holds the ids of other changes.
pub data Card {
  title: Words,
  system: Text = "",
  make: Minutes,
  check: Minutes,
  way_back: WayBack,
  undo_note: Text = "",
  builds_on: List<Int> = [],
}

// Undoing takes time, so a change is `undoing` before it's `backed_out`. Engineers count from 0.
// An undo is `paused` if its engineer went home and nobody was free to take it over. A
// `deferred` card is shown in Waiting, but has to be restored before it can start.
pub type Stage =
  | waiting
  | deferred
  | running(since: Minute)
  | verified(since: Minute, at: Minute)
  | undoing(since: Minute, engineer: Size)
  | paused(minutes_done: Size)
  | backed_out(at: Minute)

// `must_go` is the manager's mark on a change that has to go in tonight.
pub data Change { key id: Int, card: Card, stage: Stage = :waiting, must_go: Bool = false }

pub WayBack is Json
pub Card is Json
pub Stage is Json
pub Change is Json

// The minutes from a change's start until it's known to have worked.
pub fn Card.work(self) -> Int { @make + @check }

pub fn Change.started_at(self) -> Minute? {
  match @stage {
    :running(since) | :verified(since, _) => since
    else => none
  }
}

// Who is undoing it, if anyone is.
pub fn Change.engineer(self) -> Size? {
  claim if @stage is :undoing(_, engineer) { result == engineer } else { result is none }

  :undoing(_, engineer) = @stage else return none
  engineer
}

// Whether any of the change is in the bank's systems, and so would have to be undone.
pub fn Change.is_in_place(self) -> Bool {
  // Most other claims are in these terms, so they'd all share a slip here.
  claim result == (@stage is not :waiting | :deferred | :backed_out(_))

  @stage is :running(_) | :verified(_, _) | :undoing(_, _) | :paused(_)
}

pub fn Change.is_partly_undone(self) -> Bool { @stage is :undoing(_, _) | :paused(_) }

pub fn Change.is_irreversible(self) -> Bool { @card.way_back is :irreversible }

pub fn Change.is_built_on(self, base: Change) -> Bool { @card.builds_on.has(base.id) }

// How much longer it would take to undo. Only an undo that's under way gets shorter with time, and
// one that has overrun still holds its engineer for a minute, until someone says that it's done.
pub fn Change.minutes_to_undo(self, now: Minute) -> Minutes {
  require not @is_irreversible()
  claim if @stage is not :undoing(_, _) | :paused(_) { @card.way_back == :undo(result) }
  claim if @stage is :paused(done) and @card.way_back is :undo(whole) {
    if done < whole { done + result == whole } else { result == 1 }
  }

  claim if @stage is :undoing(since, _) and @card.way_back is :undo(whole) {
    if now <= since {
      result == whole
    } else if now < since + whole {
      now + result == since + whole
    } else {
      result == 1
    }
  }

  :undo(whole) = @card.way_back else panic("an irreversible change has no time to undo")
  match @stage {
    :undoing(since, _) => (since + whole - now).clamp(1, whole)
    :paused(done) => max(1, whole - done)
    else => whole
  }
}

// The minute from which an undo that begins now is timed. One that was paused is timed as if it had
// gone on without a break.
pub fn Change.undo_timed_from(self, now: Minute) -> Minute {
  claim if @stage is :paused(done) { result == max(0, now - done) } else { result == now }

  :paused(done) = @stage else return now
  max(0, now - done)
}

// When the work that's under way on it should end.
pub fn Change.due_at(self) -> Int? {
  match (@stage, @card.way_back) {
    (:running(since), _) => since + @card.work()
    (:undoing(since, _), :undo(minutes)) => since + minutes
    else => none
  }
}

pub spec fn with_stage(changes: [Change], id: Int, stage: Stage) -> [Change] {
  changes.map(change => if change.id == id { Change { ..change, stage } } else { change })
}

// No id is used twice, and each change comes after all that it builds on, so there's no circle.
pub fn is_in_build_order(changes: [Change]) -> Bool {
  every later in 0..changes.size {
    not changes[later].is_built_on(changes[later]) and every earlier in 0..later {
      changes[earlier].id != changes[later].id and not changes[earlier].is_built_on(changes[later])
    }
  }
}

// No engineer has two undos under way.
pub fn has_one_undo_each(changes: [Change]) -> Bool {
  changes.all(
    change => change.engineer() is none
      or changes.all(other => other.id == change.id or other.engineer() != change.engineer())
  )
}

// Each undo that's under way has one of the crew on it.
pub fn is_staffed(changes: [Change], crew: Crew) -> Bool {
  changes.all(change => if change.stage is :undoing(_, engineer) { engineer < crew } else { true })
}

// Each undo that's under way is possible, has an engineer to itself, and has nothing on top of it.
pub spec fn are_undos_unhindered(changes: [Change], crew: Crew) -> Bool {
  has_one_undo_each(changes) and is_staffed(changes, crew) and every change in changes {
    if change.stage is :undoing(_, _) {
      not change.is_irreversible()
        and every above in changes { not (above.is_in_place() and above.is_built_on(change)) }
    }
  }
}
