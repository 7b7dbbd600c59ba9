// The record of the night.
import json { Json }

import ./change { Card, Change, Crew, Minute, Minutes, WayBack, Words }

pub data Override { by: Words, reason: Words }

// `minutes_late` is how far past opening the retreat would have run, and is 0 if it was in time.
pub data Start { minutes_late: Int, is_irreversible: Bool, override: Override? }

pub data Estimates { make: Minutes, check: Minutes, way_back: WayBack }

// A change that was in place was marked irreversible, and the changes in `leaving` left the
// retreat.
pub data Marking { leaving: List<Int>, override: Override }

pub data Edit { from: Estimates, to: Estimates, marking: Marking? = none }

// One of several cards that an entry is about.
pub data Mention { id: Int, title: Text }

pub type Event =
  | started(Start)
  // None of these was late or irreversible.
  | started_together(List<Mention>)
  | verified
  | began_undo
  | backed_out
  | requeued
  | deferred
  | deferred_together(List<Mention>)
  | restored
  | must_go_set(Bool)
  | added
  | edited(Edit)
  // An edit, as older builds logged it.
  | rewritten(from: WayBack, to: WayBack)
  | removed
  | crew_set(Crew)
  | opening_moved(from: Minute, to: Minute)
  // The entry at this place in the log was a slip, and the board was put back as it was before.
  | took_back(Size)

// An entry keeps the card's title, since the card may be renamed or removed later.
pub data Entry { at: Minute, event: Event, change_id: Int? = none, title: Text = "" }

pub Override is Json
pub Start is Json
pub Estimates is Json
pub Marking is Json
pub Edit is Json
pub Mention is Json
pub Event is Json
pub Entry is Json

pub fn estimates_of(card: Card) -> Estimates {
  Estimates { make: card.make, check: card.check, way_back: card.way_back }
}

pub fn Entry.override(self) -> Override? {
  match @event {
    :started(start) => start.override
    :edited(made) => made.marking?.override
    else => none
  }
}

pub fn Event.is_start(self) -> Bool { self is :started(_) | :started_together(_) }

pub fn Entry.starts(self, id: Int) -> Bool {
  match @event {
    :started(_) => @change_id == id
    :started_together(cards) => cards.any(card => card.id == id)
    else => false
  }
}

// A change that's being undone no longer says when it started, so any start of it will do.
pub fn Entry.is_start_of(self, change: Change) -> Bool {
  @starts(change.id) and (change.started_at() else @at) == @at
}

pub fn Entry.lacks_override(self) -> Bool {
  :started(start) = @event else return false
  (start.minutes_late > 0 or start.is_irreversible) and start.override is none
}

// Whether it changed a card's minutes, the crew or the opening, or unmarked a card. These move the
// deadlines, and need no override.
pub fn Event.is_correction(self) -> Bool {
  match self {
    :edited(made) => (made.from.make, made.from.check) != (made.to.make, made.to.check)
      or is_new_undo(made.from.way_back, made.to.way_back)
    :rewritten(from, to) => is_new_undo(from, to)
    :crew_set(_) | :opening_moved(_, _) => true
    else => false
  }
}

fn is_new_undo(from: WayBack, to: WayBack) -> Bool { to is :undo(_) and to != from }

// The places in the log of the corrections that were made since the night's first start.
pub fn corrections(log: [Entry]) -> List<Size> {
  first_start = log.find_where(entry => entry.event.is_start()) else return []
  var places = List<Size>()
  for at in first_start..log.size {
    if log[at].event.is_correction() { places.push(at) }
  }

  places
}

pub fn was_taken_back(log: [Entry], at: Size) -> Bool {
  log.any(entry => entry.event == :took_back(at))
}
