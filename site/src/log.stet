// The record of the night.
import json { Json }

import ./change { Change, Crew, Minute, WayBack, Words }

pub data Override { by: Words, reason: Words }

// `minutes_late` is how far past opening the retreat would have run, and is 0 if it was in time.
pub data Start { minutes_late: Int, is_irreversible: Bool, override: Override? }

pub type Event =
  | started(Start)
  | verified
  | began_undo
  | backed_out
  | requeued
  | added
  | rewritten(from: WayBack, to: WayBack)
  | removed
  | crew_set(Crew)
  | opening_moved(from: Minute, to: Minute)
  // The entry at this place in the log was a slip, and the board was put back as it was before.
  | took_back(Size)

// An entry keeps the card's title, since the card may be renamed or removed later.
pub data Entry { at: Minute, event: Event, change_id: Int? = none, title: Text = "" }

pub Override is Json
pub Start is Json
pub Event is Json
pub Entry is Json

pub fn Entry.override(self) -> Override? {
  :started(start) = @event else return none
  start.override
}

// A change that's being undone no longer says when it started, so any start of it will do.
pub fn Entry.is_start_of(self, change: Change) -> Bool {
  @event is :started(_) and @change_id == change.id and (change.started_at() else @at) == @at
}

pub fn Entry.lacks_override(self) -> Bool {
  :started(start) = @event else return false
  (start.minutes_late > 0 or start.is_irreversible) and start.override is none
}

pub fn was_taken_back(log: [Entry], at: Size) -> Bool {
  log.any(entry => entry.event == :took_back(at))
}
