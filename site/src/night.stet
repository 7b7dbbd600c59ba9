// A night of changes, and the rules that every night keeps. Its parts have all that can change one.
import json { Json }

import ./build_order { has_every_base, sort_for_building }
import ./change {
  Card, Change, Crew, Minute, Stage, Words, are_undos_unhindered, has_one_undo_each,
  is_in_build_order, is_staffed, with_stage,
}
import ./command { Receipt }
import ./handover { handed_over, is_handover }
import ./log { Edit, Entry, Event, Marking, Mention, Override, Start, estimates_of }
import ./outlook { Outlook, outlook_after, outlook_for, with_started }
import ./plan { Duty, fits }
import ./proposal { advice_for }
import ./retreat {
  Retreat, accounts_for, better_of, follows, is_fair_revision, plan_retreat, revised,
}
import ./scope { leaving_with, scope_of }
import ./timetable { carries_on }
import ./tonight { with_list_in_place }
import ./work_times { all_checked_at }

part night_edits
part night_list
part night_moves
part night_plan
part night_ready
part night_specs
part night_take_back

// Why a move wasn't made. The texts are the titles of the changes that are in the way.
pub type Refusal =
  | gone
  | wrong_stage
  | deferred
  | base_not_verified(Text)
  | needs_override
  | irreversible
  | still_built_on(Text)
  | engineers_busy
  | already_started
  | still_needed_by(Text)
  | circle
  | changed_meanwhile
  | proposal_changed
  | ready_changed
  | night_replaced

pub type Night {
  pub readonly name: Words,
  pub readonly opening: Minute,
  pub readonly crew: Crew,
  pub readonly changes: List<Change>,
  pub readonly log: List<Entry> = [],
  // The plan that's on the sheet. A night that was saved by an older build has none.
  pub readonly plan: List<Duty> = [],
  // The plan for undoing everything with the whole list in place. It's held as the sheet's is.
  pub readonly list_plan: List<Duty> = [],
}
  claim is_in_build_order(@changes) and is_well_founded(@changes) and has_every_base(@changes)
  // An undo that's under way counts down with the clock, so one of the crew has to be on it.
  claim has_one_undo_each(@changes) and is_staffed(@changes, @crew)
  // However a night was made, the log has the start of each change that's in place, and every start
  // that it gives as late or irreversible has an override.
  // allow(slow-guard): a night has tens of cards, and a few entries for each.
  claim @changes.all(
    change => not change.is_in_place() or @log.any(entry => entry.is_start_of(change))
  )
  claim @log.all(entry => not entry.lacks_override())
  // Apart from mending a slip, only a start puts a change in place. The log is only ever added to.
  claim every method except [start, start_together, take_back] {
    starts_nothing(old @changes, @changes)
  }
  // And only confirming its undo takes one out of place, or changes what it was built on.
  claim every method except [finish_undo, take_back] { drops_nothing(old @changes, @changes) }
  // Nothing irreversible comes to be in place, unless an override goes in the log for it.
  claim every method except [take_back] {
    marks_nothing(old @changes, @changes) or adds_override(old @log, @log)
  }
  // Once a night has a plan that fits, it always has.
  claim every method except [take_back] {
    if (old self).is_planned() { @is_planned() }
  }
  claim every method except [take_back] {
    if (old self).is_list_planned() { @is_list_planned() }
  }
  // A deferred card stays so until it's restored, whatever override is offered.
  claim every method except [restore, take_back] { restores_nothing(old @changes, @changes) }
  claim every method {
    @log.size >= old @log.size and @log[..old @log.size] == old @log
  }

pub Night is Json

// Whatever is in place stands on verified changes, and nothing irreversible is being undone.
pub fn is_well_founded(changes: [Change]) -> Bool {
  changes.all(
    above => not (above.is_irreversible() and above.is_partly_undone())
      and (not above.is_in_place() or unverified_base(changes, above) is none)
  )
}

// A change that has to be verified before this one can start.
pub fn unverified_base(changes: [Change], change: Change) -> read Change? {
  claim (result is none) == every base in changes {
    if change.card.builds_on.has(base.id) { base.stage is :verified(_, _) }
  }

  changes.first_where(base => change.is_built_on(base) and base.stage is not :verified(_, _))
}

// A change that has to be backed out before this one can be.
pub fn placed_above(changes: [Change], change: Change) -> read Change? {
  changes.first_where(above => above.is_in_place() and above.is_built_on(change))
}

// A night in which nothing has happened yet. Returns none if the changes don't fit together, or if
// any of them isn't waiting.
pub fn Night.of(name: Words, opening: Minute, crew: Crew, changes: [Change]) -> Night? {
  claim if result is some(night) { night.is_unbegun() and night.changes == changes }

  if changes.any(change => change.stage is not :waiting) { return none }
  if not (is_in_build_order(changes) and has_every_base(changes)) { return none }
  Night { name, opening, crew, changes }
}

// Another night for the same crew, with an empty log. Any cards that it keeps are waiting, and
// none is marked must-go.
pub fn afresh(night: Night, name: Words, opening: Minute, keeps_cards: Bool) -> Night {
  claim result.is_unbegun()
  claim result.changes.map(change => change.card)
    == if keeps_cards { night.changes.map(change => change.card) } else { [] }

  waiting = night.changes.map(change => Change { ..change, stage: :waiting, must_go: false })
  Night {
    name,
    opening,
    crew: night.crew,
    changes: if keeps_cards { waiting } else { [] },
    plan: [],
    list_plan: [],
  }
}

pub spec fn Night.is_unbegun(self) -> Bool {
  @log.is_empty() and every change in @changes { change.stage is :waiting }
}

pub fn Night.find(self, id: Int) -> read Change? { @changes.first_where(change => change.id == id) }

// Whether the cards, the crew and the opening are the same in both.
pub fn Night.has_board_of(self, other: Night) -> Bool {
  claim result == ((@changes, @crew, @opening) == (other.changes, other.crew, other.opening))

  @changes == other.changes and @crew == other.crew and @opening == other.opening
}

fn Night.position(self, id: Int) -> Size {
  @changes.find_where(change => change.id == id) else fail Refusal.gone
}

fn entry_about(change: Change, event: Event, now: Minute) -> Entry {
  Entry { at: now, event, change_id: change.id, title: change.card.title }
}
