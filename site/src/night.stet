// A night of changes, and the moves that a card can make in it.
import json { Json }

import ./build_order { has_every_base, sort_for_building }
import ./change {
  Card, Change, Crew, Minute, Stage, Words, are_undos_unhindered, has_one_undo_each,
  is_in_build_order, is_staffed, with_stage,
}
import ./command { Receipt }
import ./handover { handed_over, is_handover }
import ./log { Edit, Entry, Event, Marking, Mention, Override, Start, estimates_of }
import ./outlook { Outlook, all_checked_at, outlook_after, outlook_for, with_started }
import ./plan { Duty, fits }
import ./proposal { advice_for }
import ./retreat {
  Retreat, accounts_for, better_of, follows, is_fair_revision, plan_retreat, revised,
}
import ./scope { leaving_with, scope_of }
import ./timetable { carries_on }
import ./tonight { with_list_in_place }

part night_list
part night_plan
part night_ready

// Why a move wasn't made. The texts are the titles of the changes that are in the way.
pub type Refusal =
  | gone
  | wrong_stage
  | deferred
  | base_not_verified(Text)
  | needs_override
  | irreversible
  | still_built_on(Text)
  | engineers_busy
  | already_started
  | still_needed_by(Text)
  | circle
  | changed_meanwhile
  | proposal_changed
  | ready_changed
  | night_replaced

pub type Night {
  pub readonly name: Words,
  pub readonly opening: Minute,
  pub readonly crew: Crew,
  pub readonly changes: List<Change>,
  pub readonly log: List<Entry> = [],
  // The plan that's on the sheet. A night that was saved by an older build has none.
  pub readonly plan: List<Duty> = [],
  // The plan for undoing everything with the whole list in place. It's held as the sheet's is.
  pub readonly list_plan: List<Duty> = [],
}
  claim is_in_build_order(@changes) and is_well_founded(@changes) and has_every_base(@changes)
  // An undo that's under way counts down with the clock, so one of the crew has to be on it.
  claim has_one_undo_each(@changes) and is_staffed(@changes, @crew)
  // However a night was made, the log has the start of each change that's in place, and every start
  // that it gives as late or irreversible has an override.
  // allow(slow-guard): a night has tens of cards, and a few entries for each.
  claim @changes.all(
    change => not change.is_in_place() or @log.any(entry => entry.is_start_of(change))
  )
  claim @log.all(entry => not entry.lacks_override())
  // Apart from mending a slip, only a start puts a change in place. The log is only ever added to.
  claim every method except [start, start_together, take_back] {
    starts_nothing(old @changes, @changes)
  }
  // And only confirming its undo takes one out of place, or changes what it was built on.
  claim every method except [finish_undo, take_back] { drops_nothing(old @changes, @changes) }
  // Nothing irreversible comes to be in place, unless an override goes in the log for it.
  claim every method except [take_back] {
    marks_nothing(old @changes, @changes) or adds_override(old @log, @log)
  }
  // Once a night has a plan that fits, it always has.
  claim every method except [take_back] {
    if (old self).is_planned() { @is_planned() }
  }
  claim every method except [take_back] {
    if (old self).is_list_planned() { @is_list_planned() }
  }
  // A deferred card stays so until it's restored, whatever override is offered.
  claim every method except [restore, take_back] { restores_nothing(old @changes, @changes) }
  claim every method {
    @log.size >= old @log.size and @log[..old @log.size] == old @log
  }

pub Night is Json

// Whatever is in place stands on verified changes, and nothing irreversible is being undone.
pub fn is_well_founded(changes: [Change]) -> Bool {
  changes.all(
    above => not (above.is_irreversible() and above.is_partly_undone())
      and (not above.is_in_place() or unverified_base(changes, above) is none)
  )
}

// A change that has to be verified before this one can start.
pub fn unverified_base(changes: [Change], change: Change) -> read Change? {
  claim (result is none) == every base in changes {
    if change.card.builds_on.has(base.id) { base.stage is :verified(_, _) }
  }

  changes.first_where(base => change.is_built_on(base) and base.stage is not :verified(_, _))
}

// A change that has to be backed out before this one can be.
pub fn placed_above(changes: [Change], change: Change) -> read Change? {
  changes.first_where(above => above.is_in_place() and above.is_built_on(change))
}

pub spec fn starts_nothing(before: [Change], after: [Change]) -> Bool {
  every change in after {
    if change.is_in_place() { before.any(was => was.id == change.id and was.is_in_place()) }
  }
}

pub spec fn restores_nothing(before: [Change], after: [Change]) -> Bool {
  every was in before {
    every change in after {
      if was.id == change.id and was.stage is :deferred { change.stage is :deferred }
    }
  }
}

pub spec fn marks_nothing(before: [Change], after: [Change]) -> Bool {
  every change in after {
    if change.is_in_place() and change.is_irreversible() {
      before.any(was => was.id == change.id and was.is_in_place() and was.is_irreversible())
    }
  }
}

pub spec fn adds_override(before: [Entry], after: [Entry]) -> Bool {
  after.size > before.size and after.last()?.override() is not none
}

pub spec fn drops_nothing(before: [Change], after: [Change]) -> Bool {
  every was in before {
    if was.is_in_place() {
      after.any(
        change => change.id == was.id
          and change.is_in_place()
          and change.card.builds_on == was.card.builds_on
      )
    }
  }
}

// A night in which nothing has happened yet. Returns none if the changes don't fit together, or if
// any of them isn't waiting.
pub fn Night.of(name: Words, opening: Minute, crew: Crew, changes: [Change]) -> Night? {
  claim if result is some(night) { night.is_unbegun() and night.changes == changes }

  if changes.any(change => change.stage is not :waiting) { return none }
  if not (is_in_build_order(changes) and has_every_base(changes)) { return none }
  Night { name, opening, crew, changes }
}

pub spec fn Night.is_unbegun(self) -> Bool {
  @log.is_empty() and every change in @changes { change.stage is :waiting }
}

pub fn Night.find(self, id: Int) -> read Change? { @changes.first_where(change => change.id == id) }

pub fn Night.retreat(self, now: Minute) -> Retreat {
  claim accounts_for(result, @changes)
  claim every step in result.steps { step.engineer < @crew }
  claim carries_on(result.steps)
  claim if @is_planned() { follows(result.steps, @plan) }

  plan_retreat(@changes, @crew, now, held: @plan)
}

pub fn Night.is_planned(self) -> Bool { fits(@plan, scope_of(@changes).going, @crew) }

// The retreat that there'd be with the whole list in place.
pub fn Night.list_retreat(self, now: Minute) -> Retreat {
  plan_retreat(with_list_in_place(@changes), @crew, now, held: @list_plan)
}

pub fn Night.is_list_planned(self) -> Bool {
  fits(@list_plan, scope_of(with_list_in_place(@changes)).going, @crew)
}

// Each move and edit revises both plans. The clock never does, so between moves they hold.
pub fn Night.revise_plan(edit self, now: Minute) {
  claim identical(self, Night {
    ..old self,
    plan: revised(old @plan, @list_plan, @changes, @crew, now),
    list_plan: @list_plan,
  })

  claim holds_the_plan(old self, self, now) and @is_planned()
  claim holds_the_list_plan(old self, self, now) and @is_list_planned()

  @revise_list_plan(now)
  @plan = revised(@plan, @list_plan, @changes, @crew, now)
}

pub fn Night.revise_list_plan(edit self, now: Minute) {
  claim identical(self, Night { ..old self, list_plan: @list_plan })
  claim holds_the_list_plan(old self, self, now) and @is_list_planned()

  @list_plan = revised(@list_plan, @plan, with_list_in_place(@changes), @crew, now)
}

// The plan has stayed, unless it no longer fits the board or the new one is strictly shorter.
pub spec fn holds_the_plan(before: Night, after: Night, now: Minute) -> Bool {
  is_fair_revision(before.plan, after.plan, after.changes, after.crew, now)
}

pub spec fn holds_the_list_plan(before: Night, after: Night, now: Minute) -> Bool {
  is_fair_revision(
    before.list_plan,
    after.list_plan,
    with_list_in_place(after.changes),
    after.crew,
    now,
  )
}

// Starts a waiting change. An irreversible one has no retreat that could end in time, so it always
// needs an override. An override that turns out not to be needed isn't recorded.
pub fn Night.start(edit self, id: Int, now: Minute, override: Override? = none) {
  claim if fails { identical(self, old self) }
  claim if succeeds {
    @opening == old @opening
      and @crew == old @crew
      and @changes == with_stage(old @changes, id, :running(now))
      and @plan == revised(old @plan, old @list_plan, @changes, @crew, now)
  }

  // Either everything running could fail its check and still be undone by opening, or the log has
  // an override for this start.
  claim if succeeds {
    @log.size == old @log.size + 1
      and @log.last() is some(entry)
      and entry.at == now
      and entry.change_id == id
      and (@is_safe_with(id, now) or (override is not none and entry.override() == override))
  }

  // The entry gives the very minutes by which that retreat would be late, and has the override
  // just when one was needed.
  claim every was in old @changes {
    if succeeds and was.id == id {
      minutes_late = max(0, all_checked_at(@changes, now) + @retreat(now).length - @opening)
      is_irreversible = was.card.way_back is :irreversible
      @log.last()?.event is some(:started(start))
        and (start.minutes_late, start.is_irreversible) == (minutes_late, is_irreversible)
        and start.override == (if minutes_late > 0 or is_irreversible { override } else { none })
        and is_move(old self, self, was, :running(now), :started(start), now)
    }
  }

  claim if succeeds {
    any was in old @changes {
      was.id == id and was.stage is :waiting and unverified_base(old @changes, was) is none
    }
  }

  // A change that's ready is refused for no other reason.
  claim every at, change in old @changes {
    if change.id == id
        and change.stage is :waiting
        and unverified_base(old @changes, change) is none {
      is_in_time = outlook_for(old @changes, old @plan, old @list_plan, at, @crew, now)
          .retreat_ends()
        <= @opening
      succeeds == (override is not none or (is_in_time and not change.is_irreversible()))
    }
  }

  at = @position(id)
  change = @changes[at]
  if change.stage is :deferred { fail Refusal.deferred }
  if change.stage is not :waiting { fail Refusal.wrong_stage }
  if unverified_base(@changes, change) is some(base) {
    fail Refusal.base_not_verified(base.card.title)
  }

  minutes_late =
    max(0, outlook_for(@changes, @plan, @list_plan, at, @crew, now).retreat_ends() - @opening)
  is_irreversible = change.is_irreversible()
  is_risky = minutes_late > 0 or is_irreversible
  if is_risky and override is none { fail Refusal.needs_override }

  start = Start { minutes_late, is_irreversible, override: if is_risky { override } else { none } }
  @log.push(entry_about(change, :started(start), now))
  @changes[at].stage = :running(now)

  // The sheet's plan comes first here, since it has to be the one that the start was judged by.
  @plan = revised(@plan, @list_plan, @changes, @crew, now)
  @revise_list_plan(now)

  // The board is now the one that the outlook was for.
  prove @changes == with_started(old @changes, at, now)
  prove minutes_late == max(0, all_checked_at(@changes, now) + @retreat(now).length - @opening)
}

pub spec fn Night.is_safe_with(self, id: Int, now: Minute) -> Bool {
  all_checked_at(@changes, now) + @retreat(now).length <= @opening
    and every change in @changes { change.id != id or not change.is_irreversible() }
}

pub fn Night.verify(edit self, id: Int, now: Minute) {
  claim if fails { identical(self, old self) }
  claim succeeds == any was in old @changes { was.id == id and was.stage is :running(_) }
  claim every was in old @changes {
    if was.id == id and was.stage is :running(since) {
      is_move(old self, self, was, :verified(since, now), :verified, now)
    }
  }

  at = @position(id)
  :running(since) = @changes[at].stage else fail Refusal.wrong_stage
  @log.push(entry_about(@changes[at], :verified, now))
  @changes[at].stage = :verified(since, now)
  @revise_plan(now)
}

// Begins an undo, or resumes one that was paused.
pub fn Night.begin_undo(edit self, id: Int, now: Minute) {
  claim if fails { identical(self, old self) }
  claim every was in old @changes {
    if succeeds and was.id == id {
      @find(id)?.engineer() is some(engineer)
        and is_free(old self, engineer)
        and is_move(
          old self,
          self,
          was,
          :undoing(was.undo_timed_from(now), engineer),
          :began_undo,
          now,
        )
    }
  }

  // It goes to the engineer whom the sheet named, if that one is free.
  claim every step in (old self).retreat(now).steps {
    if succeeds and step.change.id == id and is_free(old self, step.engineer) {
      @find(id)?.engineer() == step.engineer
    }
  }

  // It's refused just when the change can't go, or there are as many undos as engineers.
  claim succeeds
    == (undos_under_way(old @changes) < @crew
      and any was in old @changes { was.id == id and can_go(old @changes, was) })

  at = @position(id)
  change = @changes[at]
  if change.stage is not :running(_) | :verified(_, _) | :paused(_) { fail Refusal.wrong_stage }
  if change.is_irreversible() { fail Refusal.irreversible }
  if placed_above(@changes, change) is some(above) { fail Refusal.still_built_on(above.card.title) }

  engineer = @free_engineer(id, now) else fail Refusal.engineers_busy
  @log.push(entry_about(change, :began_undo, now))
  @changes[at].stage = :undoing(change.undo_timed_from(now), engineer)
  @revise_plan(now)
}

pub spec fn is_free(night: Night, engineer: Size) -> Bool {
  engineer < night.crew and every change in night.changes { change.engineer() != engineer }
}

pub spec fn undos_under_way(changes: [Change]) -> Int {
  changes.count(change => change.stage is :undoing(_, _))
}

// It has been started and can be undone, and nothing is in place on top of it.
pub spec fn can_go(changes: [Change], change: Change) -> Bool {
  change.stage is :running(_) | :verified(_, _) | :paused(_)
    and change.card.way_back is :undo(_)
    and every above in changes { not (above.is_in_place() and above.is_built_on(change)) }
}

pub fn Night.finish_undo(edit self, id: Int, now: Minute) {
  claim if fails { identical(self, old self) }
  claim succeeds
    == any was in old @changes { was.id == id and was.stage is :undoing(_, _) | :paused(_) }
  claim every was in old @changes {
    if succeeds and was.id == id {
      is_move(old self, self, was, :backed_out(now), :backed_out, now)
    }
  }

  at = @position(id)
  if not @changes[at].is_partly_undone() { fail Refusal.wrong_stage }
  @log.push(entry_about(@changes[at], :backed_out, now))
  @changes[at].stage = :backed_out(now)
  @revise_plan(now)
}

// Puts a change that was backed out in line for another try.
pub fn Night.requeue(edit self, id: Int, now: Minute) {
  claim if fails { identical(self, old self) }
  claim succeeds == any was in old @changes { was.id == id and was.stage is :backed_out(_) }
  claim every was in old @changes {
    if succeeds and was.id == id { is_move(old self, self, was, :waiting, :requeued, now) }
  }

  at = @position(id)
  if @changes[at].stage is not :backed_out(_) { fail Refusal.wrong_stage }
  @log.push(entry_about(@changes[at], :requeued, now))
  @changes[at].stage = :waiting
  @revise_plan(now)
}

// One card has gone to a new stage, the log has one more entry to say so, and that's all.
spec fn is_move(
  before: Night,
  after: Night,
  moved: Change,
  stage: Stage,
  event: Event,
  now: Minute,
) -> Bool {
  after.changes == with_stage(before.changes, moved.id, stage)
    and logs_only(before, after, moved, event, now)
}

// The log has one more entry, which is about this card. The night's settings are as they were, and
// so is its plan, unless that had to give way.
spec fn logs_only(before: Night, after: Night, about: Change, event: Event, now: Minute) -> Bool {
  after.log == before.log + [Entry { at: now, event, change_id: about.id, title: about.card.title }]
    and (after.name, after.opening, after.crew) == (before.name, before.opening, before.crew)
    and after.is_planned()
    and holds_the_plan(before, after, now)
}

// The engineer whom the retreat names for this undo, or another if that one is busy.
fn Night.free_engineer(self, id: Int, now: Minute) -> Size? {
  claim (result is none) == (undos_under_way(@changes) >= @crew)
  claim if result is some(engineer) { is_free(self, engineer) }
  claim every step in @retreat(now).steps {
    if result is not none and step.change.id == id and is_free(self, step.engineer) {
      result == step.engineer
    }
  }

  busy = @changes.filter_map(change => change.engineer())

  // There's one busy engineer for each undo.
  prove busy.size == undos_under_way(@changes)
  if busy.size >= @crew { return none }
  planned = @retreat(now).steps.first_where(step => step.change.id == id)?.engineer
  if planned is some(engineer) and not busy.has(engineer) { return engineer }
  for engineer in 0..@crew {
    if not busy.has(engineer) { return engineer }
  }

  // This isn't reached, since fewer undos than engineers can't keep them all busy.
  proof pigeonhole(range_list(0, @crew), engineer => engineer, busy.map(it => Int(it)))
  none
}

fn Night.position(self, id: Int) -> Size {
  @changes.find_where(change => change.id == id) else fail Refusal.gone
}

fn entry_about(change: Change, event: Event, now: Minute) -> Entry {
  Entry { at: now, event, change_id: change.id, title: change.card.title }
}
