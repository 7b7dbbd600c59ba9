// All that the page can ask of a night.
//
// A handler only names one of these. It never holds the night that's saved, and doesn't say what
// time it is, so it can't go round a rule by swapping the one or misstating the other.
import ./change { Card, Change, Crew, Minute, Words, with_stage }
import ./log { Entry, Override }
import ./night {
  Night, Refusal, adds_override, drops_nothing, marks_nothing, holds_the_plan, is_placed,
  is_started_from, keeps_bases, restores_nothing, starts_nothing,
}
import ./scope { scope_of }

part command_lemmas

pub data Settings { name: Words, opening: Minute }

pub fn settings_of(night: Night) -> Settings {
  Settings { name: night.name, opening: night.opening }
}

// `seen` is what a form showed when it opened, which another tab may since have changed.
pub type Command =
  | start(id: Int, override: Override?)
  | start_together(seen_ready: List<Int>, ids: List<Int>)
  | verify(id: Int)
  | begin_undo(id: Int)
  | finish_undo(id: Int)
  | requeue(id: Int)
  | defer(id: Int)
  | accept_proposal(ids: List<Int>)
  | restore(id: Int)
  | set_must_go(id: Int, must_go: Bool)
  | add_card(Card)
  | rewrite_card(id: Int, seen: Card, card: Card, override: Override?)
  | remove_card(id: Int, seen: Card)
  | add_engineers(count: Int)
  | set_name_and_opening(seen: Settings, wanted: Settings)

// The night on either side of one command that went in its log. Taking back needs one of these,
// and only `carry_out` can make one, so no night of a handler's own making will do.
pub type Receipt { pub readonly before: Night, pub readonly after: Night }
  claim @after.log.size == @before.log.size + 1 and @after.log.starts_with(@before.log)
  claim is_explained(@before.changes, @after.changes, @after.log[@before.log.size])
  claim keeps_bases(@before.changes, @after.changes)

// A change only comes into place by the start, or leaves it by the finished undo, that's logged.
spec fn is_explained(before: [Change], after: [Change], entry: Entry) -> Bool {
  is_logged_start = entry.event is :started(_)
    and entry.change_id is some(id)
    and after == with_stage(before, id, :running(entry.at))
  is_logged_together = entry.event is :started_together(cards)
    and is_started_from(before, after, cards.map(card => card.id), entry.at)
  is_each_kept = every was in before {
    if was.is_in_place() and not is_placed(after, was.id) {
      entry.event is :backed_out
        and entry.change_id == was.id
        and was.stage is :undoing(_, _) | :paused(_)
        and after.has(Change { ..was, stage: :backed_out(entry.at) })
    }
  }

  (starts_nothing(before, after) or is_logged_start or is_logged_together) and is_each_kept
}

// There's no receipt if nothing went in the log.
pub fn carry_out(edit night: Night, command: Command, now: Minute) -> Receipt? {
  claim if fails {
    identical(night, old night)
  } else {
    keeps_the_rules(old night, night, command, now)
  }

  claim if succeeds { loses_nothing_unseen(old night, night, command) }
  claim if command is :add_engineers(_) { succeeds }
  claim if command is :set_name_and_opening(seen, _) {
    succeeds == ((seen.name, seen.opening) == old (night.name, night.opening))
  }

  claim if succeeds {
    match result {
      some(receipt) => identical(receipt.before, old night) and identical(receipt.after, night)
      none => night.has_board_of(old night) and night.log == (old night).log
    }
  }

  if is_out_of_date(command, night) { fail Refusal.changed_meanwhile }
  before = copy night
  match command {
    :start(id, override) => night.start(id, now, override: override)
    :start_together(seen_ready, ids) => night.start_together(seen_ready, ids, now)
    :verify(id) => night.verify(id, now)
    :begin_undo(id) => night.begin_undo(id, now)
    :finish_undo(id) => night.finish_undo(id, now)
    :requeue(id) => night.requeue(id, now)
    :defer(id) => night.defer(id, now)
    :accept_proposal(ids) => night.accept_proposal(ids, now)
    :restore(id) => night.restore(id, now)
    :set_must_go(id, must_go) => night.set_must_go(id, must_go, now)
    :add_card(card) => _ = night.add_card(card, now)
    :rewrite_card(id, _, card, override) => night.rewrite_card(id, card, now, override: override)
    :remove_card(id, _) => night.remove_card(id, now)
    :add_engineers(count) => if Crew.of(night.crew + count) is some(crew) {
      night.set_crew(crew, now)
    }
    :set_name_and_opening(_, wanted) => {
      night.rename(wanted.name)
      night.set_opening(wanted.opening, now)
    }
  }

  proof kept_changes_keep_bases(before, night)
  prove keeps_bases(before.changes, night.changes)
  proof only_marking_gives_up(before, night)
  if night.log.size > before.log.size { Receipt { before, after: night } } else { none }
}

// What holds of every command, including any that's added later.
pub spec fn keeps_the_rules(before: Night, after: Night, command: Command, now: Minute) -> Bool {
  starts_fairly = if command is :start(id, override) {
    is_overridden = override is not none and after.log.last()?.override() == override
    after.changes == with_stage(before.changes, id, :running(now))
      and (after.is_safe_with(id, now) or is_overridden)
  } else if command is :start_together(_, ids) {
    is_started_from(before.changes, after.changes, ids, now)
      and every id in ids { after.is_safe_with(id, now) }
  } else {
    starts_nothing(before.changes, after.changes)
  }

  drops_fairly = if command is :finish_undo(id) {
    after.changes == with_stage(before.changes, id, :backed_out(now))
  } else {
    drops_nothing(before.changes, after.changes)
  }

  restores_fairly = if command is :restore(id) {
    after.changes == with_stage(before.changes, id, :waiting)
  } else {
    restores_nothing(before.changes, after.changes)
  }

  starts_fairly
    and drops_fairly
    and restores_fairly
    and gives_up_nothing_unsigned(before, after)
    and holds_the_plan(before, after, now)
    and after.log.starts_with(before.log)
}

// A change only loses its way back by a command that has put an override in the log.
spec fn gives_up_nothing_unsigned(before: Night, after: Night) -> Bool {
  adds_override(before.log, after.log) or every kept in scope_of(after.changes).staying {
    scope_of(before.changes).staying.any(was => was.id == kept.id)
  }
}

// What's written on a card, and the night's name and opening, only go by a command that saw them.
spec fn loses_nothing_unseen(before: Night, after: Night, command: Command) -> Bool {
  keeps_cards = every was in before.changes {
    after.changes.any(change => change.id == was.id and change.card == was.card)
      or (command is :rewrite_card(id, seen, _, _) | :remove_card(id, seen)
        and (id, seen) == (was.id, was.card))
  }

  keeps_settings = (after.name, after.opening) == (before.name, before.opening)
    or (command is :set_name_and_opening(seen, _)
      and (seen.name, seen.opening) == (before.name, before.opening))
  keeps_cards and keeps_settings
}

fn is_out_of_date(command: Command, night: Night) -> Bool {
  match command {
    :rewrite_card(id, seen, _, _) | :remove_card(id, seen) =>
      night.changes.any(change => change.id == id and change.card != seen)
    :set_name_and_opening(seen, _) => seen != settings_of(night)
    else => false
  }
}
