// All that the page can ask of a night.
//
// A handler only names one of these. It never holds the night that's saved, and doesn't say what
// time it is, so it can't go round a rule by swapping the one or misstating the other.
import ./change { Card, Crew, Minute, Words }
import ./log { Override }
import ./night { Night, drops_nothing, starts_nothing, with_stage }

pub type Command =
  | start(id: Int, override: Override?)
  | verify(id: Int)
  | begin_undo(id: Int)
  | finish_undo(id: Int)
  | requeue(id: Int)
  | add_card(Card)
  | rewrite_card(id: Int, card: Card)
  | remove_card(id: Int)
  | add_engineers(count: Int)
  | set_name_and_opening(name: Words, opening: Minute)

pub fn carry_out(edit night: Night, command: Command, now: Minute) {
  claim if fails {
    identical(night, old night)
  } else {
    keeps_the_rules(old night, night, command, now)
  }

  claim if command is :add_engineers(_) | :set_name_and_opening(_, _) { succeeds }

  match command {
    :start(id, override) => night.start(id, now, override: override)
    :verify(id) => night.verify(id, now)
    :begin_undo(id) => night.begin_undo(id, now)
    :finish_undo(id) => night.finish_undo(id, now)
    :requeue(id) => night.requeue(id, now)
    :add_card(card) => _ = night.add_card(card, now)
    :rewrite_card(id, card) => night.rewrite_card(id, card, now)
    :remove_card(id) => night.remove_card(id, now)
    :add_engineers(count) => if Crew.of(night.crew + count) is some(crew) {
      night.set_crew(crew, now)
    }
    :set_name_and_opening(name, opening) => {
      night.rename(name)
      night.set_opening(opening, now)
    }
  }
}

// What holds of every command, including any that's added later.
pub spec fn keeps_the_rules(before: Night, after: Night, command: Command, now: Minute) -> Bool {
  starts_fairly = if command is :start(id, override) {
    is_overridden = override is not none and after.log.last()?.override() == override
    after.changes == with_stage(before.changes, id, :running(now))
      and (after.is_safe_with(id, now) or is_overridden)
  } else {
    starts_nothing(before.changes, after.changes)
  }

  drops_fairly = if command is :finish_undo(id) {
    after.changes == with_stage(before.changes, id, :backed_out(now))
  } else {
    drops_nothing(before.changes, after.changes)
  }

  starts_fairly and drops_fairly and after.log.starts_with(before.log)
}
