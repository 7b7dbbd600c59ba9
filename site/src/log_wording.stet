// The log's entries in words, both in the log and on the retreat's sheet.
import locale

import ./change { WayBack }
import ./log { Edit, Entry, Event, Marking, Start }
import ./times { clock_text, date_text, span_text }
import ./wording { card_name, tags }

// Why a start needed its override.
pub fn risk_text(start: Start) -> Text {
  late = "its retreat would end {span_text(start.minutes_late)} after opening"
  match (start.is_irreversible, start.minutes_late > 0) {
    (true, true) => "it's irreversible, and {late}"
    (true, false) => "it's irreversible"
    (false, _) => late
  }
}

// What a marking cost.
pub fn loss_text(marking: Marking) -> Text {
  if marking.leaving.is_empty() { return "another irreversible change already held it" }
  "{tags(marking.leaving)} left the retreat"
}

pub fn event_text(event: Event) -> Text {
  match event {
    :started(start) => if start.override is none { "Started" } else { "Started with an override" }
    :started_together(_) => "Started with one press"
    :verified => "Verified"
    :began_undo => "Began undoing"
    :backed_out => "Backed out"
    :requeued => "Put back in Waiting"
    :deferred => "Deferred"
    :deferred_together(_) => "Deferred as proposed"
    :restored => "Restored"
    :must_go_set(must_go) => if must_go {
      "Marked must go tonight"
    } else {
      "No longer must go tonight"
    }
    :added => "Added"
    :edited(made) if made.marking is not none => "Edited with an override"
    :edited(_) | :rewritten(_, _) => "Edited"
    :removed => "Removed"
    :crew_set(crew) => "Engineers set to {crew}"
    :opening_moved(_, to) => "Opening moved to {clock_text(to)}"
    :took_back(_) => "Taken back"
  }
}

pub fn detail_text(event: Event, log: [Entry]) -> Text {
  match event {
    :started(start) if start.override is some(override) =>
      "{override.by} approved it, though {risk_text(start)}: “{override.reason}”"
    :started_together(cards) | :deferred_together(cards) =>
      locale.list(cards.map(card => card_name(card.id, card.title)))
    :edited(made) => edit_text(made)
    :rewritten(from, to) if from != to => way_back_change(from, to)
    :opening_moved(from, _) => "It was {clock_text(from)} on {date_text(from)}"
    :took_back(at) if log.get(at) is some(slip) =>
      "“{event_text(slip.event)}” at {clock_text(slip.at)}"
    else => ""
  }
}

fn edit_text(made: Edit) -> Text {
  (from, to) = (made.from, made.to)
  var parts = List<Text>()
  if from.make != to.make {
    parts.push("From {from.make} min to make to {to.make} min to make")
  }

  if from.check != to.check {
    parts.push("From {from.check} min to check to {to.check} min to check")
  }

  if from.way_back != to.way_back { parts.push(way_back_change(from.way_back, to.way_back)) }
  if made.marking is some(marking) {
    parts.push(
      "{marking.override.by} approved it, and {loss_text(marking)}: “{marking.override.reason}”"
    )
  }

  parts.join(". ")
}

fn way_back_change(from: WayBack, to: WayBack) -> Text {
  "From {way_back_text(from)} to {way_back_text(to)}"
}

fn way_back_text(way_back: WayBack) -> Text {
  match way_back {
    :undo(minutes) => "{span_text(minutes)} to undo"
    :irreversible => "irreversible"
  }
}
