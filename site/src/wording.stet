// The sentences that the page makes out of the rules' answers.
import locale

import ./change { Change, Minute, WayBack }
import ./log { Edit, Entry, Event, Marking, Start }
import ./night { Refusal }
import ./proposal { Proposal }
import ./ready { Offer }
import ./standing { Prospect, Standing }
import ./times { Tone, clock_text, countdown_text, date_text, span_text, tone_of }
import ./tonight { LeftOff }

// A short name for a card, which can't be mistaken for a step's number.
pub fn tag(id: Int) -> Text { "C{id}" }

pub fn tags(ids: [Int]) -> Text { locale.list(ids.map(tag)) }

pub fn card_name(id: Int, title: Str) -> Text { "{tag(id)} {title}" }

pub const replacing_warning = "This replaces the night that's on the board, and its log."

// The deadline on a card, as in "Decide by", "04:10" and "in 2 h". `note` is a line below it.
pub data Notice { label: Text, time: Text, countdown: Text = "", tone: Tone, note: Text = "" }

pub fn notice_for(standing: Standing, now: Minute) -> Notice {
  change = standing.change
  match standing.deadline {
    :to_start(prospect) => start_notice(change, prospect, now)
    :to_decide(deadline) => decide_notice(change, deadline, now)
    :to_finish_undo(deadline) if change.stage is :paused(_) =>
      due("Resume by", deadline - change.minutes_to_undo(now), now)
    :to_finish_undo(deadline) => Notice {
      ..due("Finish by", deadline, now),
      tone: tone_of(deadline, now + change.minutes_to_undo(now)),
    }
    :past_return(holder) => Notice {
      label: "No way back since",
      time: clock_text(holder.started_at() else now),
      tone: :settled,
      note: if holder.id == change.id {
        ""
      } else {
        "Held by {tag(holder.id)}, which is irreversible."
      },
    }
  }
}

fn due(label: Str, deadline: Int, now: Minute) -> Notice {
  Notice {
    label,
    time: clock_text(deadline),
    countdown: countdown_text(deadline, now),
    tone: tone_of(deadline, now),
  }
}

fn start_notice(change: Change, prospect: Prospect, now: Minute) -> Notice {
  label = if change.stage is :waiting | :deferred { "Start by" } else { "Retry by" }
  notice = due(label, prospect.start_by, now)
  (tone, note) = if change.stage is :deferred {
    (Tone.settled, "It can't start until it's restored.")
  } else if change.is_irreversible() {
    (if notice.tone is :late { Tone.late } else { :close }, "No way back, so it needs an override.")
  } else if prospect.start_by < now {
    (:late, "Too late to start without an override.")
  } else if prospect.ready_at > prospect.start_by {
    (:late, "Its bases won't be verified until {clock_text(prospect.ready_at)}.")
  } else if prospect.needs_override {
    (:close, "Needs an override while a slower change is running.")
  } else {
    (notice.tone, "")
  }

  Notice { ..notice, tone, note }
}

// On a good night every verified card passes its deadline, so that isn't shown as an alarm.
fn decide_notice(change: Change, deadline: Int, now: Minute) -> Notice {
  notice = due("Decide by", deadline, now)
  match change.stage {
    :verified(_, _) if now > deadline => Notice { ..notice, tone: :settled }
    :running(since) if since + change.card.work() > deadline => Notice {
      ..notice,
      tone: :late,
      note: "Its check is due to end after that.",
    }
    else => notice
  }
}

pub fn spare_text(minutes_spare: Int) -> Text {
  if minutes_spare >= 0 { "{minutes_spare} min to spare" } else { "{-minutes_spare} min over" }
}

pub fn proposal_text(proposal: Proposal) -> Text {
  spare = spare_text(proposal.minutes_spare)
  outcome = match (proposal.empties_list, proposal.minutes_spare >= 0) {
    (false, _) => "leave {spare}"
    (true, true) => "empty the list, and leave {spare}"
    (true, false) => "empty the list, though what's in place would still be {spare}"
  }

  "Deferring {tags(proposal.ids)} would {outcome}."
}

pub fn held_back_text(offer: Offer) -> Text {
  "This won't start {tags(offer.held_back())}, which would need an override."
}

// What "Start all that's ready" did.
pub fn started_text(offer: Offer) -> Text {
  started = "Started {tags(offer.starting)}."
  if offer.starting == offer.ready { return started }
  "{started} Didn't start {tags(offer.held_back())}, which would need an override."
}

pub fn off_list_text(off: LeftOff) -> Text {
  if off.cause.id == off.change.id { return "Off the list, because it's deferred." }
  fate = match off.cause.stage {
    :deferred => "is deferred"
    :backed_out(_) => "was backed out"
    else => "is being backed out"
  }

  "Off the list, because {tag(off.cause.id)} {fate}."
}

// What's happening to a change, and how much of that is done, out of 100.
pub data Activity { text: Text, percent: Int? = none }

pub fn activity_of(change: Change, now: Minute) -> Activity? {
  card = change.card
  match change.stage {
    :waiting | :deferred => none
    :running(since) if now < since + card.make => Activity {
      text: "Making, checked by {clock_text(since + card.work())}",
      percent: max(0, now - since) * 100 / card.work(),
    }
    :running(since) => under_way("Checking", since, card.work(), now)
    :verified(_, at) => Activity { text: "Verified at {clock_text(at)}" }
    :undoing(since, _) => under_way("Undoing", since, change.minutes_to_undo(since), now)
    :paused(_) => Activity {
      text: "Its engineer has gone, with {span_text(change.minutes_to_undo(now))} left to undo",
    }
    :backed_out(at) => Activity { text: "Backed out at {clock_text(at)}" }
  }
}

fn under_way(doing: Str, since: Minute, minutes: Int, now: Minute) -> Activity {
  end = since + minutes
  text = if now > end {
    "{doing}, {span_text(now - end)} over"
  } else {
    "{doing} until {clock_text(end)}"
  }

  Activity { text, percent: ((now - since) * 100 / minutes).clamp(0, 100) }
}

pub fn refusal_text(refusal: Refusal) -> Text {
  match refusal {
    :gone => "That card has been removed."
    :wrong_stage => "That card has already moved."
    :deferred => "A deferred change has to be restored first."
    :base_not_verified(title) => "It builds on “{title}”, which has to be verified first."
    :needs_override => "That can't be done without an override."
    :irreversible => "It's irreversible, so it can't be backed out."
    :still_built_on(title) => "“{title}” is built on it, and has to be backed out first."
    :engineers_busy => "Every engineer is already undoing something."
    :already_started => "That can't be changed while the change is in place."
    :still_needed_by(title) => "“{title}” builds on it, so change that card first."
    :changed_meanwhile => "Another tab has changed this. Cancel, and open it again to see how."
    :proposal_changed => "The proposal has just changed."
    :ready_changed => "Another tab has just changed which cards are ready."
    :night_replaced => "Another tab has just replaced the night."
    :circle => "Those changes would build on each other in a circle."
  }
}

// Why a start needed its override.
pub fn risk_text(start: Start) -> Text {
  late = "its retreat would end {span_text(start.minutes_late)} after opening"
  match (start.is_irreversible, start.minutes_late > 0) {
    (true, true) => "it's irreversible, and {late}"
    (true, false) => "it's irreversible"
    (false, _) => late
  }
}

// What a marking cost.
pub fn loss_text(marking: Marking) -> Text {
  if marking.leaving.is_empty() { return "another irreversible change already held it" }
  "{tags(marking.leaving)} left the retreat"
}

pub fn event_text(event: Event) -> Text {
  match event {
    :started(start) => if start.override is none { "Started" } else { "Started with an override" }
    :started_together(_) => "Started with one press"
    :verified => "Verified"
    :began_undo => "Began undoing"
    :backed_out => "Backed out"
    :requeued => "Put back in Waiting"
    :deferred => "Deferred"
    :deferred_together(_) => "Deferred as proposed"
    :restored => "Restored"
    :must_go_set(must_go) => if must_go {
      "Marked must go tonight"
    } else {
      "No longer must go tonight"
    }
    :added => "Added"
    :edited(made) if made.marking is not none => "Edited with an override"
    :edited(_) | :rewritten(_, _) => "Edited"
    :removed => "Removed"
    :crew_set(crew) => "Engineers set to {crew}"
    :opening_moved(_, to) => "Opening moved to {clock_text(to)}"
    :took_back(_) => "Taken back"
  }
}

pub fn detail_text(event: Event, log: [Entry]) -> Text {
  match event {
    :started(start) if start.override is some(override) =>
      "{override.by} approved it, though {risk_text(start)}: “{override.reason}”"
    :started_together(cards) | :deferred_together(cards) =>
      locale.list(cards.map(card => card_name(card.id, card.title)))
    :edited(made) => edit_text(made)
    :rewritten(from, to) if from != to => way_back_change(from, to)
    :opening_moved(from, _) => "It was {clock_text(from)} on {date_text(from)}"
    :took_back(at) if log.get(at) is some(slip) =>
      "“{event_text(slip.event)}” at {clock_text(slip.at)}"
    else => ""
  }
}

fn edit_text(made: Edit) -> Text {
  (from, to) = (made.from, made.to)
  var parts = List<Text>()
  if from.make != to.make {
    parts.push("From {from.make} min to make to {to.make} min to make")
  }

  if from.check != to.check {
    parts.push("From {from.check} min to check to {to.check} min to check")
  }

  if from.way_back != to.way_back { parts.push(way_back_change(from.way_back, to.way_back)) }
  if made.marking is some(marking) {
    parts.push(
      "{marking.override.by} approved it, and {loss_text(marking)}: “{marking.override.reason}”"
    )
  }

  parts.join(". ")
}

fn way_back_change(from: WayBack, to: WayBack) -> Text {
  "From {way_back_text(from)} to {way_back_text(to)}"
}

fn way_back_text(way_back: WayBack) -> Text {
  match way_back {
    :undo(minutes) => "{span_text(minutes)} to undo"
    :irreversible => "irreversible"
  }
}
