// What a card says of its deadline, and of the work that's being done on it.
import ./change { Change, Minute }
import ./standing { Prospect, Standing }
import ./times { Tone, clock_text, countdown_text, span_text, tone_of }
import ./wording { tag }

// The deadline on a card, as in "Decide by", "04:10" and "in 2 h". `note` is a line below it.
pub data Notice { label: Text, time: Text, countdown: Text = "", tone: Tone, note: Text = "" }

pub fn notice_for(standing: Standing, now: Minute) -> Notice {
  change = standing.change
  match standing.deadline {
    :to_start(prospect) => start_notice(change, prospect, now)
    :to_decide(deadline) => decide_notice(change, deadline, now)
    :to_finish_undo(deadline) if change.stage is :paused(_) =>
      due("Resume by", deadline - change.minutes_to_undo(now), now)
    :to_finish_undo(deadline) => Notice {
      ..due("Finish by", deadline, now),
      tone: tone_of(deadline, now + change.minutes_to_undo(now)),
    }
    :past_return(holder) => Notice {
      label: "No way back since",
      time: clock_text(holder.started_at() else now),
      tone: :settled,
      note: if holder.id == change.id {
        ""
      } else {
        "Held by {tag(holder.id)}, which is irreversible."
      },
    }
  }
}

fn due(label: Str, deadline: Int, now: Minute) -> Notice {
  Notice {
    label,
    time: clock_text(deadline),
    countdown: countdown_text(deadline, now),
    tone: tone_of(deadline, now),
  }
}

fn start_notice(change: Change, prospect: Prospect, now: Minute) -> Notice {
  label = if change.stage is :waiting | :deferred { "Start by" } else { "Retry by" }
  notice = due(label, prospect.start_by, now)
  (tone, note) = if change.stage is :deferred {
    (Tone.settled, "It can't start until it's restored.")
  } else if change.is_irreversible() {
    (if notice.tone is :late { Tone.late } else { :close }, "No way back, so it needs an override.")
  } else if prospect.start_by < now {
    (:late, "Too late to start without an override.")
  } else if prospect.ready_at > prospect.start_by {
    (:late, "Its bases won't be verified until {clock_text(prospect.ready_at)}.")
  } else if prospect.needs_override {
    (:close, "Needs an override while a slower change is running.")
  } else {
    (notice.tone, "")
  }

  Notice { ..notice, tone, note }
}

// On a good night every verified card passes its deadline, so that isn't shown as an alarm.
fn decide_notice(change: Change, deadline: Int, now: Minute) -> Notice {
  notice = due("Decide by", deadline, now)
  match change.stage {
    :verified(_, _) if now > deadline => Notice { ..notice, tone: :settled }
    :running(since) if since + change.card.work() > deadline => Notice {
      ..notice,
      tone: :late,
      note: "Its check is due to end after that.",
    }
    else => notice
  }
}

// What's happening to a change, and how much of that is done, out of 100.
pub data Activity { text: Text, percent: Int? = none }

pub fn activity_of(change: Change, now: Minute) -> Activity? {
  card = change.card
  match change.stage {
    :waiting | :deferred => none
    :running(since) if now < since + card.make => Activity {
      text: "Making, checked by {clock_text(since + card.work())}",
      percent: max(0, now - since) * 100 / card.work(),
    }
    :running(since) => under_way("Checking", since, card.work(), now)
    :verified(_, at) => Activity { text: "Verified at {clock_text(at)}" }
    :undoing(since, _) => under_way("Undoing", since, change.minutes_to_undo(since), now)
    :paused(_) => Activity {
      text: "Its engineer has gone, with {span_text(change.minutes_to_undo(now))} left to undo",
    }
    :backed_out(at) => Activity { text: "Backed out at {clock_text(at)}" }
  }
}

fn under_way(doing: Str, since: Minute, minutes: Int, now: Minute) -> Activity {
  end = since + minutes
  text = if now > end {
    "{doing}, {span_text(now - end)} over"
  } else {
    "{doing} until {clock_text(end)}"
  }

  Activity { text, percent: ((now - since) * 100 / minutes).clamp(0, 100) }
}
