// The night in a sentence.
import ./change { Minute }
import ./deadlines { is_retreat_late, last_safe_moment }
import ./night { Night }
import ./retreat { Retreat }
import ./times { Tone, clock_text, countdown_text, span_text, tone_of }

// `says_late` is whether the sentence says that the retreat can no longer end by opening. Once the
// bank has opened, it doesn't.
pub data Summary {
  label: Text,
  figure: Text,
  countdown: Text = "",
  tone: Tone,
  sentence: Text,
  says_late: Bool = false,
}

pub fn summarize(night: Night, retreat: Retreat, now: Minute) -> Summary {
  var summary = if now >= night.opening {
    after_opening(night)
  } else if retreat.steps.is_empty() {
    nothing_to_undo(retreat)
  } else {
    with_retreat(night, retreat, now)
  }

  if not retreat.staying.is_empty() {
    summary.sentence.add(" {retreat.staying.size.with_noun("change", "changes")} can't be undone.")
  }

  summary
}

fn with_retreat(night: Night, retreat: Retreat, now: Minute) -> Summary {
  last_safe = last_safe_moment(retreat, night.opening)
  is_late = is_retreat_late(retreat, night.opening, now)
  changes = retreat.steps.size.with_noun("change", "changes")
  engineers = night.crew.with_noun("engineer", "engineers")

  // A good night passes this moment too, with everything verified, and that's no cause for alarm.
  (tone, sentence) = if not is_late {
    (
      tone_of(last_safe, now),
      "Call the retreat by then, and {engineers} can undo {changes} by opening.",
    )
  } else if unfinished(night) == 0 {
    (:settled, "Everything in place is verified. It's too late to undo it all by opening.")
  } else {
    (:late, "A full retreat would now end {span_text(now - last_safe)} after opening.")
  }

  Summary {
    label: "Last safe moment",
    figure: clock_text(last_safe),
    countdown: countdown_text(last_safe, now),
    tone,
    sentence,
    says_late: is_late,
  }
}

fn nothing_to_undo(retreat: Retreat) -> Summary {
  sentence = if retreat.staying.is_empty() {
    "No change is in place. Start one, and its retreat is worked out here."
  } else {
    "There's no retreat left."
  }

  Summary { label: "Last safe moment", figure: "Nothing to undo", tone: :settled, sentence }
}

fn after_opening(night: Night) -> Summary {
  verified = night.changes.count(change => change.stage is :verified(_, _))
  backed_out = night.changes.count(change => change.stage is :backed_out(_))
  waiting = night.changes.count(change => change.stage is :waiting | :deferred)
  Summary {
    label: "The bank opened at",
    figure: clock_text(night.opening),
    tone: if unfinished(night) == 0 { :calm } else { :late },
    sentence: "{verified} verified, {backed_out} backed out, "
      + "{unfinished(night)} unfinished and {waiting} waiting.",
  }
}

fn unfinished(night: Night) -> Int {
  night.changes.count(change => change.stage is :running(_) or change.is_partly_undone())
}

// The next time after `now` at which something is due: a check or an undo ends, the last safe
// moment comes, or the bank opens.
pub fn next_event(night: Night, retreat: Retreat, now: Minute) -> Int? {
  ends = night.changes.filter_map(change => change.due_at())
  times = ends + [last_safe_moment(retreat, night.opening), night.opening]
  times.filter(at => at > now).min()
}
