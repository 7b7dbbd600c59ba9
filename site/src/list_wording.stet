// What the page says of tonight's list, and of starting all that's ready.
import ./proposal { Proposal }
import ./ready { Offer }
import ./tonight { LeftOff }
import ./wording { tag, tags }

pub fn spare_text(minutes_spare: Int) -> Text {
  if minutes_spare >= 0 { "{minutes_spare} min to spare" } else { "{-minutes_spare} min over" }
}

pub fn proposal_text(proposal: Proposal) -> Text {
  spare = spare_text(proposal.minutes_spare)
  outcome = match (proposal.empties_list, proposal.minutes_spare >= 0) {
    (false, _) => "leave {spare}"
    (true, true) => "empty the list, and leave {spare}"
    (true, false) => "empty the list, though what's in place would still be {spare}"
  }

  "Deferring {tags(proposal.ids)} would {outcome}."
}

pub fn held_back_text(offer: Offer) -> Text {
  "This won't start {tags(offer.held_back())}, which would need an override."
}

// What "Start all that's ready" did.
pub fn started_text(offer: Offer) -> Text {
  started = "Started {tags(offer.starting)}."
  if offer.starting == offer.ready { return started }
  "{started} Didn't start {tags(offer.held_back())}, which would need an override."
}

pub fn off_list_text(off: LeftOff) -> Text {
  if off.cause.id == off.change.id { return "Off the list, because it's deferred." }
  fate = match off.cause.stage {
    :deferred => "is deferred"
    :backed_out(_) => "was backed out"
    else => "is being backed out"
  }

  "Off the list, because {tag(off.cause.id)} {fate}."
}
