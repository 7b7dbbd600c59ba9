// How the views name a card, and the night.
import ./state
import ./times { clock_text, date_text }
import ./wording { tag }

// It reads as `card_name` does, with the tag in bold.
pub view CardName(id: Int, title: Str) {
  <b>{tag(id)}</b> " {title}"
}

// A printout leaves the page behind, so each sheet has to say which night it's for, and how old it
// is.
pub view NightAsOf() {
  <strong>{state.night.name}</strong>
  if state.session.clock is :rehearsal(_) { " (rehearsal)" }
  ", as of {clock_text(state.now)} on {date_text(state.now)}."
}
