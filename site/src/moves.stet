// What happens when a card's button is pressed, or the card is dropped.
import extra/sortable
import widgets/toasts

import ./columns { Column, Move, move_for, way_on }
import ./command { Command }
import ./log { Override }
import ./ready { Offer }
import ./state
import ./wording { detail_text, refusal_text, started_text }

// The card for which an override is being asked.
pub var overriding: Int? = none

// Returns false, and says why, if the rules refuse the move.
pub fn move_card(id: Int, move: Move, override: Override? = none) -> Bool {
  @overriding = none
  state.change_night(match move {
    :start => :start(id, override)
    :verify => :verify(id)
    :begin_undo => :begin_undo(id)
    :finish_undo => :finish_undo(id)
    :requeue => :requeue(id)
    :defer => :defer(id)
    :restore => :restore(id)
  }) catch refusal {
    if refusal is :needs_override {
      @overriding = id
    } else {
      toasts.show(refusal_text(refusal), kind: :warning)
    }

    return false
  }

  true
}

// The button goes with the move, so for a keyboard the focus follows the card. For a pointer, that
// would only scroll the page out from under it.
pub fn press(id: Int, move: Move, click: PointerEvent) {
  if move_card(id, move) and click.click_count == 0 { Window.focus("card-{id}") }
}

// `offer` is what she was shown. For a keyboard, the focus follows the first card, as in `press`.
pub fn start_ready(offer: Offer, click: PointerEvent) {
  state.change_night(:start_together(offer.ready, offer.starting)) catch refusal {
    return toasts.show("Nothing was started. {refusal_text(refusal)}", kind: :warning)
  }

  toasts.show(
    started_text(offer),
    kind: if offer.starting == offer.ready { :success } else { :warning },
  )
  if click.click_count == 0 { Window.focus("card-{offer.starting[0]}") }
}

pub fn start_anyway(id: Int, override: Override) {
  if move_card(id, :start, override: override) { Window.focus("card-{id}") }
}

pub fn cancel_override() { @overriding = none }

pub fn set_must_go(id: Int, must_go: Bool) { ask(:set_must_go(id, must_go)) }

pub fn accept_proposal(ids: List<Int>) { ask(:accept_proposal(ids)) }

fn ask(command: Command) {
  state.change_night(command) catch refusal { toasts.show(refusal_text(refusal), kind: :warning) }
}

pub fn drop_card(drop: sortable.Move<Int>) {
  if drop.from.list != drop.to.list {
    stage = copy (state.night.find(drop.id)?.stage else return)
    move = move_for(stage, Column.all[drop.to.list])
      else return toasts.show(way_on(stage), kind: :warning)
    if not move_card(drop.id, move) { return }
  }

  state.reorder(drop)
}

pub fn take_back() {
  if state.take_back() and state.night.log.last() is some(entry) {
    toasts.show("Took back {detail_text(entry.event, state.night.log)}.")
  }
}
