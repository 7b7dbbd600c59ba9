// The moves that the page asks for, by a button, a key or a drop, and what it says of each.
//
// A `night_id` here is that of the night which was on the screen, and no other takes the move.
import extra/sortable
import widgets/toasts

import ./columns { Column, Move, move_for, way_on }
import ./command { Command }
import ./list_wording { started_text }
import ./log { Override }
import ./log_wording { detail_text }
import ./ready { Offer }
import ./refusal_wording { refusal_text }
import ./state

// The card for which an override is being asked.
pub var overriding: Int? = none

// Returns false, and says why, if the rules refuse the move.
pub fn move_card(night_id: Text, id: Int, move: Move, override: Override? = none) -> Bool {
  @overriding = none
  command: Command = match move {
    :start => :start(id, override)
    :verify => :verify(id)
    :begin_undo => :begin_undo(id)
    :finish_undo => :finish_undo(id)
    :requeue => :requeue(id)
    :defer => :defer(id)
    :restore => :restore(id)
  }

  state.change_night(command, meant_for: night_id) catch refusal {
    if refusal is :needs_override {
      @overriding = id
    } else {
      toasts.show(refusal_text(refusal), kind: :warning)
    }

    return false
  }

  true
}

// Returns whether they were started.
pub fn start_ready(night_id: Text, offer: Offer) -> Bool {
  state.change_night(
    :start_together(offer.ready, offer.starting),
    meant_for: night_id,
  ) catch refusal {
    toasts.show("Nothing was started. {refusal_text(refusal)}", kind: :warning)
    return false
  }

  toasts.show(
    started_text(offer),
    kind: if offer.starting == offer.ready { :success } else { :warning },
  )
  true
}

pub fn accept_proposal(night_id: Text, ids: List<Int>) {
  state.change_night(:accept_proposal(ids), meant_for: night_id) catch refusal {
    toasts.show("Nothing was deferred. {refusal_text(refusal)}", kind: :warning)
  }
}

pub fn start_anyway(night_id: Text, id: Int, override: Override) {
  if move_card(night_id, id, :start, override: override) { Window.focus("card-{id}") }
}

pub fn cancel_override() { @overriding = none }

pub fn set_must_go(id: Int, must_go: Bool) {
  state.change_night(:set_must_go(id, must_go)) catch refusal {
    toasts.show(refusal_text(refusal), kind: :warning)
  }
}

pub fn drop_card(drop: sortable.Move<Int>) {
  if drop.from.list != drop.to.list {
    stage = copy (state.night.find(drop.id)?.stage else return)
    move = move_for(stage, Column.all[drop.to.list])
      else return toasts.show(way_on(stage), kind: :warning)
    if not move_card(state.night_id, drop.id, move) { return }
  }

  state.reorder(drop)
}

pub fn take_back() {
  if state.take_back() and state.night.log.last() is some(entry) {
    toasts.show("Took back {detail_text(entry.event, state.night.log)}.")
  }
}
