// What happens when a card's button is pressed, or the card is dropped.
import extra/sortable
import widgets/toasts

import ./columns { Column, Move, move_for, way_on }
import ./command { Command }
import ./log { Override }
import ./ready { Offer }
import ./state
import ./wording { detail_text, refusal_text, started_text }

// The card for which an override is being asked.
pub var overriding: Int? = none

// What a button does. A `step` is on the retreat's sheet.
pub type Act =
  | start_ready(Offer)
  | accept_proposal(ids: List<Int>)
  | card(id: Int, move: Move)
  | step(id: Int, move: Move)

// All that a button showed, which includes the night that it was in.
pub data Press { night_id: Text, act: Act }

pub fn Press.is_same_button(self, other: Press) -> Bool {
  match (@act, other.act) {
    (:start_ready(_), :start_ready(_)) | (:accept_proposal(_), :accept_proposal(_)) => true
    else => @act == other.act
  }
}

// The button goes with the move, so for a keyboard the focus follows the card. For a pointer, that
// would only scroll the page out from under it.
pub fn carry_out(press: Press, is_by_key: Bool) {
  match press.act {
    :start_ready(offer) => if start_ready(press.night_id, offer) and is_by_key {
      Window.focus("card-{offer.starting[0]}")
    }
    :accept_proposal(ids) => accept_proposal(press.night_id, ids)
    :card(id, move) => if move_card(press.night_id, id, move) and is_by_key {
      Window.focus("card-{id}")
    }
    :step(id, move) => _ = move_card(press.night_id, id, move)
  }
}

pub fn say_missed(press: Press) {
  outcome = match press.act {
    :start_ready(_) => "Nothing was started."
    :accept_proposal(_) => "Nothing was deferred."
    else => "Nothing was moved."
  }

  toasts.show("{outcome} The button had changed, or the press slid off it.", kind: :warning)
}

// Returns false, and says why, if the rules refuse the move.
fn move_card(night_id: Text, id: Int, move: Move, override: Override? = none) -> Bool {
  @overriding = none
  command: Command = match move {
    :start => :start(id, override)
    :verify => :verify(id)
    :begin_undo => :begin_undo(id)
    :finish_undo => :finish_undo(id)
    :requeue => :requeue(id)
    :defer => :defer(id)
    :restore => :restore(id)
  }

  state.change_night(command, meant_for: night_id) catch refusal {
    if refusal is :needs_override {
      @overriding = id
    } else {
      toasts.show(refusal_text(refusal), kind: :warning)
    }

    return false
  }

  true
}

fn start_ready(night_id: Text, offer: Offer) -> Bool {
  state.change_night(
    :start_together(offer.ready, offer.starting),
    meant_for: night_id,
  ) catch refusal {
    toasts.show("Nothing was started. {refusal_text(refusal)}", kind: :warning)
    return false
  }

  toasts.show(
    started_text(offer),
    kind: if offer.starting == offer.ready { :success } else { :warning },
  )
  true
}

fn accept_proposal(night_id: Text, ids: List<Int>) {
  state.change_night(:accept_proposal(ids), meant_for: night_id) catch refusal {
    toasts.show("Nothing was deferred. {refusal_text(refusal)}", kind: :warning)
  }
}

pub fn start_anyway(night_id: Text, id: Int, override: Override) {
  if move_card(night_id, id, :start, override: override) { Window.focus("card-{id}") }
}

pub fn cancel_override() { @overriding = none }

pub fn set_must_go(id: Int, must_go: Bool) {
  state.change_night(:set_must_go(id, must_go)) catch refusal {
    toasts.show(refusal_text(refusal), kind: :warning)
  }
}

pub fn drop_card(drop: sortable.Move<Int>) {
  if drop.from.list != drop.to.list {
    stage = copy (state.night.find(drop.id)?.stage else return)
    move = move_for(stage, Column.all[drop.to.list])
      else return toasts.show(way_on(stage), kind: :warning)
    if not move_card(state.night_id, drop.id, move) { return }
  }

  state.reorder(drop)
}

pub fn take_back() {
  if state.take_back() and state.night.log.last() is some(entry) {
    toasts.show("Took back {detail_text(entry.event, state.night.log)}.")
  }
}
