// A button that does what it showed when it went down, or else nothing, and says so.
//
// While it's held, the clock or another tab can change what it would do, move it or take it away.
// The browser then sends the click to whatever is there, or sends none. So what it showed is kept
// in a `Hold`, which ends in one of four ways:
//
// - It's acted on, if a click comes to the same button (`click`), or to the spot where that was
//   (`hear_click`).
// - It's reported as missed, if the pointer or the space bar is let go, and no such click follows
//   (`expect_click`). Stet drops a double click's second half if the first has put this button in
//   its place, and that isn't reported.
// - It's dropped, if the button hears that its pointer was canceled, as when a finger scrolls.
// - It's replaced, if one of these buttons goes down before any of that.
import widgets/toasts

import ./columns { Move }
import ./moves
import ./ready { Offer }
import ./state

// What a button does. A `step` is on the retreat's sheet.
pub type Act =
  | start_ready(Offer)
  | accept_proposal(ids: List<Int>)
  | card(id: Int, move: Move)
  | step(id: Int, move: Move)

// All that a button showed, which includes the night that it was in.
data Press { night_id: Text, act: Act }

// A press that hasn't ended yet. There's no `down` for a key.
data Hold { press: Press, down: PointerEvent? = none, is_second_half: Bool = false }

// How long a click may take to follow a finger's lifting. A mouse's or a key's comes at once.
const tap_delay = 500ms

var held: Hold? = none

pub view PressButton(act: Act, children: view(), ...button) {
  // This is made as the button is drawn, so its handlers get the night that's on the screen.
  press = Press { night_id: state.night_id, act }

  <button
    on.pointerdown={if event.button == 0 { hold_by_pointer(press, event) }}
    on.mousedown={if edit @held is some(hold) { hold.is_second_half = event.click_count > 1 }}
    on.pointercancel={@held = none}
    on.keydown={if event.key is " " | "Enter" and not event.repeat { hold_by_key(press) }}
    on.click={click(press, event)}
    ...
  >
    children()
  </button>
}

fn hold_by_pointer(press: Press, down: PointerEvent) {
  @held = Hold { press, down }
  expect_click(if down.touch { tap_delay } else { 0s }, is_down: true)
}

fn hold_by_key(press: Press) {
  expect_click.stop()
  @held = Hold { press }
}

fn click(shown: Press, event: PointerEvent) {
  is_by_key = event.click_count == 0
  match copy @held {
    some(hold) => if hold.press.is_same_button(shown) { finish(is_by_key) }
    // A screen reader's click may have nothing before it.
    none if is_by_key => act_on(shown, is_by_key)
    // It has slid under a finger that went down elsewhere.
    none => say_missed(shown)
  }
}

// The page has only one of each of the first two, whichever cards it names.
fn Press.is_same_button(self, other: Press) -> Bool {
  match (@act, other.act) {
    (:start_ready(_), :start_ready(_)) | (:accept_proposal(_), :accept_proposal(_)) => true
    else => @act == other.act
  }
}

// The page hears every click and key, since the button may have moved or gone.
pub fn hear_click(event: PointerEvent) {
  if @held?.down is some(down) and is_where_button_was(event, down) { finish(false) }
}

pub fn hear_key_up(key: KeyEvent) {
  if key.key == " " and @held is some(hold) and hold.down is none { expect_click(0s) }
}

fn is_where_button_was(event: PointerEvent, down: PointerEvent) -> Bool {
  // `down` has the button's size, and where in it the pointer went down. Adding how far the pointer
  // has since moved in the window gives where it is now, from the corner that the button had then.
  x = down.x + event.client_x - down.client_x
  y = down.y + event.client_y - down.client_y
  0.0 <= x <= down.width and 0.0 <= y <= down.height
}

fn finish(is_by_key: Bool) {
  if @held.take() is some(hold) { act_on(hold.press, is_by_key) }
}

// The button goes with the move, so for a keyboard the focus follows the card. For a pointer, that
// would only scroll the page out from under it.
fn act_on(press: Press, is_by_key: Bool) {
  match press.act {
    :start_ready(offer) => if moves.start_ready(press.night_id, offer) and is_by_key {
      Window.focus("card-{offer.starting[0]}")
    }
    :accept_proposal(ids) => moves.accept_proposal(press.night_id, ids)
    :card(id, move) => if moves.move_card(press.night_id, id, move) and is_by_key {
      Window.focus("card-{id}")
    }
    :step(id, move) => _ = moves.move_card(press.night_id, id, move)
  }
}

action expect_click(delay: Duration, is_down: Bool = false) {
  restart if running

  if is_down { await Window.wait_for(["pointerup", "pointercancel"]) }
  await sleep(delay)
  if @held.take() is some(hold) and not hold.is_second_half { say_missed(hold.press) }
}

fn say_missed(press: Press) {
  outcome = match press.act {
    :start_ready(_) => "Nothing was started."
    :accept_proposal(_) => "Nothing was deferred."
    else => "Nothing was moved."
  }

  toasts.show("{outcome} The button had changed, or the press slid off it.", kind: :warning)
}
