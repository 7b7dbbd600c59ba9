// A button that does what it showed when it went down, or else nothing, and says so.
//
// While it's held, the clock or another tab can change what it would do, move it or take it away.
// The browser then sends the click to whatever is there, or sends none.
import ./moves { Press }

// There's no `down` for a key. Stet drops a double click's second half if the first has put this
// button in its place, and that's no miss to report.
data Hold { press: Press, down: PointerEvent? = none, is_second_half: Bool = false }

// How long a click may take to follow a finger's lifting. A mouse's or a key's comes at once.
const tap_delay = 500ms

var held: Hold? = none

pub view PressButton(press: Press, children: view(), ...button) {
  <button
    on.pointerdown={if event.button == 0 { hold_by_pointer(press, event) }}
    on.mousedown={if edit @held is some(hold) { hold.is_second_half = event.click_count > 1 }}
    on.pointercancel={@held = none}
    on.keydown={if event.key is " " | "Enter" and not event.repeat { hold_by_key(press) }}
    on.click={click(press, event)}
    ...
  >
    children()
  </button>
}

fn hold_by_pointer(press: Press, down: PointerEvent) {
  @held = Hold { press, down }
  expect_click(if down.touch { tap_delay } else { 0s }, is_down: true)
}

fn hold_by_key(press: Press) {
  expect_click.stop()
  @held = Hold { press }
}

fn click(shown: Press, event: PointerEvent) {
  is_by_key = event.click_count == 0
  match copy @held {
    some(hold) => if hold.press.is_same_button(shown) { finish(is_by_key) }
    // A screen reader's click may have nothing before it.
    none if is_by_key => moves.carry_out(shown, is_by_key)
    // It has slid under a finger that went down elsewhere.
    none => moves.say_missed(shown)
  }
}

// The page hears these two, since the button may have moved or gone.
pub fn hear_click(event: PointerEvent) {
  if @held?.down is some(down) and is_where_button_was(event, down) { finish(false) }
}

fn is_where_button_was(event: PointerEvent, down: PointerEvent) -> Bool {
  0.0 <= down.x + event.client_x - down.client_x <= down.width
    and 0.0 <= down.y + event.client_y - down.client_y <= down.height
}

pub fn hear_key_up(key: KeyEvent) {
  if key.key == " " and @held is some(hold) and hold.down is none { expect_click(0s) }
}

fn finish(is_by_key: Bool) {
  if @held.take() is some(hold) { moves.carry_out(hold.press, is_by_key) }
}

action expect_click(delay: Duration, is_down: Bool = false) {
  restart if running

  if is_down { await Window.wait_for(["pointerup", "pointercancel"]) }
  await sleep(delay)
  if @held.take() is some(hold) and not hold.is_second_half { moves.say_missed(hold.press) }
}
