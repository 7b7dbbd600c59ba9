// All that the page saves: the night, its clock and the order of its cards.
import codec
import json { Json }
import sha256

import ./change { Minute, Words }
import ./command { Command, Receipt, carry_out, keeps_the_rules }
import ./night { Night, Refusal, afresh }

// In a rehearsal the clock moves only when it's told to. On the real night it's the device's.
pub type Timekeeping = rehearsal(now: Minute) | real

// How far the rehearsal of one night has got. state_clock.stet says why it's saved apart.
pub data Reading { night_id: Text = "", now: Minute = 0 }

// `card_order` has ids, from the top of a column down. A card that it leaves out comes last.
//
// `night_id` keeps a press or a reading that was meant for one night from counting for the next.
// - It's a new UUID each time that the night is replaced, even by a copy of itself.
// - It's "example …" for the example that a first visit shows. That isn't saved yet, so each tab
//   has to come to the same id by itself. The id has the example's time, so the next day's is new.
// - It's a hash of the saved text if an older build saved no id, since every tab agrees on that.
// - It's empty while a night isn't on the board: in a saved copy, or just as it's made by `next`.
pub type Session {
  pub readonly night: Night,
  pub readonly clock: Timekeeping,
  pub card_order: List<Int> = [],
  pub readonly is_example: Bool = false,
  pub readonly night_id: Text = "",
}
  claim every method { @night_id == old @night_id }
  claim every method except [obey, take_back, make_missing_plans] { identical(@night, old @night) }
  // A clock can't be wound back to let a start through, or swapped for another kind.
  claim every method {
    if old @clock is :rehearsal(was) {
      @clock is :rehearsal(now) and now >= was
    } else {
      @clock is :real
    }
  }

pub Timekeeping is Json
pub Reading is Json
pub Session is Json

// Reads the browser's saved night, which always gets an id.
pub fn read_session(text: Str) -> Session? {
  session = try json.try_decode<Session>(text)
  if not session.night_id.is_empty() { return session }
  session.with_id(codec.hex(sha256.sha256(text)))
}

pub fn Session.with_id(self, night_id: Str) -> Session { Session { ..self, night_id } }

pub fn Session.example(night: Night, now: Minute) -> Session {
  Session { night, clock: :rehearsal(now), is_example: true, night_id: "example {now}" }
}

pub fn Session.place_of(self, id: Int) -> Size { @card_order.find(id) else @card_order.size }

// Another night, in which nothing has happened yet.
pub fn Session.next(
  self,
  name: Words,
  opening: Minute,
  clock: Timekeeping,
  keeps_cards: Bool,
) -> Session {
  claim result.night.is_unbegun() and result.night.opening == opening and result.clock == clock

  Session {
    night: afresh(@night, name, opening, keeps_cards),
    clock,
    card_order: if keeps_cards { @card_order } else { [] },
  }
}

// A command is judged at the session's own time. If it's `meant_for` one night, no other takes it.
pub fn Session.obey(
  edit self,
  command: Command,
  wall: Minute,
  meant_for: Text? = none,
) -> Receipt? {
  claim if succeeds and meant_for is some(id) { id == @night_id }
  claim if fails {
    identical(self, old self)
  } else {
    keeps_the_rules(old @night, @night, command, (old self).now(wall))
  }

  if meant_for is some(id) and id != @night_id { fail Refusal.night_replaced }
  now = @now(wall)
  carry_out(edit @night, command, now)
}

pub fn Session.take_back(edit self, receipt: Receipt, wall: Minute) {
  claim if fails {
    identical(self, old self)
  } else {
    (old @night).has_board_of(receipt.after) and @night.has_board_of(receipt.before)
  }

  now = @now(wall)
  @night.take_back(receipt, now)
}

// A night that's new, or was saved by an older build, may lack a plan for its sheet or its list.
pub fn Session.make_missing_plans(edit self, wall: Minute) {
  claim @night.is_planned() and @night.has_board_of(old @night) and @night.log == (old @night).log
  claim @night.is_list_planned()
  claim if (old @night).is_planned() { @night.plan == (old @night).plan }
  claim if (old @night).is_planned() and (old @night).is_list_planned() {
    identical(self, old self)
  }

  now = @now(wall)
  if not @night.is_planned() { @night.revise_plans(now) }
  if not @night.is_list_planned() { @night.revise_list_plan(now) }
}

pub fn Session.now(self, wall: Minute) -> Minute {
  claim if @clock is :rehearsal(now) { result == now } else { result == wall }

  match @clock {
    :rehearsal(now) => now
    :real => wall
  }
}

// Moves a rehearsal's clock on. Nothing moves the real one.
pub fn Session.advance(edit self, minutes: Int) {
  if @clock is :rehearsal(now) and minutes > 0 and Minute.of(now + minutes) is some(later) {
    @clock = :rehearsal(later)
  }
}

pub fn Session.reading(self) -> Reading? {
  :rehearsal(now) = @clock else return none
  Reading { night_id: @night_id, now }
}

// A reading that's left from another night, or that this one has passed, counts for nothing.
pub fn Session.catch_up(edit self, reading: Reading) {
  claim if reading.night_id == @night_id and old @clock is :rehearsal(was) {
    @clock == :rehearsal(max(was, reading.now))
  } else {
    @clock == old @clock
  }

  if reading.night_id == @night_id and @clock is :rehearsal(now) { @advance(reading.now - now) }
}
