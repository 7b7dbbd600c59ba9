// All that the page saves: the night, its clock and the order of its cards.
import json { Json }

import ./change { Minute }
import ./night { Night }

// In a rehearsal the clock moves only when it's told to. On the real night it's the device's.
pub type Timekeeping = rehearsal(now: Minute) | real

// `card_order` has ids, from the top of a column down. A card that it leaves out comes last.
pub data Session {
  night: Night,
  clock: Timekeeping,
  card_order: List<Int> = [],
  is_example: Bool = false,
}

pub Timekeeping is Json
pub Session is Json

pub fn Session.now(self, wall: Minute) -> Minute {
  match @clock {
    :rehearsal(now) => now
    :real => wall
  }
}

pub fn Session.place_of(self, id: Int) -> Size { @card_order.find(id) else @card_order.size }

// Moves a rehearsal's clock on. Nothing moves the real one.
pub fn Session.advance(edit self, minutes: Int) {
  if @clock is :rehearsal(now) and Minute.of(now + minutes) is some(later) {
    @clock = :rehearsal(later)
  }
}
