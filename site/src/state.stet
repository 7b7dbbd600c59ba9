// The session that's on the board, and what follows from it.
import storage
import extra/sortable
import extra/undo

import ./command { Command, Receipt, carry_out }
import ./deadlines { last_safe_moment }
import ./example { example_session }
import ./session { Session }
import ./standing
import ./times { next_dawn, wall_minute }

var wall = wall_minute()
var example = example_session(next_dawn(wall_minute()))
var history = undo.History<Receipt?>.new(max_steps: 50)

// Once another tab has changed the night, taking back would erase that tab's work too.
live saved =
  storage.slot("backout-board", @example, area: :unsent, on.outside_change: @history.clear())

pub live session = @saved.value
pub live night = @session.night
pub live now = @session.now(@wall)
pub live retreat = @night.retreat(@now)

pub live is_unreadable = @saved.is_unreadable
pub live can_take_back = @history.can_undo()
pub live last_safe = last_safe_moment(@retreat, @night.opening)

pub live standings =
  standing.standings(@night, @retreat, @now).sorted_by(it => @session.place_of(it.change.id))

task follow_the_clock {
  run while @session.clock is :real

  loop {
    @wall = wall_minute()
    await sleep(1s)
  }
}

// Every change to the night goes through here. The clock is read afresh, since a tab that has been
// asleep mustn't judge a start by the time at which it dozed off.
pub fn change_night(command: Command) {
  minute = wall_minute()
  @wall = minute
  receipt = @saved.change(it => {
    at = it.now(minute)
    carry_out(edit it.night, command, at)
  })

  if receipt is not none { @history.record(receipt) }
}

// Returns false if there's nothing to take back.
pub fn take_back() -> Bool {
  @saved.read_again()
  var latest: Receipt? = none
  @history.undo(edit latest)
  receipt = latest else return false

  minute = wall_minute()
  @saved.change(it => {
    at = it.now(minute)
    it.night.take_back(receipt, at)
  }) catch _ {
    return false
  }

  true
}

pub fn reorder(move: sortable.Move<Int>) {
  var ids = @standings.map(it => it.change.id)
  move.apply(edit ids, id => id)
  @saved.change(it => it.card_order = copy ids)
}

pub fn advance(minutes: Int) { @saved.change(it => it.advance(minutes)) }

pub fn replace_session(session: Session) {
  @wall = wall_minute()
  @saved.set(session)
  @history.clear()
}
