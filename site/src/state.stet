// The session that's on the board, and what follows from it.
import storage
import extra/sortable

import ./change { Minute }
import ./deadlines { last_safe_moment }
import ./example { example_session }
import ./night { Night }
import ./standing
import ./times { next_dawn, wall_minute }

var wall = wall_minute()
var example = example_session(next_dawn(wall_minute()))

live saved = storage.slot("backout-board", @example, area: :unsent)

pub live session = @saved.value
pub live night = @session.night
pub live now = @session.now(@wall)
pub live retreat = @night.retreat(@now)

pub live last_safe = last_safe_moment(@retreat, @night.opening)

pub live standings =
  standing.standings(@night, @retreat, @now).sorted_by(it => @session.place_of(it.change.id))

// Every change to the night goes through here. The clock is read afresh, since a tab that has been
// asleep mustn't judge a start by the time at which it dozed off.
pub fn change_night<E>(make_change: pure fn(edit Night, Minute) fails E) {
  minute = wall_minute()
  @wall = minute
  @saved.change(it => {
    at = it.now(minute)
    make_change(edit it.night, at)
  })
}

pub fn reorder(move: sortable.Move<Int>) {
  var ids = @standings.map(it => it.change.id)
  move.apply(edit ids, id => id)
  @saved.change(it => it.card_order = copy ids)
}

pub fn advance(minutes: Int) { @saved.change(it => it.advance(minutes)) }
