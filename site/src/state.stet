// The session that's on the board, and what follows from it.
import storage

import ./example { example_session }
import ./standing
import ./times { next_dawn, wall_minute }

var wall = wall_minute()
var example = example_session(next_dawn(wall_minute()))

live saved = storage.slot("backout-board", @example, area: :unsent)

pub live session = @saved.value
pub live night = @session.night
pub live now = @session.now(@wall)
pub live retreat = @night.retreat(@now)
pub live standings = standing.standings(@night, @retreat, @now)
