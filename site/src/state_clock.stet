// How the board keeps time.
//
// A real night goes by the device's clock, which is `wall`.
//
// A rehearsal's time is saved in two places. The session has the time of its last move, and
// `saved_reading` has how far the clock has been moved since. A tick only writes the reading, so it
// can't save an old night over another tab's move. A reading has its night's id, so it counts for
// no other night. `Session` says where those ids come from.
//
// The time now is the later of the two. The page shows a session that's `caught_up` with the
// reading, and whatever is judged or logged at a time is saved by `change_caught_up`.
part of state

var wall = wall_minute()

// This isn't in :unsent, where each write also backs up the night, as this tab last heard of it.
live saved_reading = storage.slot("backout-clock", Reading {}, on.outside_change: hear_reading())

task follow_the_wall {
  run while @session.clock is :real

  loop {
    @wall = wall_minute()
    await sleep(1s)
  }
}

// Reads the device's clock afresh, and shows that time.
fn read_wall() -> Minute {
  minute = wall_minute()
  @wall = minute
  minute
}

fn caught_up(take session: Session, reading: Reading) -> Session {
  session.catch_up(reading)
  session
}

// Changes the saved session at the latest time that any tab has given it, even one that this tab
// hasn't heard from yet.
fn change_caught_up<R: Owned, E>(make_change: pure fn(edit Session) -> R fails E) -> R fails E {
  @saved_reading.read_again()
  reading = copy @saved_reading.value
  @saved.change(it => {
    it.catch_up(reading)
    make_change(edit it)
  })
}

// Moves a rehearsal's clock on.
pub fn advance(minutes: Int) {
  hear_other_tabs()
  var later = caught_up(@saved.value, @saved_reading.value)
  later.advance(minutes)
  if later.reading() is some(reading) { save_reading(reading) }
}

// The last reading that this tab saved. A browser has no lock on its storage, so another tab's tick
// can cross with a longer step here, and put the clock back. This is then saved again.
var own_reading = Reading {}

fn save_reading(reading: Reading) {
  @own_reading = reading
  @saved_reading.set(reading)
}

// Another tab has moved the clock.
fn hear_reading() {
  @history.clear()
  heard = copy @saved_reading.value
  if heard.night_id == @own_reading.night_id and heard.now < @own_reading.now {
    save_reading(@own_reading)
  }
}
