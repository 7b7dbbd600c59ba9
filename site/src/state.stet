// The session that's on the board, and what follows from it. state_clock.stet keeps its time.
import json
import page
import storage
import extra/sortable
import extra/undo

import ./change { Minute, Words }
import ./command { Command, Receipt }
import ./deadlines { last_safe_moment }
import ./example { example_session }
import ./forecast { forecast_of }
import ./proposal { advice_for }
import ./ready { offer_for }
import ./session { Reading, Session, Timekeeping, read_session }
import ./standing
import ./summary { summarize }
import ./times { next_dawn, wall_minute }
import ./tonight

part state_clock

const saved_key = "backout-board"

var example = example_session(next_dawn(wall_minute()))
var history = undo.History<Receipt?>.new(max_steps: 50)

// Once another tab has changed the night, taking back would erase that tab's work too.
live saved = storage.slot(
  saved_key,
  @example,
  from_text: read_session,
  area: :unsent,
  on.outside_change: @history.clear(),
)

// Whether this browser has a night that can't be read, either in the slot or set aside.
pub var has_unreadable = false

pub live session = caught_up(@saved.value, @saved_reading.value)
pub live night = @session.night
pub live night_id = @session.night_id
pub live now = @session.now(@wall)
pub live retreat = @night.retreat(@now)

pub live is_unreadable = @saved.is_unreadable
pub live can_take_back = @history.can_undo()
pub live last_safe = last_safe_moment(@retreat, @night.opening)
pub live summary = summarize(@night, @retreat, @now)

pub live standings =
  standing.standings(@night, @retreat, @now).sorted_by(it => @session.place_of(it.change.id))

pub live forecast = forecast_of(@night, @now)
pub live advice = advice_for(@night, @now)
pub live offer = offer_for(@night, @forecast, @now)
pub live left_off = tonight.left_off(@night.changes)

task look_for_unreadable {
  restart on @is_unreadable

  @has_unreadable = not unreadable_nights().is_empty()
}

// Their exact texts. Before the slot saves over one, it copies it to a key of its own.
pub fn unreadable_nights() -> List<Text> {
  var keys = Storage.keys(:unsent).filter(key => key.starts_with("{saved_key}.unread"))
  if @is_unreadable { keys.push(saved_key) }
  keys.filter_map(key => Storage.get(:unsent, key))
}

// A night from an older build may lack its plans. They're saved at once, so that a reload or
// another tab doesn't make different ones later.
task save_missing_plans {
  run while not (@night.is_planned() and @night.is_list_planned())

  minute = wall_minute()
  change_caught_up(it => it.make_missing_plans(minute))
}

// Every change to the night goes through here. The clock is read afresh, since a tab that has been
// asleep mustn't judge a start by the time at which it dozed off.
pub fn change_night(command: Command, meant_for: Text? = none) {
  minute = read_wall()
  receipt = change_caught_up(it => it.obey(command, minute, meant_for: meant_for))
  if receipt is not none { @history.record(receipt) }
}

// Returns false if there's nothing to take back.
pub fn take_back() -> Bool {
  hear_other_tabs()
  var latest: Receipt? = none
  @history.undo(edit latest)
  receipt = latest else return false

  minute = wall_minute()
  change_caught_up(it => it.take_back(receipt, minute)) catch _ { return false }
  true
}

// The cards' order isn't judged or logged, so this has no need to catch up with the clock.
pub fn reorder(move: sortable.Move<Int>) {
  var ids = @standings.map(it => it.change.id)
  move.apply(edit ids, id => id)
  @saved.change(it => it.card_order = copy ids)
}

// Reads what they've saved, without waiting to be told. If there's anything new, that clears the
// history.
fn hear_other_tabs() {
  @saved.read_again()
  @saved_reading.read_again()
}

pub fn begin_night(name: Words, opening: Minute, clock: Timekeeping, keeps_cards: Bool) {
  replace_session(@session.next(name, opening, clock, keeps_cards))
}

pub fn load_example() { replace_session(example_session(next_dawn(wall_minute()))) }

// Reading tests the night's claims too, so this returns false for a file that breaks a rule.
pub fn open_saved(text: Str) -> Bool {
  replace_session(json.try_decode<Session>(text) else return false)
  true
}

// It's planned before it's saved, or every tab that heard of it would plan it and save it again.
fn replace_session(session: Session) {
  var next = session.with_id(page.uuid())
  next.make_missing_plans(read_wall())
  @saved.set(next)
  @history.clear()
}
