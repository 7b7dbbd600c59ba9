// Between the rules' minutes and the times that people read.
import locale
import time

import ./change { Minute }

// The board goes by the minute that a wall clock shows, so seconds are dropped.
pub fn minute_of(moment: Moment) -> Minute? { Minute.of(moment.ms().floor_div(60_000)) }

pub fn moment_of(minute: Int) -> Moment {
  Moment.checked_from_ms(minute * 60_000) else panic("a minute is well inside a Moment's range")
}

pub fn wall_minute() -> Minute {
  minute_of(Clock.now()) else panic("the clock is before 1970")
}

// The minutes since midnight on the device's clock.
pub fn minute_of_day(minute: Int) -> Int { (minute + offset_at(minute)).floor_mod(1440) }

// How many minutes the device's clock is ahead of UTC.
fn offset_at(minute: Int) -> Int { (locale.utc_offset(moment_of(minute)) else 0s).ms() / 60_000 }

// Always on the 24-hour clock, since "12:10" is easily misread at night.
pub fn clock_text(minute: Int) -> Text {
  of_day = minute_of_day(minute)
  "{(of_day / 60).zero_pad(2)}:{(of_day % 60).zero_pad(2)}{repeat_mark(minute)}"
}

// When the clocks go back, some times come twice, and the second is too late for the first's
// deadline.
fn repeat_mark(minute: Int) -> Str {
  put_back = offset_at(minute - 720) - offset_at(minute + 720)
  if put_back <= 0 { return "" }
  if minute_of_day(minute + put_back) == minute_of_day(minute) { return " (1st)" }
  if minute_of_day(minute - put_back) == minute_of_day(minute) { " (2nd)" } else { "" }
}

pub fn date_text(minute: Int) -> Text { locale.moment_date(moment_of(minute), :medium) }

// The next time after `now` that the device's clock shows 06:00.
pub fn next_dawn(now: Minute) -> Minute {
  ahead = if minute_of_day(now) < 360 { 0 } else { 1 }
  six_on(now, ahead) else now + 480
}

fn six_on(now: Minute, days_ahead: Int) -> Minute? {
  day = try (try locale.local_date(moment_of(now))).plus_days(days_ahead)
  minute_of(try locale.moment_at(day, try time.TimeOfDay.of(6, 0, 0)))
}

pub fn span_text(minutes: Int) -> Text {
  (hours, rest) = (minutes / 60, minutes % 60)
  if hours == 0 { return "{rest} min" }
  if rest == 0 { "{hours} h" } else { "{hours} h {rest} min" }
}

pub fn countdown_text(deadline: Int, now: Minute) -> Text {
  if deadline == now { return "now" }
  if deadline > now { "in {span_text(deadline - now)}" } else { "{span_text(now - deadline)} ago" }
}

// What follows a time that has gone by. One that's due this very minute hasn't.
pub fn passed_mark(deadline: Int, now: Minute) -> Str {
  if deadline < now { " (passed)" } else { "" }
}

// How pressing something is, which decides its color.
pub type Tone = calm | close | late | settled

table tone_for(minutes_left: Int) -> Tone {
  0..=30 => :close
  31..   => :calm
  else   => :late
}

// `soonest` is the first moment at which the thing could be done, which is often now.
pub fn tone_of(deadline: Int, soonest: Int) -> Tone { tone_for(deadline - soonest) }

expect [0, 59, 60, 61].map(span_text) == ["0 min", "59 min", "1 h", "1 h 1 min"]
expect [99, 100, 175].map(at => countdown_text(at, 100)) == ["1 min ago", "now", "in 1 h 15 min"]
expect [99, 100, 101].map(at => Text(passed_mark(at, 100))) == [" (passed)", "", ""]
expect [99, 100, 130, 131].map(at => tone_of(at, 100)) == [Tone.late, :close, :close, :calm]
