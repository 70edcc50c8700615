// Times as a wall clock shows them. A "local minute" counts the minutes on one place's clocks since
// they showed midnight on January 1, 1970, so crossing midnight is only counting on.
import time

pub const minutes_per_day = 24 * 60

pub table Weekday | label: Str {
  monday          | "Mon"
  tuesday         | "Tue"
  wednesday       | "Wed"
  thursday        | "Thu"
  friday          | "Fri"
  saturday        | "Sat"
  sunday          | "Sun"
}

// The local minutes from `start`, up to but not including `end`.
pub data Span { start: Int, end: Int }

// A shift is one Span, unless the clocks are put forward or back during it.
pub data LocalShift { spans: List<Span> } where spans.size > 0

pub fn LocalShift.start(self) -> Int { @spans[0].start }
pub fn LocalShift.end(self) -> Int { @spans[@spans.size - 1].end }

// The day that a local minute is in, as `time.Date.day_number` counts them.
pub fn day_of(minute: Int) -> Int { minute.floor_div(minutes_per_day) }

pub fn minute_of_day(minute: Int) -> Int { minute.floor_mod(minutes_per_day) }

pub fn since_midnight(at: time.TimeOfDay) -> Int { at.hour * 60 + at.minute }

// Day 0 was a Thursday.
pub fn weekday_of(day: Int) -> Weekday { Weekday.all[(day + 3).floor_mod(7)] }

test "weekdays agree with the calendar" (date: time.Date) {
  expect Int(weekday_of(date.day_number())) + 1 == date.weekday()
}
