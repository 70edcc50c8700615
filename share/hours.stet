// The hours that a planner can work, and whether they contain a shift.
import ./campaign { CalendarDate, ClockTime }
import ./clock {
  LocalShift, Span, Weekday, day_of, minute_of_day, minutes_per_day, since_midnight, weekday_of,
}

pub type Weekdays = List<Weekday> where 1 <= it.size <= 7, "Choose at least one day of the week."

// A window opens on each of its weekdays. Unless `until` is later than `from`, it runs past
// midnight and closes on the next day.
pub data WorkWindow { key id: Int, weekdays: Weekdays, from: ClockTime, until: ClockTime }

// Whole dates on which the planner can't work, including both of these.
pub data TimeOff { key id: Int, first: CalendarDate, last: CalendarDate }
  where first <= last, "Time off can't end before it begins."

pub type WorkWindows = List<WorkWindow> where 1 <= it.size <= 14, "Give from 1 to 14 sets of hours."
pub type TimesOff = List<TimeOff> where it.size <= 40, "Give at most 40 stretches of time off."

// The times and dates are those on the clocks in `zone`.
pub data Hours { zone: Text, windows: WorkWindows, time_off: TimesOff = [] }

// ## What it means to be free, one minute at a time

spec fn is_open(window: WorkWindow, minute: Int) -> Bool {
  (from, until) = (since_midnight(window.from), since_midnight(window.until))
  opened_today = window.weekdays.has(weekday_of(day_of(minute))) and from <= minute_of_day(minute)
  opened_yesterday = window.weekdays.has(weekday_of(day_of(minute) - 1))
  is_before_closing = minute_of_day(minute) < until
  if from < until {
    opened_today and is_before_closing
  } else {
    opened_today or (opened_yesterday and is_before_closing)
  }
}

spec fn is_off(off: TimeOff, minute: Int) -> Bool {
  off.first.day_number() <= day_of(minute) <= off.last.day_number()
}

pub spec fn Hours.are_free_at(self, minute: Int) -> Bool {
  (any window in @windows { is_open(window, minute) })
    and (every off in @time_off { not is_off(off, minute) })
}

// ## Testing a whole shift

// `shift` has to be on the clocks of these hours' zone.
pub fn Hours.contain(self, shift: LocalShift) -> Bool {
  claim result == every span in shift.spans {
    every minute in span.start..span.end { @are_free_at(minute) }
  }

  shift.spans.all(
    span => are_open_throughout(@windows, span) and not @time_off.any(off => off.touches(span))
  )
}

// This steps from the end of one window into the next, so windows that touch count as one.
fn are_open_throughout(windows: [WorkWindow], span: Span) -> Bool {
  claim result == every minute in span.start..span.end {
    any window in windows { is_open(window, minute) }
  }

  var at = span.start
  while at < span.end {
    // Every minute that has been stepped over is in some window.
    invariant every minute in span.start..at {
      any window in windows { is_open(window, minute) }
    }

    at = open_until(windows, at) else return false
  }

  true
}

// The end of a window that's open at `at`, if there is one.
fn open_until(windows: [WorkWindow], at: Int) -> Int? {
  claim (result is none) == every window in windows { not is_open(window, at) }
  claim if result is some(end) {
    at < end and every minute in at..end {
      any window in windows { is_open(window, minute) }
    }
  }

  for window in windows {
    if window.opening_on(day_of(at)) is some(today) and today.start <= at < today.end {
      return today.end
    }

    if window.opening_on(day_of(at) - 1) is some(overnight) and at < overnight.end {
      return overnight.end
    }
  }

  none
}

// The stretch of this window that begins on `day`.
pub fn WorkWindow.opening_on(self, day: Int) -> Span? {
  if not @weekdays.has(weekday_of(day)) { return none }
  (from, until) = (since_midnight(@from), since_midnight(@until))
  closing_day = if from < until { day } else { day + 1 }
  Span { start: day * minutes_per_day + from, end: closing_day * minutes_per_day + until }
}

pub fn TimeOff.touches(self, span: Span) -> Bool {
  claim result == any minute in span.start..span.end { is_off(self, minute) }

  start = max(span.start, @first.day_number() * minutes_per_day)
  end = min(span.end, (@last.day_number() + 1) * minutes_per_day)
  prove if start < end { is_off(self, start) }
  start < end
}

// Someone whose hours all start after midnight, and end the same day, never works through one.
pub proof fn day_worker_is_never_kept_up(hours: Hours, shift: LocalShift, span: Span) {
  require every window in hours.windows {
    0 < since_midnight(window.from) < since_midnight(window.until)
  }

  require shift.spans.has(span) and span.start < span.end
  claim if hours.contain(shift) { day_of(span.start) == day_of(span.end - 1) }

  midnight = day_of(span.end - 1) * minutes_per_day
  if span.start < midnight {
    prove every window in hours.windows { not is_open(window, midnight) }
  }
}
