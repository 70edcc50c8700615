// How times and amounts are written. Clocks have 24 hours, since a shift may start at any of them.
import locale
import time
import ../../share/campaign { Drift, ShiftLength, Timing }
import ../../share/clock { LocalShift, day_of, minute_of_day, weekday_of }

// "Mar 2"
pub fn short_date(day: Int) -> Text { locale.date(time.Date.from_day_number(day), :month_and_day) }

// "Tue, Mar 2"
pub fn shift_date(shift: LocalShift) -> Text {
  day = day_of(shift.start())
  "{weekday_of(day).label}, {short_date(day)}"
}

// "09:00–15:00", or "21:00–03:00 next day"
pub fn shift_times(shift: LocalShift) -> Text {
  overnight = if day_of(shift.end() - 1) > day_of(shift.start()) { " next day" } else { "" }
  "{clock_time(shift.start())}–{clock_time(shift.end())}{overnight}"
}

fn clock_time(minute: Int) -> Text {
  "{(minute_of_day(minute) / 60).zero_pad(2)}:{(minute_of_day(minute) % 60).zero_pad(2)}"
}

// "Los Angeles time"
pub fn zone_time(zone: Str) -> Text {
  city = zone.cut_last('/').1 else return zone
  "{city.replace("_", " ")} time"
}

// "90 days · 8 h shifts · 40 min later each day"
pub fn timing(of: Timing) -> Text {
  "{days(of.day_count)} · {length(of.length)} shifts · {drift(of.drift)} later each day"
}

fn drift(amount: Drift) -> Text {
  if amount.seconds == 0 {
    "{amount.minutes} min"
  } else {
    "{amount.minutes} min {amount.seconds} s"
  }
}

fn length(amount: ShiftLength) -> Text {
  if amount.minutes == 0 { "{amount.hours} h" } else { "{amount.hours} h {amount.minutes} min" }
}

pub fn days(count: Int) -> Text { count.with_noun("day", "days") }
