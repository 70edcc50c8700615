// When each of a campaign's shifts is, and what the clocks in any place show during it. Days are
// numbered from 0 in the code, and from 1 on the page.
import tzdata
import zone { LocalTime, Zone }
import ../share/calendar { Calendar }
import ../share/campaign { CalendarDate, ClockTime, Timing }
import ../share/clock { LocalShift, Span }
import ./zones

pub data Shift { starts: Moment, ends: Moment } where starts < ends

pub fn Shift.overlaps(self, other: Shift) -> Bool {
  claim result == any moment: Moment {
    @starts <= moment < @ends and other.starts <= moment < other.ends
  }

  @starts < other.ends and other.starts < @ends
}

// Mars doesn't keep summer time, so the shifts are evenly spaced whatever the clocks do.
pub fn of(timing: Timing) -> List<Shift> {
  claim result.size == timing.day_count
  claim result[0].starts == first_showing(timing.zone, timing.first_date, timing.first_start)
  claim every shift in result {
    shift.ends - shift.starts == 1m * (timing.length.hours * 60 + timing.length.minutes)
  }

  // Each starts on the nearest minute to where 24 hours and the drift, once a day, would put it.
  claim every day in 0..result.size {
    waited = result[day].starts.micros() - result[0].starts.micros()
    exact = day * ((24 * 60 + timing.drift.minutes) * 60 + timing.drift.seconds) * 1_000_000
    waited % 60_000_000 == 0 and -30_000_000 < waited - exact <= 30_000_000
  }

  claim are_in_order(result)
  claim every day: Size { result.get(day) == on_day(timing, day) }

  first = first_showing(timing.zone, timing.first_date, timing.first_start)
    else panic("a zone is checked before it's saved")
  drift_seconds = timing.drift.minutes * 60 + timing.drift.seconds
  length = 1h * timing.length.hours + 1m * timing.length.minutes
  List.filled_by(timing.day_count, day => {
    starts = first + 1m * minutes_after_first(day, drift_seconds)
    Shift { starts, ends: starts + length }
  })
}

// Each is over before the next starts, so nobody is ever needed for two at once.
pub spec fn are_in_order(shifts: [Shift]) -> Bool {
  every day in 1..shifts.size { shifts[day - 1].ends < shifts[day].starts }
}

// One day's shift, for claims. It's none if the campaign has no such day.
pub spec fn on_day(timing: Timing, day: Size) -> Shift? {
  opaque

  if day >= timing.day_count { return none }
  first = try first_showing(timing.zone, timing.first_date, timing.first_start)
  starts = first + 1m * minutes_after_first(day, timing.drift.minutes * 60 + timing.drift.seconds)
  ends = starts + 1m * (timing.length.hours * 60 + timing.length.minutes)
  if starts < ends { Shift { starts, ends } } else { none }
}

// Each start is rounded by itself, so that the error doesn't grow from day to day.
fn minutes_after_first(day: Size, drift_seconds: Size) -> Int {
  claim -30 <= result * 60 - day * (24 * 60 * 60 + drift_seconds) <= 30

  (day * (86_400 + drift_seconds) + 30) / 60
}

// This is none if there's no such zone.
fn first_showing(zone_name: Str, date: CalendarDate, time: ClockTime) -> Moment? {
  spec entered = LocalTime { date, time }

  // If the clocks ever show that date and time, this is when they first do.
  claim if tzdata.load(zone_name) is some(place) {
    result is some(first) and every moment: Moment {
      if place.shows(moment, entered) { place.shows(first, entered) and first <= moment }
    }
  }

  clocks = try tzdata.load(zone_name)
  match clocks.to_moment(LocalTime { date, time }) {
    :unique(moment) | :ambiguous(moment, _) | :skipped(_, moment) => moment
  }
}

// Whether the clocks jump over the time at which the campaign is said to start.
pub fn is_start_skipped(timing: Timing) -> Bool {
  entered = LocalTime { date: timing.first_date, time: timing.first_start }
  zones.saved(timing.zone).to_moment(entered) is :skipped(_, _)
}

// How many shifts have begun, which is also the number of the first day that's still to come.
pub fn count_begun(shifts: [Shift], now: Moment) -> Size {
  claim result <= shifts.size
  claim if are_in_order(shifts) {
    every day in 0..shifts.size { (day < result) == (shifts[day].starts <= now) }
  }

  shifts.count(shift => shift.starts <= now)
}

pub fn calendar_in(zone_name: Str, shifts: [Shift], now: Moment) -> Calendar {
  place = zones.saved(zone_name)
  Calendar {
    zone: zone_name,
    shifts: shifts.map(shift => shift.on_clocks(place)),
    begun: count_begun(shifts, now),
  }
}

// ## Changes to a campaign's timing

// Any time is written differently, even if no shift moves. That's refused once one has been worked.
pub fn edits_more_than_day_count(was: Timing, timing: Timing) -> Bool {
  Timing { ..was, day_count: timing.day_count } != timing
}

// The first instant, the drift or the length changes, so the rosters start afresh. Writing the same
// instant in another zone isn't a correction, and nor is adding days or dropping some from the end.
pub fn is_correction(was: Timing, timing: Timing) -> Bool {
  claim if on_day(was, 0) is some(first) {
    result == (on_day(timing, 0) != first or was.drift != timing.drift)
  }

  first_showing(was.zone, was.first_date, was.first_start)
      != first_showing(timing.zone, timing.first_date, timing.first_start)
    or was.drift != timing.drift
    or was.length != timing.length
}

// The list of shifts changes in any way, so partners are mailed, and a finished campaign may
// resume.
pub fn is_correction_or_new_day_count(was: Timing, timing: Timing) -> Bool {
  was.day_count != timing.day_count or is_correction(was, timing)
}

// A new day count or a rewritten start leaves the days that remain where they were.
pub proof fn only_a_correction_moves_a_shift(was: Timing, timing: Timing) {
  claim if not is_correction(was, timing) {
    every day in 0..timing.day_count {
      on_day(was, day) is none or on_day(was, day) == on_day(timing, day)
    }
  }
}

// If a shift is still to come, it also drops none that has begun.
pub proof fn only_a_correction_changes_the_past(was: Timing, timing: Timing, now: Moment) {
  require not is_correction(was, timing)
  require on_day(timing, timing.day_count - 1) is some(last) and now < last.starts
  claim every day in 0..was.day_count {
    if day < timing.day_count {
      on_day(was, day) == on_day(timing, day)
    } else if on_day(was, day) is some(dropped) {
      now < dropped.starts
    }
  }
}

// ## On the clocks

const micros_per_minute = 60_000_000

// The local minute that the clocks in `place` show at this moment.
pub spec fn minute_shown(place: Zone, moment: Moment) -> Int {
  (moment.micros() + place.offset_at(moment).seconds * 1_000_000).floor_div(60_000_000)
}

spec fn is_shown_during(place: Zone, from: Moment, until: Moment, minute: Int) -> Bool {
  any moment: Moment {
    from <= moment < until and minute_shown(place, moment) == minute
  }
}

// The spans have every minute that the clocks show during the shift, and no others.
pub fn Shift.on_clocks(self, place: Zone) -> LocalShift {
  claim every moment: Moment {
    if @starts <= moment < @ends {
      any span in result.spans { span.start <= minute_shown(place, moment) < span.end }
    }
  }

  claim every span in result.spans {
    every minute in span.start..span.end { is_shown_during(place, @starts, @ends, minute) }
  }

  var spans = List<Span>(), at = @starts
  loop {
    invariant every moment: Moment {
      if @starts <= moment < at {
        any span in spans { span.start <= minute_shown(place, moment) < span.end }
      }
    }

    until = min(place.next_change(at) else @ends, @ends)
    spans.push(steady_span(place, at, until))
    if until == @ends { return LocalShift { spans } }
    at = until
  }
}

// The same for a stretch in which the clocks aren't put forward or back.
fn steady_span(place: Zone, from: Moment, until: Moment) -> Span {
  proved require from < until
  proved require every moment: Moment {
    if from <= moment < until { place.offset_at(moment) == place.offset_at(from) }
  }

  claim every moment: Moment {
    if from <= moment < until { result.start <= minute_shown(place, moment) < result.end }
  }

  claim every minute in result.start..result.end { is_shown_during(place, from, until, minute) }

  offset = place.offset_at(from).seconds * 1_000_000
  start = (from.micros() + offset).floor_div(micros_per_minute)
  end = (until.micros() + offset).ceil_div(micros_per_minute)
  prove every minute in start..end { is_shown_during(place, from, until, minute) } by {
    moment =
      Moment.checked_from_micros(max(from.micros(), minute * micros_per_minute - offset)) else from
    prove from <= moment < until and minute_shown(place, moment) == minute
  }

  Span { start, end }
}
