// When each of a campaign's shifts is, and what the clocks in any place show during it. Days are
// numbered from 0 in the code, and from 1 on the page.
import zone { LocalTime, Zone }
import ../share/calendar { Calendar }
import ../share/campaign { Timing }
import ../share/clock { LocalShift, Span }
import ./zones

pub data Shift { starts: Moment, ends: Moment }

// Mars doesn't keep summer time, so the shifts are evenly spaced whatever the clocks do.
pub fn of(timing: Timing) -> List<Shift> {
  claim result.size == timing.day_count

  first = first_start(timing)
  drift_seconds = timing.drift.minutes * 60 + timing.drift.seconds
  length = 1h * timing.length.hours + 1m * timing.length.minutes
  List.filled_by(timing.day_count, day => {
    starts = first + 1m * minutes_after_first(day, drift_seconds)
    Shift { starts, ends: starts + length }
  })
}

// Each start is rounded by itself, so that the error doesn't grow from day to day.
fn minutes_after_first(day: Size, drift_seconds: Size) -> Int {
  claim -30 <= result * 60 - day * (24 * 60 * 60 + drift_seconds) <= 30

  (day * (86_400 + drift_seconds) + 30) / 60
}

fn first_start(timing: Timing) -> Moment {
  match find_first_start(timing) {
    :unique(moment) | :ambiguous(moment, _) | :skipped(_, moment) => moment
  }
}

// Whether the clocks jump over the time at which the campaign is said to start.
pub fn is_start_skipped(timing: Timing) -> Bool { find_first_start(timing) is :skipped(_, _) }

fn find_first_start(timing: Timing) -> zone.LocalResult {
  zones.saved(timing.zone)
    .to_moment(LocalTime { date: timing.first_date, time: timing.first_start })
}

// How many shifts have begun, which is also the number of the first day that's still to come.
pub fn count_begun(shifts: [Shift], now: Moment) -> Size {
  claim result <= shifts.size

  shifts.count(shift => shift.starts <= now)
}

pub fn calendar_in(zone_name: Str, shifts: [Shift], now: Moment) -> Calendar {
  place = zones.saved(zone_name)
  Calendar {
    zone: zone_name,
    shifts: shifts.map(shift => shift.on_clocks(place)),
    begun: count_begun(shifts, now),
  }
}

pub fn Shift.on_clocks(self, place: Zone) -> LocalShift {
  var spans = List<Span>(), at = @starts
  loop {
    until = min(place.next_change(at) else @ends, @ends)
    offset_seconds = place.offset_at(at).seconds
    spans.push(Span {
      start: local_minute(at, offset_seconds),
      end: local_minute(until, offset_seconds),
    })

    if until == @ends { return LocalShift { spans } }
    at = until
  }
}

fn local_minute(moment: Moment, offset_seconds: Int) -> Int {
  (moment.ms().floor_div(1000) + offset_seconds).floor_div(60)
}
