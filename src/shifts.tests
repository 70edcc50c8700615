import ../share/campaign { Drift, ShiftLength }
import ./helpers/samples { at, date, jezero }

fn starts(timing: Timing) -> List<Text> {
  place = zones.saved(timing.zone)
  of(timing).map(shift => place.format("%b %-d %H:%M", shift.starts))
}

fn in_pasadena(first_date: Str, first_start: Str) -> Timing {
  Timing {
    ..jezero().timing,
    zone: "America/Los_Angeles",
    first_date: date(first_date),
    first_start: at(first_start),
    drift: Drift { minutes: 40, seconds: 0 },
  }
}

// The first shift's spans, in hours since midnight on its date.
fn first_spans(timing: Timing) -> List<(Int, Int)> {
  midnight = timing.first_date.day_number() * 1440
  local = of(timing)[0].on_clocks(zones.saved(timing.zone))
  local.spans.map(span => ((span.start - midnight) / 60, (span.end - midnight) / 60))
}

test "no shift starts on the date that the drift jumps over" {
  expect starts(jezero().timing)[3..7]
    == ["Mar 5 18:00", "Mar 6 21:00", "Mar 8 00:00", "Mar 9 03:00"]
}

test "a drift's seconds add up" {
  found =
    starts(Timing { ..jezero().timing, drift: Drift { minutes: 39, seconds: 35 }, day_count: 145 })
  expect found[..3] == ["Mar 2 09:00", "Mar 3 09:40", "Mar 4 10:19"]

  // 144 drifts are exactly 95 hours.
  expect found[144] == "Jul 28 08:00"
}

test "the shift jumps an hour on the clocks when summer time begins" {
  expect starts(in_pasadena("2027-03-13", "09:00"))[..2] == ["Mar 13 09:00", "Mar 14 10:40"]
}

test "a shift is split where the clocks change" {
  expect first_spans(in_pasadena("2027-03-12", "22:00")) == [(22, 28)]
  expect first_spans(in_pasadena("2027-03-13", "22:00")) == [(22, 26), (27, 29)]
  expect first_spans(in_pasadena("2027-11-06", "22:00")) == [(22, 26), (25, 27)]
}

test "a shift that starts or ends just as the clocks change isn't split" {
  expect first_spans(in_pasadena("2027-03-13", "20:00")) == [(20, 26)]
  expect first_spans(in_pasadena("2027-03-14", "03:00")) == [(3, 9)]
}

test "a shift has begun from its first instant" {
  all = of(jezero().timing)
  expect count_begun(all, all[2].starts - 1ms) == 2 and count_begun(all, all[2].starts) == 3
}

test "every shift lasts its hours and minutes" {
  timing = Timing { ..jezero().timing, length: ShiftLength { hours: 7, minutes: 45 } }
  expect of(timing).all(shift => shift.ends - shift.starts == 465m)
}
