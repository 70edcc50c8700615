import ../share/clock { Weekday }
import ../share/hours { TimeOff, WorkWindow }
import ./helpers/samples { daily, date, day_numbers, jezero, window }

// The days of Jezero that fit. samples.tests lists its shifts.
fn fitting(hours: Hours, shifts_off: [Shift] = []) -> List<Int> {
  day_numbers(workable_days(SavedHours { details: hours, shifts_off }, shifts.of(jezero().timing)))
}

test "a shift may fill the hours exactly, but not overrun them by a minute" {
  expect fitting(daily("09:00", "18:00")) == [1, 2]
  expect fitting(daily("09:01", "18:00")) == [2]
  expect fitting(daily("09:00", "17:59")) == [1]
}

test "a shift that crosses midnight needs hours that do" {
  expect fitting(daily("18:00", "00:00")) == [4]
  expect fitting(daily("18:00", "02:59")) == [4]
  expect fitting(daily("18:00", "06:00")) == [4, 5, 6]
}

test "being free at both ends of a shift isn't enough" {
  expect fitting(daily("00:30", "23:30")) == [1, 2, 3, 7, 8]
}

test "hours that end when they begin last all day" {
  from = each("00:00", "13:00")
  expect fitting(daily(from, from)).size == 8
}

test "windows that touch are joined, in any order" {
  expect fitting(Hours {
    zone: "UTC",
    windows: [window("00:00", "03:00"), window("21:00", "00:00")],
  }) == [5]

  expect fitting(Hours {
    zone: "UTC",
    windows: [window("00:01", "03:00"), window("21:00", "00:00")],
  }).is_empty()
}

test "a night belongs to the weekday on which it begins" {
  (weekday, days) = each((Weekday.friday, [4]), (Weekday.saturday, [5]), (Weekday.sunday, [6]))
  night = WorkWindow { ..window("18:00", "06:00"), weekdays: [weekday] }
  expect fitting(Hours { zone: "UTC", windows: [night] }) == days
}

test "time off rules out a shift that runs into it, but not one that stops at midnight" {
  (day_off, days) = each(
    ("2027-03-06", [1, 2, 3, 4, 6, 7, 8]),
    ("2027-03-07", [1, 2, 3, 4, 6, 7, 8]),
    ("2027-03-08", [1, 2, 3, 4, 5, 7, 8]),
  )

  off = TimeOff { id: 1, first: date(day_off), last: date(day_off) }
  expect fitting(Hours { ..daily("00:00", "00:00"), time_off: [off] }) == days
}

test "a shift off rules out any shift that has a minute in it, whatever the zone" {
  (minutes_later, days) = each<(Int, List<Int>)>(
    (0, [1, 2, 3, 4, 6, 7, 8]),
    (359, [1, 2, 3, 4, 6, 7, 8]),
    (-359, [1, 2, 3, 4, 6, 7, 8]),
    (360, [1, 2, 3, 4, 5, 6, 7, 8]),
    (-360, [1, 2, 3, 4, 5, 6, 7, 8]),
  )

  (fifth, moved) = (shifts.of(jezero().timing)[4], 1m * minutes_later)
  off = Shift { starts: fifth.starts + moved, ends: fifth.ends + moved }
  expect fitting(Hours { ..daily("00:00", "00:00"), zone: each("UTC", "Asia/Tokyo") }, [off])
    == days
}

test "a shift off may be inside one shift, or reach into two" {
  (all, always) = (shifts.of(jezero().timing), daily("00:00", "00:00"))
  inside = Shift { starts: all[0].starts + 1h, ends: all[0].starts + 61m }
  across = Shift { starts: all[2].ends - 1m, ends: all[3].starts + 1m }
  expect fitting(always, [across, inside]) == [2, 5, 6, 7, 8]
}

test "hours are on the planner's own clocks" {
  expect fitting(Hours { ..daily("09:00", "18:00"), zone: "Asia/Tokyo" }) == [6, 7]
}

type HalfHour = Int where 0 <= it < 48

fn at_half_hour(count: HalfHour) -> Text {
  "{(count / 2).zero_pad(2)}:{(count % 2 * 30).zero_pad(2)}"
}

test "on a night when the clocks change, it agrees with reading them every minute" (
  from: HalfHour,
  until: HalfHour,
  start: HalfHour,
  length: HalfHour,
) {
  hours = Hours { ..daily(at_half_hour(from), at_half_hour(until)), zone: "Europe/Madrid" }
  place = zones.saved(hours.zone)
  for eve in ["2027-03-27", "2027-10-30"] {
    starts = date(eve).start_of_day() + 16h + 15m * start
    minutes = (length + 1) * 15
    var is_free = true
    for minute in 0..minutes {
      shown = place.to_local(starts + 1m * minute).time
      slot = shown.hour * 2 + shown.minute / 30
      is_free = is_free
        and if from < until { from <= slot < until } else { slot >= from or slot < until }
    }

    expect workable_days(SavedHours { details: hours }, [
      Shift { starts, ends: starts + 1m * minutes },
    ]) == [is_free]
  }
}
