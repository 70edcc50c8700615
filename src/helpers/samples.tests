// Values that the tests share.
import time
import ../../share/campaign { CalendarDate, Campaign, ClockTime, Drift, ShiftLength, Timing }
import ../../share/clock { Weekday }
import ../../share/hours { Hours, WorkWindow }
import ../shifts { Shift }

pub fn date(text: Str) -> CalendarDate { time.Date.parse(text) else panic("not a date") }
pub fn at(text: Str) -> ClockTime { time.TimeOfDay.parse(text) else panic("not a time") }

// Eight shifts of six hours, which go once round the clock. A scene starts the day before them.
//
//     1  Tue Mar 2  09:00–15:00      5  Sat Mar 6   21:00–03:00
//     2  Wed Mar 3  12:00–18:00      6  Mon Mar 8   00:00–06:00
//     3  Thu Mar 4  15:00–21:00      7  Tue Mar 9   03:00–09:00
//     4  Fri Mar 5  18:00–00:00      8  Wed Mar 10  06:00–12:00
pub fn jezero() -> Campaign {
  timing = Timing {
    zone: "UTC",
    first_date: date("2027-03-02"),
    first_start: at("09:00"),
    drift: Drift { minutes: 180, seconds: 0 },
    length: ShiftLength { hours: 6, minutes: 0 },
    day_count: 8,
  }

  Campaign { name: "Jezero", specialties: ["Mobility", "Arm"], timing }
}

// Four shifts of eight hours, which all fit between 06:00 and 22:00.
//
//     1  Mar 10  09:00–17:00      3  Mar 12  10:20–18:20
//     2  Mar 11  09:40–17:40      4  Mar 13  11:00–19:00
pub fn meridiani() -> Campaign {
  timing = Timing {
    zone: "UTC",
    first_date: date("2027-03-10"),
    first_start: at("09:00"),
    drift: Drift { minutes: 40, seconds: 0 },
    length: ShiftLength { hours: 8, minutes: 0 },
    day_count: 4,
  }

  Campaign { name: "Meridiani", specialties: ["Mobility", "Arm"], timing }
}

// Six shifts of eight hours, which move from the day into the night.
//
//     1  Mar 10  08:00–16:00      4  Mar 13  14:00–22:00
//     2  Mar 11  10:00–18:00      5  Mar 14  16:00–00:00
//     3  Mar 12  12:00–20:00      6  Mar 15  18:00–02:00
pub fn gusev() -> Campaign {
  timing = Timing {
    zone: "UTC",
    first_date: date("2027-03-10"),
    first_start: at("08:00"),
    drift: Drift { minutes: 120, seconds: 0 },
    length: ShiftLength { hours: 8, minutes: 0 },
    day_count: 6,
  }

  Campaign { name: "Gusev", specialties: ["Mobility", "Arm"], timing }
}

// Six shifts of eight hours, which all cross midnight.
//
//     1  Mar 10  20:00–04:00      4  Mar 13  22:00–06:00
//     2  Mar 11  20:40–04:40      5  Mar 14  22:40–06:40
//     3  Mar 12  21:20–05:20      6  Mar 15  23:20–07:20
pub fn elysium() -> Campaign {
  timing = Timing { ..meridiani().timing, first_start: at("20:00"), day_count: 6 }
  Campaign { name: "Elysium", specialties: ["Mobility"], timing }
}

// Elysium's shift on this day, which is numbered from 1.
pub fn shift_on(day: Size) -> Shift { shifts.of(elysium().timing)[day - 1] }

pub fn window(from: Str, until: Str) -> WorkWindow {
  WorkWindow { id: 1, weekdays: Weekday.all[..], from: at(from), until: at(until) }
}

pub fn daily(from: Str, until: Str) -> Hours {
  Hours { zone: "UTC", windows: [window(from, until)] }
}

// Jezero's shifts start and end on multiples of three hours, so drawn hours count in those.
pub type Slot = Int where 0 <= it < 8

pub fn between(from: Slot, until: Slot) -> Hours {
  daily("{(from * 3).zero_pad(2)}:00", "{(until * 3).zero_pad(2)}:00")
}

// The days that are true, numbered as they are on the page.
pub fn day_numbers(days: [Bool]) -> List<Int> {
  var numbers = List<Int>()
  for day, is_true in days {
    if is_true { numbers.push(day + 1) }
  }

  numbers
}

// Reads a pattern such as "xx.", in which x is a day that someone can work.
pub fn days(pattern: Str) -> List<Bool> { pattern.bytes.map(mark => mark == 'x') }
