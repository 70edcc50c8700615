import ./clock { LocalShift }

// A campaign's shifts as the clocks in `zone` show them. The first `begun` of them have started.
pub data Calendar { zone: Text, shifts: List<LocalShift>, begun: Size }

pub fn Calendar.days_left(self) -> Int { @shifts.size - @begun }

// `days` has a value for each day. This counts those to come that have the one that's wanted.
pub fn Calendar.count_to_come<T: Equal>(self, days: [T], wanted: T) -> Int {
  days[min(@begun, days.size)..].count(day => day == wanted)
}
