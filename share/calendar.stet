import ./clock { LocalShift }

// A campaign's shifts as the clocks in `zone` show them. The first `begun` of them have started.
pub data Calendar { zone: Text, shifts: List<LocalShift>, begun: Size }

pub fn Calendar.days_left(self) -> Int { @shifts.size - @begun }
