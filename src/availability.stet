// Which of a campaign's days a planner could work.
import tzdata
import zone { Zone }
import ../share/hours { Hours }
import ./shifts { Shift }
import ./zones

// The brief's main rule: at every instant of the shift, the planner's own clocks show a time at
// which they're free.
pub spec fn contain_all_of(hours: Hours, shift: Shift) -> Bool {
  opaque

  tzdata.load(hours.zone) is some(place) and every moment: Moment {
    if shift.starts <= moment < shift.ends { hours.are_free_at(shifts.minute_shown(place, moment)) }
  }
}

// For each day, whether these hours contain its entire shift.
pub fn workable_days(hours: Hours, all_shifts: [Shift]) -> List<Bool> {
  claim result.size == all_shifts.size
  claim every day in 0..result.size { result[day] == contain_all_of(hours, all_shifts[day]) }

  place = zones.saved(hours.zone)
  var days = List<Bool>()
  for shift in all_shifts { days.push(is_workable(hours, place, shift)) }
  days
}

fn is_workable(hours: Hours, place: Zone, shift: Shift) -> Bool {
  proved require identical(tzdata.load(hours.zone), some(place))
  claim result == contain_all_of(hours, shift)

  hours.contain(shift.on_clocks(place))
}
