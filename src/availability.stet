// Which of a campaign's days a planner could work.
import tzdata
import zone { Zone }
import ../share/hours { Hours }
import ./shifts { Shift }
import ./state { SavedHours }
import ./zones

// The brief's main rule: at every instant of the shift, the planner's own clocks show a time at
// which they're free, and they aren't in a shift that they've taken off.
pub spec fn is_workable_spec(saved: SavedHours, shift: Shift) -> Bool {
  opaque

  is_free_throughout(saved.details, shift)
    and every off in saved.shifts_off { not shift.overlaps(off) }
}

spec fn is_free_throughout(hours: Hours, shift: Shift) -> Bool {
  tzdata.load(hours.zone) is some(place) and every moment: Moment {
    if shift.starts <= moment < shift.ends { hours.are_free_at(shifts.minute_shown(place, moment)) }
  }
}

// For each day, whether these hours contain its entire shift.
pub fn workable_days(saved: SavedHours, all_shifts: [Shift]) -> List<Bool> {
  claim result.size == all_shifts.size
  claim every day in 0..result.size { result[day] == is_workable_spec(saved, all_shifts[day]) }

  place = zones.saved(saved.details.zone)
  var days = List<Bool>()
  for shift in all_shifts { days.push(is_workable(saved, place, shift)) }
  days
}

fn is_workable(saved: SavedHours, place: Zone, shift: Shift) -> Bool {
  proved require identical(tzdata.load(saved.details.zone), some(place))
  claim result == is_workable_spec(saved, shift)

  saved.details.contain(shift.on_clocks(place))
    and not saved.shifts_off.any(off => shift.overlaps(off))
}
