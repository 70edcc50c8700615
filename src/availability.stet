// Which of a campaign's days a planner could work.
import ../share/hours { Hours }
import ./shifts { Shift }
import ./zones

// For each day, whether these hours contain its entire shift.
pub fn workable_days(hours: Hours, all_shifts: [Shift]) -> List<Bool> {
  claim result.size == all_shifts.size

  place = zones.saved(hours.zone)
  all_shifts.map(shift => hours.contain(shift.on_clocks(place)))
}
