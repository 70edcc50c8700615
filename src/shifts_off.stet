// Taking one shift off, and canceling that. It's saved with the planner's hours, so it's as private
// as they are, and is deleted with them.
import calls
import server/backend { Now, Tx, User }
import server/private_rows { Private }
import ../share/clock { LocalShift }
import ./access
import ./qualifying
import ./rosters
import ./shifts { Shift }
import ./state { State }
import ./zones

// `local` is the shift on the planner's own clocks.
pub data ShiftOff { shift: Shift, local: LocalShift }

// Those that haven't begun, with the soonest first.
export query mine(user: User, now: Now, db: State, id: Text) -> List<ShiftOff> {
  saved = access.own_hours(db, user, id) else return []
  place = zones.saved(saved.details.zone)
  saved.shifts_off
    .filter(shift => now < shift.starts)
    .sorted_by(shift => shift.starts)
    .map(shift => ShiftOff { shift, local: shift.on_clocks(place) })
}

// The day becomes open, unless the partner can work it. `shown` is its shift as the planner saw it.
export mutation take_off(
  user: User,
  edit db: State,
  edit tx: Tx,
  id: Text,
  day: Size,
  shown: Shift,
) {
  me = access.acting_planner(db, tx, id)
  schedule = access.find_schedule(db, id, tx.now)
  schedule.check_to_come(day)
  schedule.check_unmoved(day, shown)
  if db.stand_ins.has((id, me.id, day)) {
    fail calls.invalid("You're standing in on day {day + 1}, so release it instead.")
  }

  if not qualifying.has_own_seat(db, id, me.id, day) {
    fail calls.invalid("Day {day + 1} isn't yours.")
  }

  var saved = access.own_hours(db, user, id) else panic("a planner has hours")
  saved.shifts_off.push(shown)
  db.hours.put((id, me.id), Private(me.id, saved))
  rosters.replan(edit db, schedule, me.id)
}

// This goes by its time and not by a day, since a lead may have moved the shifts.
export mutation cancel(user: User, edit db: State, edit tx: Tx, id: Text, shift: Shift) {
  me = access.acting_planner(db, tx, id)
  var saved = access.own_hours(db, user, id) else panic("a planner has hours")
  if not saved.shifts_off.has(shift) {
    fail calls.invalid("You don't have that shift off. It may have been canceled already.")
  }

  if shift.starts <= tx.now { fail calls.invalid("That shift off has already begun.") }
  saved.shifts_off.retain(off => off != shift)
  db.hours.put((id, me.id), Private(me.id, saved))
  rosters.replan(edit db, access.find_schedule(db, id, tx.now), me.id)
}
