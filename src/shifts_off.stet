// Taking one shift off. It's saved with the planner's hours, so it's as private as they are, and is
// deleted with them.
import calls
import server/backend { Tx, User }
import server/private_rows { Private }
import ./access
import ./qualifying
import ./rosters
import ./shifts { Shift }
import ./state { State }

// The day becomes open, unless the partner can work it. `shown` is its shift as the planner saw it.
export mutation take_off(
  user: User,
  edit db: State,
  edit tx: Tx,
  id: Text,
  day: Size,
  shown: Shift,
) {
  me = access.acting_planner(db, tx, id)
  schedule = access.find_schedule(db, id, tx.now)
  schedule.check_to_come(day)
  schedule.check_unmoved(day, shown)
  if db.stand_ins.has((id, me.id, day)) {
    fail calls.invalid("You're standing in on day {day + 1}, so release it instead.")
  }

  if not qualifying.has_own_seat(db, id, me.id, day) {
    fail calls.invalid("Day {day + 1} isn't yours.")
  }

  var saved = access.own_hours(db, user, id) else panic("a planner has hours")
  saved.shifts_off.push(shown)
  db.hours.put((id, me.id), Private(me.id, saved))
  rosters.replan(edit db, schedule, me.id)
}
