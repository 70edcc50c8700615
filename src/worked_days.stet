// The days that planners worked in partnerships that have ended.
import ./access
import ./rosters
import ./sharing { Taker }
import ./state { State, WorkedDays }
import ./worked_rules { is_kept, is_on_roster }

// Adds the shifts that have begun on this planner's roster, which is about to be deleted.
pub fn keep(edit db: State, id: Str, planner_id: Str, partner_id: Str, now: Moment) {
  specialty = db.specialties.get((id, planner_id)) else panic("a partner has a specialty")
  roster =
    db.rosters.get(rosters.key_of(id, planner_id, partner_id)) else panic("a pair has a roster")
  mine = if planner_id < partner_id { Taker.first } else { Taker.second }
  key = (id, planner_id, specialty)
  var days = db.worked.get(key)?.days else []
  for day in 0..access.find_schedule(db, id, now).begun {
    if roster.takers[day] == mine { days.push(day) }
  }

  if not days.is_empty() { db.worked.put(key, WorkedDays { days }) }
}
