// The days that planners and stand-ins worked in partnerships that have ended.
import ./rosters
import ./sharing { Taker }
import ./shifts
import ./state { PairKey, State, WorkKey, WorkedDays }
import ./worked_rules { has_worked, is_kept, is_on_roster }

// Keeps the shifts that have begun on this planner's roster, which is about to be deleted.
pub fn keep(edit db: State, id: Str, planner_id: Str, now: Moment) {
  claim identical(db, State { ..old db, worked: db.worked })
  claim db.worked.has_same_origin(old db.worked)
  claim every key: WorkKey {
    if key.0 == id and key.1 == planner_id {
      every day: Size { is_kept(db, key, day) == has_worked(old db, key, day, now) }
    } else {
      identical(db.worked.row(key), (old db).worked.row(key))
    }
  }

  partner_id = db.partners.get((id, planner_id)) else panic("a planner's partner has a partner")
  campaign = db.campaigns.get(id) else panic("a pair has a campaign")
  specialty = db.specialties.get((id, planner_id)) else panic("a partner has a specialty")
  roster =
    db.rosters.get(rosters.key_of(id, planner_id, partner_id)) else panic("a pair has a roster")
  mine = if planner_id < partner_id { Taker.first } else { Taker.second }
  key = (id, planner_id, specialty)
  var days = db.worked.get(key)?.days else []
  for day in 0..shifts.count_begun(shifts.of(campaign.details.timing), now) {
    invariant every other: Size {
      days.has(other)
        == (is_kept(db, key, other) or (other < day and is_on_roster(db, key, other, now)))
    }

    if roster.takers[day] == mine { days.push(day) }
  }

  if not days.is_empty() { db.worked.put(key, WorkedDays { days }) }
}

// Keeps the shifts that have begun for this pair's stand-ins, and releases the rest.
pub fn keep_for_stand_ins(edit db: State, pair: PairKey, now: Moment) {
  (id, first_id, second_id) = pair
  campaign = db.campaigns.get(id) else panic("a pair has a campaign")
  begun = shifts.count_begun(shifts.of(campaign.details.timing), now)
  for key in db.stand_ins.all().under(id).keys() {
    row = db.stand_ins.get(key) else continue
    if row.first_id != first_id or row.second_id != second_id { continue }
    if key.2 < begun { keep_day(edit db, (id, key.1, row.specialty), key.2) }
    db.stand_ins.remove(key)
  }
}

fn keep_day(edit db: State, key: WorkKey, day: Size) {
  var days = db.worked.get(key)?.days else []
  days.push(day)
  db.worked.put(key, WorkedDays { days })
}
