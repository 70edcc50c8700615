// The days that planners and stand-ins worked in partnerships that have ended.
import ./campaigns
import ./posts { post_for }
import ./qualifying
import ./rosters
import ./sharing { Taker }
import ./shifts
import ./state { campaign_of, PairKey, StandInKey, State, WorkKey, WorkedDays }
import ./worked_rules { has_stood_in, is_kept, is_on_roster }

// Keeps the shifts that have begun on this planner's roster, which is about to be deleted.
pub fn keep(edit db: State, id: Str, planner_id: Str, now: Moment) {
  claim identical(db, State { ..old db, worked: db.worked })
  claim db.worked.has_same_origin(old db.worked)
  claim every key: WorkKey {
    (campaign_id, worker_id, _) = key
    if campaign_id == id and worker_id == planner_id {
      every day: Size {
        is_kept(db, key, day) == (is_kept(old db, key, day) or is_on_roster(old db, key, day, now))
      }
    } else {
      identical(db.worked.row(key), (old db).worked.row(key))
    }
  }

  partner_id = db.partners.get((id, planner_id)) else panic("a planner's partner has a partner")
  specialty = db.specialties.get((id, planner_id)) else panic("a partner has a specialty")
  roster =
    db.rosters.get(rosters.key_of(id, planner_id, partner_id)) else panic("a pair has a roster")
  mine = if planner_id < partner_id { Taker.first } else { Taker.second }
  key = (id, planner_id, specialty)
  var days = db.worked.get(key)?.days else []
  for day in 0..campaigns.count_begun(db, id, now) {
    invariant every other: Size {
      days.has(other)
        == (is_kept(db, key, other) or (other < day and is_on_roster(db, key, other, now)))
    }

    if roster.takers[day] == mine { days.push(day) }
  }

  if not days.is_empty() { db.worked.put(key, WorkedDays { days }) }
}

// Keeps the shifts that have begun for this pair's stand-ins, and releases the rest.
pub fn keep_for_stand_ins(edit db: State, pair: PairKey, now: Moment) {
  claim identical(db, State { ..old db, worked: db.worked, stand_ins: db.stand_ins })
  claim db.worked.has_same_origin(old db.worked) and db.stand_ins.has_same_origin(old db.stand_ins)
  claim every key: StandInKey {
    (campaign_id, colleague_id, day) = key
    is_theirs = campaign_id == campaign_of(pair)
      and qualifying.stands_in_spec(old db, post_for(pair, colleague_id, day))
    identical(db.stand_ins.row(key), if is_theirs { none } else { (old db).stand_ins.row(key) })
  }

  claim moves_stand_ins_days(old db, db, campaign_of(pair), now)

  (id, first_id, second_id) = pair
  begun = campaigns.count_begun(db, id, now)
  keys = db.stand_ins.all().under(id).keys()
  for done, key in keys {
    invariant moves_stand_ins_days(old db, db, id, now)
    invariant every other: StandInKey {
      (_, other_id, other_day) = other
      is_theirs = keys[..done].has(other)
        and qualifying.stands_in_spec(old db, post_for(pair, other_id, other_day))
      identical(
        db.stand_ins.row(other),
        if is_theirs { none } else { (old db).stand_ins.row(other) },
      )
    }

    row = db.stand_ins.get(key) else continue
    if row.first_id != first_id or row.second_id != second_id { continue }
    (_, colleague_id, day) = key
    if day < begun { keep_day(edit db, (id, colleague_id, row.specialty), day) }
    db.stand_ins.remove(key)
  }
}

spec fn moves_stand_ins_days(before: State, after: State, id: Str, now: Moment) -> Bool {
  every key: WorkKey {
    (campaign_of(key) == id or identical(after.worked.row(key), before.worked.row(key)))
      and every day: Size {
        (is_kept(after, key, day) or has_stood_in(after, key, day, now))
          == (is_kept(before, key, day) or has_stood_in(before, key, day, now))
      }
  }
}

fn keep_day(edit db: State, key: WorkKey, day: Size) {
  var days = db.worked.get(key)?.days else []
  days.push(day)
  db.worked.put(key, WorkedDays { days })
}
