// What the rules about rosters in state.stet mean.
import ./access
import ./rosters
import ./sharing { Taker }
import ./shifts { Shift }
import ./state { PairKey, State }

pub fn days_fit_hours(before: State, after: State, now: Moment) -> Bool {
  all_affected(before, after, key => fits(after, key, now) catch _ { false })
}

pub fn past_is_fixed(before: State, after: State, now: Moment) -> Bool {
  all_affected(before, after, key => (worked(before, key, now) == worked(after, key, now)) catch _ {
    false
  })
}

// Tests each roster that's saved after the change, if it, its hours or its campaign have changed.
fn all_affected(before: State, after: State, holds: fn(PairKey) -> Bool) -> Bool {
  after.rosters.all_changes(before.rosters, (key, _, roster) => roster is none or holds(key))
    and after.hours.all_changes(before.hours, ((id, planner_id), _, _) => {
      partner_id = after.partners.get((id, planner_id)) else return true
      holds(rosters.key_of(id, planner_id, partner_id))
    })
    and after.campaigns.all_changes(before.campaigns, (id, _, _) => {
      after.rosters.all().under(id).keys().all(key => holds(key))
    })
}

fn fits(db: State, key: PairKey, now: Moment) -> Bool {
  (id, first_id, second_id) = key
  schedule = access.find_schedule(db, id, now)
  takers = db.rosters.get(key)?.takers else []
  if takers.size != schedule.shifts.size { return false }

  first_can = access.workable_days(db, schedule, first_id)
  second_can = access.workable_days(db, schedule, second_id)
  for day in schedule.begun..takers.size {
    is_right = match takers[day] {
      :first => first_can[day]
      :second => second_can[day]
      :nobody => not first_can[day] and not second_can[day]
    }

    if not is_right { return false }
  }

  true
}

// The shifts that a pair has begun, and who took each.
pub fn worked(db: State, key: PairKey, now: Moment) -> List<(Shift, Taker)> {
  takers = db.rosters.get(key)?.takers else return []
  schedule = access.find_schedule(db, key.0, now)
  var found = List<(Shift, Taker)>()
  for day, taker in takers {
    if day < schedule.begun and taker != :nobody { found.push((schedule.shifts[day], taker)) }
  }

  found
}
