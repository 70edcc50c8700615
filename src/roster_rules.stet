// What the rules about rosters in state.stet mean.
import ../share/campaign { Timing }
import ./access
import ./rosters
import ./rules
import ./sharing { Taker }
import ./shifts { Shift }
import ./state { campaign_of, PairKey, State }

// ## For the proofs

// This pair has a roster, whose days to come fit the hours that they've saved.
pub spec fn is_fitting_spec(db: State, key: PairKey, now: Moment) -> Bool {
  (id, first_id, second_id) = key
  roster = db.rosters.row(key) else return false
  campaign = db.campaigns.row(id) else return false
  all = shifts.of(campaign.details.timing)
  (first, second) = (access.saved_hours(db, id, first_id), access.saved_hours(db, id, second_id))
  rosters.takers_fit(roster.takers, all, shifts.count_begun(all, now), first, second)
}

// A day's shift and who took it, if it has begun and wasn't left open.
pub spec fn worked_on(db: State, key: PairKey, day: Size, now: Moment) -> (Shift, Taker)? {
  taker = rosters.taker_on(db, key, day)
  if taker == :nobody { return none }
  campaign = try db.campaigns.row(campaign_of(key))
  shift = try shifts.on_day(campaign.details.timing, day)
  if shift.starts <= now { (shift, taker) } else { none }
}

pub spec fn is_past_kept_spec(before: State, after: State, key: PairKey, now: Moment) -> Bool {
  every day: Size {
    worked_on(before, key, day, now) == worked_on(after, key, day, now)
  }
}

// `timing` has each shift that this pair has worked, on the same day and at the same time.
pub spec fn keeps_worked_shifts_spec(timing: Timing, db: State, key: PairKey, now: Moment) -> Bool {
  every day: Size {
    if worked_on(db, key, day, now) is some((shift, _)) { shifts.on_day(timing, day) == shift }
  }
}

// If `all_affected` passes over a roster, then nothing that the roster depends on has changed.
// Nothing calls this.
pub fn is_passed_over(before: State, after: State, key: PairKey) -> Bool {
  claim if result
      and after.rosters.has_same_origin(before.rosters)
      and after.hours.has_same_origin(before.hours)
      and after.campaigns.has_same_origin(before.campaigns)
      and rules.is_sound(after)
      and after.rosters.row(key) is not none {
    (id, first_id, second_id) = key
    after.rosters.row(key) == before.rosters.row(key)
      and after.campaigns.row(id) == before.campaigns.row(id)
      and after.hours.row((id, first_id)) == before.hours.row((id, first_id))
      and after.hours.row((id, second_id)) == before.hours.row((id, second_id))
  }

  all_affected(before, after, tested => tested != key)
}

pub proof fn time_spoils_no_roster(db: State, key: PairKey, now: Moment, later: Moment) {
  require is_fitting_spec(db, key, now) and now <= later
  claim is_fitting_spec(db, key, later)
}

// Any roster that's left is as it was, and so are its planners' hours.
pub spec fn only_removes(before: State, after: State) -> Bool {
  every key: PairKey {
    if after.rosters.row(key) is not none {
      (id, first_id, second_id) = key
      identical(after.rosters.row(key), before.rosters.row(key))
        and identical(after.hours.row((id, first_id)), before.hours.row((id, first_id)))
        and identical(after.hours.row((id, second_id)), before.hours.row((id, second_id)))
    }
  }
}

// ## The checks on each change
// state.stet proves that every change passes them.

pub fn days_fit_hours(before: State, after: State, now: Moment) -> Bool {
  all_affected(before, after, key => is_fitting(after, key, now))
}

pub fn past_is_fixed(before: State, after: State, now: Moment) -> Bool {
  claim if rules.is_sound(after) and every key: PairKey {
    after.rosters.row(key) is none or is_past_kept_spec(before, after, key, now)
  } {
    result
  }

  all_affected(before, after, key => is_past_kept(before, after, key, now))
}

// This goes by the rosters from before the change, so deleting them is no way round it.
pub fn worked_shifts_stay_put(before: State, after: State, now: Moment) -> Bool {
  after.campaigns.all_changes(before.campaigns, (id, _, campaign) => {
    timing = campaign?.details.timing else return true
    before.rosters.all().under(id).keys().all(key => keeps_worked_shifts(timing, before, key, now))
  })
}

fn keeps_worked_shifts(timing: Timing, db: State, key: PairKey, now: Moment) -> Bool {
  claim result == keeps_worked_shifts_spec(timing, db, key, now)

  all = shifts.of(timing)
  for day, past in worked(db, key, now) {
    if past is some((shift, _)) and all.get(day) != shift { return false }
  }

  true
}

// Each of this pair's days stays with its planner, if they can still work it.
pub fn keeps_days_that_fit(before: State, after: State, key: PairKey, now: Moment) -> Bool {
  claim if access.find_schedule(before, campaign_of(key), now) returns planned {
    result == rosters.keeps_days_that_fit_spec(before, after, planned, key)
  }

  (id, first_id, second_id) = key
  schedule = access.find_schedule(before, id, now) catch _ { return false }
  was = before.rosters.get(key)?.takers else []
  is_now = after.rosters.get(key)?.takers else []
  first_can = access.workable_days(before, schedule, first_id)
  second_can = access.workable_days(before, schedule, second_id)
  for day in 0..schedule.shifts.size {
    taker = was.get(day) else :nobody
    does_fit = (taker == :first and first_can[day]) or (taker == :second and second_can[day])
    if does_fit and is_now.get(day) != taker { return false }
  }

  true
}

// Tests each roster that's saved after the change, if it, its hours or its campaign have changed.
fn all_affected(before: State, after: State, holds: fn(PairKey) -> Bool) -> Bool {
  after.rosters.all_changes(before.rosters, (key, _, roster) => roster is none or holds(key))
    and after.hours.all_changes(before.hours, ((id, planner_id), _, _) => {
      partner_id = after.partners.get((id, planner_id)) else return true
      holds(rosters.key_of(id, planner_id, partner_id))
    })
    and (after.campaigns.all_changes(before.campaigns, (_, _, _) => false)
      or after.rosters.all().keys().all(key => {
        (id, ..) = key
        before.campaigns.get(id) == after.campaigns.get(id) or holds(key)
      }))
}

pub fn is_fitting(db: State, key: PairKey, now: Moment) -> Bool {
  claim result == is_fitting_spec(db, key, now)

  (id, first_id, second_id) = key
  schedule = access.find_schedule(db, id, now) catch _ { return false }
  takers = db.rosters.get(key)?.takers else []
  if takers.size != schedule.shifts.size { return false }

  first_can = access.workable_days(db, schedule, first_id)
  second_can = access.workable_days(db, schedule, second_id)
  for day in schedule.begun..takers.size {
    is_right = match takers[day] {
      :first => first_can[day]
      :second => second_can[day]
      :nobody => not first_can[day] and not second_can[day]
    }

    if not is_right { return false }
  }

  true
}

fn is_past_kept(before: State, after: State, key: PairKey, now: Moment) -> Bool {
  claim result == is_past_kept_spec(before, after, key, now)

  (was, is_now) = (worked(before, key, now), worked(after, key, now))
  for day in 0..max(was.size, is_now.size) {
    if (was.get(day) else none) != (is_now.get(day) else none) { return false }
  }

  true
}

pub fn has_pair_worked(db: State, key: PairKey, now: Moment) -> Bool {
  claim result == any day: Size { worked_on(db, key, day, now) is not none }

  worked(db, key, now).any(day => day is not none)
}

pub fn worked(db: State, key: PairKey, now: Moment) -> List<(Shift, Taker)?> {
  claim every day: Size { (result.get(day) else none) == worked_on(db, key, day, now) }

  roster = db.rosters.get(key) else return []
  campaign = db.campaigns.get(campaign_of(key)) else return []
  all = shifts.of(campaign.details.timing)
  List.filled_by(all.size, day => {
    taker = roster.takers.get(day) else :nobody
    if all[day].starts <= now and taker != :nobody { some((all[day], taker)) } else { none }
  })
}
