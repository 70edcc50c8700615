// What the rules about worked days in state.stet mean. While a partnership lasts, its roster and
// its stand-ins say who worked each day. After that, `State.worked` does.
import ../share/campaign { Campaign }
import ./campaigns
import ./qualifying
import ./roster_rules
import ./rosters
import ./shifts
import ./stand_in_rules
import ./state { campaign_of, EntryKey, PairKey, StandInKey, State, WorkKey }

// ## For the proofs

pub spec fn is_kept(db: State, key: WorkKey, day: Size) -> Bool {
  db.worked.row(key) is some(kept) and kept.days.has(day)
}

pub spec fn is_on_roster(db: State, key: WorkKey, day: Size, now: Moment) -> Bool {
  (id, planner_id, specialty) = key
  partner_id = db.partners.row((id, planner_id)) else return false
  (_, taker) = roster_rules.worked_on(db, rosters.key_of(id, planner_id, partner_id), day, now)
    else return false
  db.specialties.row((id, planner_id)) == specialty
    and (taker == :first) == (planner_id < partner_id)
}

pub spec fn has_stood_in(db: State, key: WorkKey, day: Size, now: Moment) -> Bool {
  (id, planner_id, specialty) = key
  db.stand_ins.row((id, planner_id, day))?.specialty == specialty
    and campaigns.has_begun_spec(db, id, day, now)
}

spec fn has_no_partner(db: State, key: WorkKey) -> Bool {
  (id, planner_id, _) = key
  db.partners.row((id, planner_id)) is none
}

// This planner has worked this day, in this specialty, with any partner or for any pair.
pub spec fn has_worked_day(db: State, key: WorkKey, day: Size, now: Moment) -> Bool {
  opaque

  claim if has_no_partner(db, key) {
    result == (is_kept(db, key, day) or has_stood_in(db, key, day, now))
  }

  is_kept(db, key, day) or is_on_roster(db, key, day, now) or has_stood_in(db, key, day, now)
}

pub spec fn has_same_work(before: State, after: State, now: Moment) -> Bool {
  every key: WorkKey {
    every day: Size {
      has_worked_day(after, key, day, now) == has_worked_day(before, key, day, now)
    }
  }
}

pub proof fn same_past_is_same_work(before: State, after: State, now: Moment) {
  require identical(after.worked, before.worked)
  require identical(after.partners, before.partners)
  require identical(after.specialties, before.specialties)
  require every key: PairKey { roster_rules.is_past_kept_spec(before, after, key, now) }
  require every key: WorkKey {
    every day: Size {
      has_stood_in(after, key, day, now) == has_stood_in(before, key, day, now)
    }
  }

  claim has_same_work(before, after, now)
}

// What ending partnerships keeps true. Everyone has worked the same days, and a stand-in only goes
// with their pair.
pub spec fn only_ends_pairs(before: State, after: State, now: Moment) -> Bool {
  has_same_work(before, after, now)
    and (every key: EntryKey {
      after.partners.row(key) is none or after.partners.row(key) == before.partners.row(key)
    })
    and (every key: WorkKey {
      identical(after.worked.row(key), before.worked.row(key))
        or before.campaigns.row(campaign_of(key)) is not none
    })
    and every key: StandInKey {
      identical(after.stand_ins.row(key), before.stand_ins.row(key))
        or (after.stand_ins.row(key) is none
          and before.stand_ins.row(key) is some(row)
          and after.rosters.row((campaign_of(key), row.first_id, row.second_id)) is none)
    }
}

// `campaign` has the specialty in which these days were worked, and their shifts as they were.
pub spec fn has_place_for_spec(
  was: Campaign,
  campaign: Campaign,
  specialty: Str,
  days: [Size],
) -> Bool {
  opaque

  campaign.specialties.any(name => name == specialty) and every day in days {
    if shifts.on_day(was.timing, day) is some(shift) {
      shifts.on_day(campaign.timing, day) == shift
    }
  }
}

pub spec fn has_place_for_all_spec(was: Campaign, campaign: Campaign, db: State, id: Str) -> Bool {
  every key: WorkKey {
    (campaign_id, _, specialty) = key
    if campaign_id == id and db.worked.row(key) is some(kept) {
      has_place_for_spec(was, campaign, specialty, kept.days)
    }
  }
}

// ## The checks on each change
// state.stet proves that every change passes them.

// Nobody loses a day that they worked, or gains one that they didn't. roster_rules.past_is_fixed
// says the same of the pairs that are left.
pub fn days_stay_with_planners(before: State, after: State, now: Moment) -> Bool {
  after.worked.all_changes(before.worked, (key, _, _) => has_same_days(before, after, key, now))
    and after.partners.all_changes(before.partners, ((id, planner_id), old_partner, _) => {
      specialty = before.specialties.get((id, planner_id)) else return true
      old_partner is none or has_same_days(before, after, (id, planner_id, specialty), now)
    })
    and after.stand_ins.all_changes(before.stand_ins, (key, old_row, _) => {
      specialty = old_row?.specialty else return true
      (id, colleague_id, day) = key
      not campaigns.has_begun(before, id, day, now)
        or has_same_days(before, after, (id, colleague_id, specialty), now)
    })
}

fn has_same_days(before: State, after: State, key: WorkKey, now: Moment) -> Bool {
  claim result
    == if after.campaigns.has(campaign_of(key)) {
      every day: Size {
        has_worked_day(before, key, day, now) == has_worked_day(after, key, day, now)
      }
    } else {
      after.worked.row(key) is none
    }

  if not after.campaigns.has(campaign_of(key)) { return not after.worked.has(key) }
  (was, is_now) = (days_worked(before, key, now), days_worked(after, key, now))
  was.all(day => is_now.has(day)) and is_now.all(day => was.has(day))
}

fn days_worked(db: State, key: WorkKey, now: Moment) -> List<Size> {
  claim every day: Size { result.has(day) == has_worked_day(db, key, day, now) }

  (id, planner_id, specialty) = key
  var days = (db.worked.get(key)?.days else []) + days_stood_in(db, key, now)
  partner_id = db.partners.get((id, planner_id)) else return days
  if db.specialties.get((id, planner_id)) != specialty { return days }
  for day, past in roster_rules.worked(db, rosters.key_of(id, planner_id, partner_id), now) {
    invariant every other: Size {
      days.has(other)
        == (is_kept(db, key, other)
          or has_stood_in(db, key, other, now)
          or (other < day and is_on_roster(db, key, other, now)))
    }

    if past is some((_, taker)) and (taker == :first) == (planner_id < partner_id) {
      days.push(day)
    }
  }

  days
}

fn days_stood_in(db: State, key: WorkKey, now: Moment) -> List<Size> {
  claim every day: Size { result.has(day) == has_stood_in(db, key, day, now) }

  (id, planner_id, specialty) = key
  var days = List<Size>()
  for day in 0..campaigns.count_begun(db, id, now) {
    invariant every other: Size {
      days.has(other) == (other < day and has_stood_in(db, key, other, now))
    }

    if db.stand_ins.get((id, planner_id, day))?.specialty == specialty { days.push(day) }
  }

  days
}

// So a campaign's worked days have to be deleted with it.
pub fn days_keep_their_place(before: State, after: State) -> Bool {
  after.campaigns.all_changes(before.campaigns, (id, old_row, row) => {
    was = old_row?.details else return true
    campaign = row?.details else return after.worked.count_under(id) == 0
    has_place_for_all(was, campaign, after, id)
  })
}

fn has_place_for_all(was: Campaign, campaign: Campaign, db: State, id: Str) -> Bool {
  claim result == has_place_for_all_spec(was, campaign, db, id)

  db.worked.all().under(id).keys().all(key => {
    (_, _, specialty) = key
    has_place_for(was, campaign, specialty, (db.worked.get(key) else never).days)
  })
}

fn has_place_for(was: Campaign, campaign: Campaign, specialty: Str, days: [Size]) -> Bool {
  claim result == has_place_for_spec(was, campaign, specialty, days)

  (old_shifts, new_shifts) = (shifts.of(was.timing), shifts.of(campaign.timing))
  campaign.specialties.any(name => name == specialty)
    and days.all(day => day >= old_shifts.size or new_shifts.get(day) == old_shifts[day])
}
