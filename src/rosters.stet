// Each pair's roster, which says who takes each day.
import calls
import server/backend { Now, Tx, User }
import ./access { Schedule }
import ./account { Named }
import ./availability
import ./posts { post_for }
import ./qualifying
import ./roster_rules
import ./rules
import ./sharing { Day, Taker }
import ./shifts { Shift }
import ./state { campaign_of, PairKey, SavedHours, SavedRoster, State }

// In `days`, the planner who asked for this is `first`, and their partner is `second`. `stand_ins`
// has whoever stands in on each day, which neither of them then takes.
pub data Roster {
  partner_id: Text,
  partner_name: Text,
  days: List<Day>,
  stand_ins: List<Named?>,
  shifts: List<Shift>,
}

export query mine(user: User, now: Now, db: State, id: Text) -> Roster? {
  claim if db.campaigns.has(id) and db.specialties.has((id, user.id)) {
    succeeds and result?.partner_id == db.partners.row((id, user.id))
  }

  claim if succeeds and result is some(roster) {
    schedule = access.find_schedule(db, id, now)
    fit_hours(db, schedule, user.id, roster.partner_id, roster.days.map(day => day.taker))
  }

  claim if succeeds and result is some(roster) {
    names_stand_ins(db, key_of(id, user.id, roster.partner_id), roster.stand_ins)
  }

  partner_id = try access.find_planner(db, user.id, id)?.partner_id
  schedule = access.find_schedule(db, id, now)
  Roster {
    partner_name: account.name_of(db, partner_id),
    days: days_of(db, schedule, user.id, partner_id),
    stand_ins: stand_ins_of(db, schedule, key_of(id, user.id, partner_id)),
    shifts: schedule.shifts,
    partner_id,
  }
}

// Each day has its stand-in, if there is one.
pub spec fn names_stand_ins(db: State, key: PairKey, stand_ins: [Named?]) -> Bool {
  every day in 0..stand_ins.size {
    if stand_ins[day] is some(it) {
      qualifying.stands_in_spec(db, post_for(key, it.id, day))
    } else {
      every id: Text { not qualifying.stands_in_spec(db, post_for(key, id, day)) }
    }
  }
}

pub fn stand_ins_of(db: State, schedule: Schedule, key: PairKey) -> List<Named?> {
  claim result.size == schedule.shifts.size and names_stand_ins(db, key, result)

  List.filled_by(schedule.shifts.size, day => {
    qualifying.stand_in_on(db, key, day).map(id => account.named(db, id))
  })
}

// Either partner may take a day or hand it over, as long as whoever gets it can work it, and isn't
// standing in that day.
export mutation assign(
  edit db: State,
  edit tx: Tx,
  id: Text,
  partner_id: Text,
  day: Int,
  to_me: Bool,
) {
  spec my_id = old tx.user_id
  claim if access.find_schedule(old db, id, old tx.now) returns planned {
    succeeds
      == ((old db).specialties.has((id, my_id))
        and (old db).partners.row((id, my_id)) == partner_id
        and planned.begun <= day < planned.shifts.size
        and (old db).stand_ins.row((id, if to_me { my_id } else { partner_id }, day)) is none
        and access.can_work(
          old db,
          id,
          if to_me { my_id } else { partner_id },
          planned.shifts[day],
        ))
  }

  claim if succeeds {
    saved_taker(db, id, my_id, partner_id, day) == if to_me { :first } else { :second }
  }

  me = access.partner_of(db, tx, id, partner_id)
  schedule = access.find_schedule(db, id, tx.now)
  var days = days_of(db, schedule, me.id, partner_id)
  if not (0 <= day < days.size) { fail calls.not_found("This campaign has no such day.") }
  if day < schedule.begun { fail calls.invalid("That shift has already begun.") }
  if to_me and not days[day].first_can {
    fail calls.invalid("Your hours don't contain all of that shift.")
  }

  if not to_me and not days[day].second_can {
    fail calls.invalid("Your partner's hours don't contain all of that shift.")
  }

  if db.stand_ins.has((id, if to_me { me.id } else { partner_id }, day)) {
    who = if to_me { "You're" } else { "Your partner is" }
    fail calls.invalid("{who} standing in for another pair that day.")
  }

  days[day].taker = if to_me { :first } else { :second }
  store(edit db, schedule, me.id, partner_id, days.map(it => it.taker))
  prove roster_rules.is_fitting_spec(db, key_of(id, me.id, partner_id), tx.now)
}

// Shares out the days to come afresh, which undoes any swaps.
export mutation even_out(edit db: State, edit tx: Tx, id: Text, partner_id: Text) {
  me = access.partner_of(db, tx, id, partner_id)
  schedule = access.find_schedule(db, id, tx.now)
  (_, first_id, second_id) = key_of(id, me.id, partner_id)
  var days = days_of(db, schedule, first_id, second_id)
  preferred = preferred_takers(db, schedule, first_id, second_id)
  for day in schedule.begun..days.size { days[day].taker = preferred[day] }
  store(edit db, schedule, first_id, second_id, sharing.share(days, schedule.begun))
}

// Each day to come goes to a partner whose hours contain its entire shift, and is open only if
// neither's do.
pub spec fn takers_fit(
  takers: [Taker],
  all: [Shift],
  begun: Size,
  first: SavedHours?,
  second: SavedHours?,
) -> Bool {
  opaque

  takers.size == all.size and every day in begun..all.size {
    first_can = first is some(hours) and availability.is_workable_spec(hours, all[day])
    second_can = second is some(hours) and availability.is_workable_spec(hours, all[day])
    match takers[day] {
      :first => first_can
      :second => second_can
      :nobody => not first_can and not second_can
    }
  }
}

// The same for the hours that these two have saved.
pub spec fn fit_hours(
  db: State,
  schedule: Schedule,
  first_id: Str,
  second_id: Str,
  takers: [Taker],
) -> Bool {
  first = access.saved_hours(db, schedule.campaign_id, first_id)
  second = access.saved_hours(db, schedule.campaign_id, second_id)
  takers_fit(takers, schedule.shifts, schedule.begun, first, second)
}

// The same of a pair's saved roster.
pub spec fn is_saved_to_fit(db: State, schedule: Schedule, key: PairKey) -> Bool {
  (_, first_id, second_id) = key
  db.rosters.row(key) is some(roster)
    and roster.takers.size == schedule.shifts.size
    and fit_hours(db, schedule, first_id, second_id, roster.takers)
}

// A day that was saved for someone who can work it is still theirs.
pub spec fn keeps_days_that_fit_spec(
  before: State,
  after: State,
  schedule: Schedule,
  key: PairKey,
) -> Bool {
  (id, first_id, second_id) = key
  every day in 0..schedule.shifts.size {
    taker = taker_on(before, key, day)
    if (taker == :first and access.can_work(before, id, first_id, schedule.shifts[day]))
        or (taker == :second and access.can_work(before, id, second_id, schedule.shifts[day])) {
      taker_on(after, key, day) == taker
    }
  }
}

// The saved roster, brought up to date with the two planners' hours.
pub fn days_of(db: State, schedule: Schedule, first_id: Str, second_id: Str) -> List<Day> {
  claim fit_hours(db, schedule, first_id, second_id, result.map(day => day.taker))
  claim result.size == schedule.shifts.size
  claim every day in 0..result.size {
    result[day].first_can
        == access.can_work(db, schedule.campaign_id, first_id, schedule.shifts[day])
      and result[day].second_can
        == access.can_work(db, schedule.campaign_id, second_id, schedule.shifts[day])
  }

  // A day stays with whoever it's saved for, if it has begun or they can still work it.
  claim every day in 0..result.size {
    saved = saved_taker(db, schedule.campaign_id, first_id, second_id, day)
    if day < schedule.begun
        or (saved == :first and result[day].first_can)
        or (saved == :second and result[day].second_can) {
      result[day].taker == saved
    }
  }

  first_can = access.workable_days(db, schedule, first_id)
  second_can = access.workable_days(db, schedule, second_id)
  saved = load(db, schedule.campaign_id, first_id, second_id)
  preferred = preferred_takers(db, schedule, first_id, second_id)
  mend(saved, preferred, first_can, second_can, schedule.begun)
}

// Who gets each day to come that's being shared out, if they can work it. That's the partner of
// someone who stands in that day, and otherwise it makes no difference.
fn preferred_takers(db: State, schedule: Schedule, first_id: Str, second_id: Str) -> List<Taker> {
  first_is_away = days_standing_in(db, schedule, first_id)
  second_is_away = days_standing_in(db, schedule, second_id)
  List.filled_by(schedule.shifts.size, day => {
    if day < schedule.begun or first_is_away[day] == second_is_away[day] {
      Taker.nobody
    } else if first_is_away[day] {
      Taker.second
    } else {
      Taker.first
    }
  })
}

// For each day, whether this planner stands in for a pair.
pub fn days_standing_in(db: State, schedule: Schedule, planner_id: Str) -> List<Bool> {
  keys = db.stand_ins.all().under((schedule.campaign_id, planner_id)).keys()
  List.filled_by(schedule.shifts.size, day => keys.any(((_, _, its_day)) => its_day == day))
}

fn mend(
  saved: [Taker],
  preferred: [Taker],
  first_can: [Bool],
  second_can: [Bool],
  begun: Size,
) -> List<Day> {
  var days = List.filled_by(first_can.size, i => Day {
    first_can: first_can[i],
    second_can: second_can[i],
    taker: if saved.get(i) is some(taker) and taker != :nobody { taker } else { preferred[i] },
  })

  takers = sharing.share(days, begun)
  for i, taker in takers { days[i].taker = taker }
  days
}

// Call this after any change to what a planner can work.
pub fn replan(edit db: State, schedule: Schedule, planner_id: Str) {
  partner_id = db.partners.get((schedule.campaign_id, planner_id)) else return
  (_, first_id, second_id) = key_of(schedule.campaign_id, planner_id, partner_id)
  takers = days_of(db, schedule, first_id, second_id).map(day => day.taker)
  store(edit db, schedule, first_id, second_id, takers)
}

// The same for every pair in the campaign.
pub fn replan_all(edit db: State, schedule: Schedule) {
  claim only_rosters_differ(old db, db)
  claim every key: PairKey {
    every day in 0..schedule.begun { taker_on(db, key, day) == taker_on(old db, key, day) }
  }

  claim every key: PairKey { keeps_days_that_fit_spec(old db, db, schedule, key) }
  claim every key: PairKey {
    campaign_of(key) == schedule.campaign_id
      or identical(db.rosters.row(key), (old db).rosters.row(key))
  }

  claim if rules.are_all_pairs_sound(old db) {
    every key: PairKey {
      if campaign_of(key) == schedule.campaign_id and rules.is_pair(db, key) {
        is_saved_to_fit(db, schedule, key)
      } else {
        db.rosters.row(key) == (old db).rosters.row(key)
      }
    }
  }

  keys = db.partners.all().under(schedule.campaign_id).keys()
  for done, (_, planner_id) in keys {
    invariant only_rosters_differ(old db, db)
    invariant every key: PairKey {
      every day in 0..schedule.begun { taker_on(db, key, day) == taker_on(old db, key, day) }
    }

    invariant every key: PairKey { keeps_days_that_fit_spec(old db, db, schedule, key) }
    invariant every key: PairKey {
      campaign_of(key) == schedule.campaign_id
        or identical(db.rosters.row(key), (old db).rosters.row(key))
    }

    invariant if rules.are_all_pairs_sound(old db) {
      every key: PairKey {
        if campaign_of(key) == schedule.campaign_id and rules.is_pair(db, key) {
          (id, first_id, _) = key
          if keys[..done].has((id, first_id)) { is_saved_to_fit(db, schedule, key) }
        } else {
          db.rosters.row(key) == (old db).rosters.row(key)
        }
      }
    }

    replan(edit db, schedule, planner_id)
  }
}

pub spec fn only_rosters_differ(before: State, after: State) -> Bool {
  identical(after, State { ..before, rosters: after.rosters })
    and after.rosters.has_same_origin(before.rosters)
}

// ## Saving
// A pair has one row, in which the planner with the lower id is `first`. Share days out in that
// order too, so that the result doesn't depend on which of the two makes the call.

pub fn key_of(id: Str, one_id: Str, other_id: Str) -> PairKey {
  if one_id < other_id { (id, one_id, other_id) } else { (id, other_id, one_id) }
}

pub spec fn taker_on(db: State, key: PairKey, day: Int) -> Taker {
  db.rosters.row(key)?.takers.get(day) else :nobody
}

// The same, with the two planners in either order.
spec fn saved_taker(db: State, id: Str, first_id: Str, second_id: Str, day: Int) -> Taker {
  taker = taker_on(db, key_of(id, first_id, second_id), day)
  if taker == :nobody {
    :nobody
  } else if (taker == :first) == (first_id < second_id) {
    :first
  } else {
    :second
  }
}

fn load(db: State, id: Str, first_id: Str, second_id: Str) -> List<Taker> {
  takers = db.rosters.get(key_of(id, first_id, second_id))?.takers else []
  if first_id < second_id { takers } else { takers.map(swapped) }
}

fn store(
  edit db: State,
  schedule: Schedule,
  first_id: Str,
  second_id: Str,
  take takers: List<Taker>,
) {
  spec key = key_of(schedule.campaign_id, first_id, second_id)
  proved require fit_hours(db, schedule, first_id, second_id, takers)
  proved require every day in 0..schedule.begun {
    takers[day] == saved_taker(db, schedule.campaign_id, first_id, second_id, day)
  }

  claim every day in 0..schedule.begun { taker_on(db, key, day) == taker_on(old db, key, day) }
  claim only_rosters_differ(old db, db) and db.rosters.differs_only_at(old db.rosters, key)
  claim is_saved_to_fit(db, schedule, key)
  claim if first_id < second_id { db.rosters.row(key)?.takers == takers }

  roster = SavedRoster { takers: if first_id < second_id { takers } else { takers.map(swapped) } }
  db.rosters.put(key_of(schedule.campaign_id, first_id, second_id), roster)
}

table swapped(taker: Taker) -> Taker {
  :first  => :second
  :second => :first
  :nobody => :nobody
}
