// Who may see and do what. Queries and mutations get their rows from these functions, and don't
// test the user themselves. An export that takes `Staff` is only for team leads and admins.
import calls
import server/backend { Staff, Tx, User }
import server/private_rows
import ./account
import ./availability
import ./posts { Post, post_at, post_for }
import ./qualifying
import ./rosters
import ./shifts { Shift }
import ./state { PairKey, Request, SavedCampaign, SavedHours, State, WorkKey }
import ./worked_rules { is_kept }

// ## Campaigns
// Everyone who is signed in may see every campaign.

pub fn find_campaign(db: State, id: Str) -> SavedCampaign {
  db.campaigns.get(id)
    else fail calls.not_found("There's no such campaign. It may have been deleted.")
}

// A campaign's shifts, of which the first `begun` have started.
pub type Schedule {
  pub readonly campaign_id: Text,
  pub readonly shifts: List<Shift>,
  pub readonly begun: Size,
}
  claim @begun <= @shifts.size

// These are the shifts that the campaign has in `db`, and just those that start by `now` have
// begun.
pub spec fn Schedule.is_current(self, db: State, now: Moment) -> Bool {
  db.campaigns.row(@campaign_id) is some(saved)
    and identical(@shifts, shifts.of(saved.details.timing))
    and @begun == shifts.count_begun(@shifts, now)
    and every day in 0..@shifts.size { (day < @begun) == (@shifts[day].starts <= now) }
}

pub fn find_schedule(db: State, id: Str, now: Moment) -> Schedule {
  claim succeeds == db.campaigns.has(id)
  claim if succeeds { result.campaign_id == id and result.is_current(db, now) }

  all = shifts.of(find_campaign(db, id).details.timing)
  Schedule { campaign_id: id, begun: shifts.count_begun(all, now), shifts: all }
}

pub fn Schedule.is_finished(self) -> Bool { @begun == @shifts.size }

pub fn Schedule.check_to_come(self, day: Size) {
  if day >= @shifts.size { fail calls.not_found("This campaign has no such day.") }
  if day < @begun { fail calls.invalid("Day {day + 1} has already begun.") }
}

pub fn Schedule.check_unmoved(self, day: Size, shown: Shift) {
  if shown != @shifts[day] {
    fail calls.invalid("The time of day {day + 1} has changed. Take another look.")
  }
}

// One that has been deleted has too.
pub fn has_finished(db: State, id: Str, now: Moment) -> Bool {
  find_schedule(db, id, now).is_finished() catch _ { true }
}

// A campaign that has finished is only a record, though its planners can still leave it.
pub fn schedule_to_change(db: State, id: Str, now: Moment) -> Schedule {
  schedule = find_schedule(db, id, now)
  if schedule.is_finished() { fail calls.invalid("This campaign has finished.") }

  schedule
}

// ## Planners

// Someone who has joined a campaign.
pub check Planner {
  pub readonly campaign_id: Text,
  pub readonly id: Text,
  pub readonly specialty: Text,
  pub readonly partner_id: Text?,
}

pub fn find_planner(db: State, user_id: Str, campaign_id: Str) -> Planner? {
  specialty = try db.specialties.get((campaign_id, user_id))
  Planner {
    campaign_id,
    id: user_id,
    specialty,
    partner_id: db.partners.get((campaign_id, user_id)),
  }
}

// The planner who is making a change, in a campaign that hasn't finished.
pub fn acting_planner(db: State, tx: Tx, campaign_id: Str) -> Planner {
  _ = schedule_to_change(db, campaign_id, tx.now)
  find_planner(db, tx.user_id, campaign_id)
    else fail calls.forbidden("Give your hours for this campaign first.")
}

// The same, if they're this planner's partner.
pub fn partner_of(db: State, tx: Tx, campaign_id: Str, partner_id: Str) -> Planner {
  me = acting_planner(db, tx, campaign_id)
  if me.partner_id != partner_id { fail calls.forbidden("You two aren't partners now.") }
  me
}

// The ids of the planners whose workable days `me` may see, to choose a partner by.
pub fn possible_partners(db: State, me: Planner) -> List<Text> {
  claim result.all_distinct(id => id)
  claim every id: Text {
    result.has(id)
      == (me.partner_id is none
        and id != me.id
        and db.specialties.row((me.campaign_id, id)) == me.specialty
        and db.partners.row((me.campaign_id, id)) is none)
  }

  if me.partner_id is not none { return [] }
  planner_ids(db, me.campaign_id, me.specialty)
    .filter(id => id != me.id and not db.partners.has((me.campaign_id, id)))
}

// A team lead sees the planners who have a partner too.
pub fn all_planners(db: State, _lead: Staff, campaign_id: Str, specialty: Str) -> List<Text> {
  planner_ids(db, campaign_id, specialty)
}

fn planner_ids(db: State, campaign_id: Str, specialty: Str) -> List<Text> {
  claim result.all_distinct(id => id)
  claim every id: Text {
    result.has(id) == (db.specialties.row((campaign_id, id)) == specialty)
  }

  keys = db.specialties.all().under(campaign_id).keys()
  var ids = List<Text>()
  for done, (_, planner_id) in keys {
    invariant ids.all_distinct(id => id)
    invariant every id: Text {
      ids.has(id)
        == (keys[..done].has((campaign_id, id))
          and db.specialties.row((campaign_id, id)) == specialty)
    }

    if db.specialties.get(keys[done]) == specialty { ids.push(planner_id) }
  }

  ids
}

// The rules would all hold if nobody could pair up, so this claims exactly when two planners can.
pub fn check_can_pair(db: State, me: Planner, other_id: Str) {
  claim succeeds
    == (other_id != me.id
      and db.specialties.row((me.campaign_id, other_id)) == me.specialty
      and me.partner_id is none
      and db.partners.row((me.campaign_id, other_id)) is none)

  if me.partner_id is not none {
    fail calls.invalid("You already have a partner in this campaign.")
  }

  if other_id == me.id { fail calls.invalid("You can't be your own partner.") }
  other = find_planner(db, other_id, me.campaign_id)
    else fail calls.not_found("That planner isn't in this campaign now.")
  name = account.name_of(db, other_id)
  if other.specialty != me.specialty {
    fail calls.invalid("{name} has a different specialty from yours.")
  }

  if other.partner_id is not none { fail calls.invalid("{name} has found another partner.") }
}

// ## Requests
// Only the two planners know about a request.

pub type Standing = not_asked | i_asked | they_asked | i_declined | they_declined

pub fn standing(db: State, me: Planner, other_id: Str) -> Standing {
  standing_for(
    mine: db.requests.get((me.campaign_id, me.id, other_id)),
    theirs: db.requests.get((me.campaign_id, other_id, me.id)),
  )
}

table standing_for(mine: Request?, theirs: Request?) -> Standing {
  _               | some(:waiting)  => :they_asked
  some(:waiting)  | _               => :i_asked
  some(:declined) | _               => :they_declined
  none            | some(:declined) => :i_declined
  none            | none            => :not_asked
}

pub fn check_asked_by(db: State, me: Planner, asker_id: Str) {
  if standing(db, me, asker_id) is not :they_asked {
    fail calls.invalid("That request isn't open. It may have been withdrawn.")
  }
}

// ## Stand-ins
// Only the pair and the colleague know about a day that's waiting.

// The pair of the planner who is making a change.
pub fn own_pair(db: State, tx: Tx, campaign_id: Str, partner_id: Str) -> PairKey {
  rosters.key_of(campaign_id, partner_of(db, tx, campaign_id, partner_id).id, partner_id)
}

// Someone else of the pair's specialty. The pair may see which open days they qualify for.
pub fn is_colleague(db: State, pair: PairKey, planner_id: Str) -> Bool {
  (id, first_id, second_id) = pair
  specialty = db.specialties.get((id, planner_id)) else return false
  planner_id != first_id
    and planner_id != second_id
    and db.specialties.get((id, first_id)) == specialty
}

pub fn colleagues(db: State, pair: PairKey) -> List<Text> {
  claim every id: Text { result.has(id) == is_colleague(db, pair, id) }

  (campaign_id, first_id, _) = pair
  specialty = db.specialties.get((campaign_id, first_id)) else return []
  planner_ids(db, campaign_id, specialty).filter(id => is_colleague(db, pair, id))
}

// The days to come on which this user has been asked to stand in, each with the id of who asked.
pub fn own_waiting_days(db: State, user: User, id: Str, begun: Size) -> List<(Size, Text)> {
  db.waiting_days.all()
    .under((id, user.id))
    .to_list()
    .map((((_, _, day, _, _), asker_id)) => (day, asker_id))
    .filter(((day, _)) => day >= begun)
}

// The day that this planner has asked of `me`, if it's waiting.
pub fn waiting_for(db: State, me: Planner, asker_id: Str, day: Size) -> Post? {
  partner_id = try db.partners.get((me.campaign_id, asker_id))
  post = post_for(rosters.key_of(me.campaign_id, asker_id, partner_id), me.id, day)
  if db.waiting_days.get(post.key()) == asker_id { post } else { none }
}

// Anyone else gets the same answer whether or not there's such a stand-in.
pub fn check_can_release(db: State, me: Planner, stand_in_id: Str, day: Size) {
  is_mine = db.stand_ins.get((me.campaign_id, stand_in_id, day)) is some(row)
    and (me.id == stand_in_id or me.id == row.first_id or me.id == row.second_id)
  if not is_mine {
    fail calls.invalid("That day isn't yours to release. It may have been released already.")
  }
}

// ## Days worked in partnerships that have ended
// A planner sees only their own. Each list says, for each day, whether they worked it.

pub fn own_worked_days(db: State, user: User, schedule: Schedule) -> List<Bool> {
  claim result.size == schedule.shifts.size
  claim every day in 0..result.size {
    result[day]
      == (day < schedule.begun
        and any specialty: Text { is_kept(db, (schedule.campaign_id, user.id, specialty), day) })
  }

  keys = db.worked.all().under((schedule.campaign_id, user.id)).keys()
  by_specialty = keys.map(key => worked_days(db, schedule, key))
  List.filled_by(schedule.shifts.size, day => by_specialty.any(days => days[day]))
}

// Each planner who has worked in this specialty, by id.
pub fn all_worked_days(
  db: State,
  _lead: Staff,
  schedule: Schedule,
  specialty: Str,
) -> List<(Text, List<Bool>)> {
  claim every it in result {
    are_worked_days(db, schedule, (schedule.campaign_id, it.0, specialty), it.1)
  }

  claim every planner_id: Text {
    if db.worked.row((schedule.campaign_id, planner_id, specialty)) is not none {
      any it in result { it.0 == planner_id }
    }
  }

  db.worked.all()
    .under(schedule.campaign_id)
    .keys()
    .filter(((_, _, worked_in)) => worked_in == specialty)
    .map(key => {
      (_, planner_id, _) = key
      (planner_id, worked_days(db, schedule, key))
    })
}

// If the server's clock has been set back, a day that was kept may not have begun.
pub spec fn are_worked_days(db: State, schedule: Schedule, key: WorkKey, days: [Bool]) -> Bool {
  days.size == schedule.shifts.size and every day in 0..days.size {
    days[day] == (day < schedule.begun and is_kept(db, key, day))
  }
}

fn worked_days(db: State, schedule: Schedule, key: WorkKey) -> List<Bool> {
  claim are_worked_days(db, schedule, key, result)

  days = db.worked.get(key)?.days else []
  List.filled_by(schedule.shifts.size, day => day < schedule.begun and days.has(day))
}

// ## Hours
// These are the only two functions that can look inside saved hours, as main.stet claims. A
// planner's shifts off are saved with their hours.

pub fn own_hours(db: State, user: User, campaign_id: Str) -> SavedHours? {
  claim if result is not none { db.hours.row((campaign_id, user.id))?.owner == user.id }

  stored = try db.hours.get((campaign_id, user.id))
  stored.read(private_rows.read_as(user.id))
}

// This is only for claims, and never runs.
pub spec fn saved_hours(db: State, campaign_id: Str, planner_id: Str) -> SavedHours? {
  stored = try db.hours.row((campaign_id, planner_id))
  stored.read(private_rows.read_as(planner_id))
}

pub spec fn can_work(db: State, campaign_id: Str, planner_id: Str, shift: Shift) -> Bool {
  saved_hours(db, campaign_id, planner_id) is some(hours)
    and availability.is_workable_spec(hours, shift)
}

pub spec fn are_workable_days(
  db: State,
  schedule: Schedule,
  planner_id: Str,
  days: [Bool],
) -> Bool {
  days.size == schedule.shifts.size and every day in 0..days.size {
    days[day] == can_work(db, schedule.campaign_id, planner_id, schedule.shifts[day])
  }
}

// This is all that anyone else learns of a planner's hours. Only this module can make a Schedule,
// so a caller can't ask about times of its own choosing.
pub fn workable_days(db: State, schedule: Schedule, planner_id: Str) -> List<Bool> {
  claim result.size == schedule.shifts.size
  claim result == days_for(saved_hours(db, schedule.campaign_id, planner_id), schedule.shifts)
  claim every day in 0..result.size {
    result[day] == can_work(db, schedule.campaign_id, planner_id, schedule.shifts[day])
  }

  if db.hours.get((schedule.campaign_id, planner_id)) is some(stored)
      and stored.read(private_rows.read_as(planner_id)) is some(saved) {
    return availability.workable_days(saved, schedule.shifts)
  }

  List.filled(schedule.shifts.size, false)
}

// For each shift, whether these hours contain it. Someone who has given none can work no day.
pub spec fn days_for(saved: SavedHours?, all: [Shift]) -> [Bool] {
  opaque

  all.map(shift => saved is some(hours) and availability.is_workable_spec(hours, shift))
}
