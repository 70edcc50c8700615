// Who may see and do what. Queries and mutations get their rows from these functions, and don't
// test the user themselves. An export that takes `Staff` is only for team leads and admins.
import calls
import server/backend { User }
import server/private_rows
import ../share/hours { Hours }
import ./availability
import ./shifts { Shift }
import ./state { SavedCampaign, State }

// ## Campaigns
// Everyone who is signed in may see every campaign.

pub fn find_campaign(db: State, id: Str) -> SavedCampaign {
  db.campaigns.get(id)
    else fail calls.not_found("There's no such campaign. It may have been deleted.")
}

// A campaign's shifts, of which the first `begun` have started.
pub type Schedule {
  pub readonly campaign_id: Text,
  pub readonly shifts: List<Shift>,
  pub readonly begun: Size,
}

pub fn find_schedule(db: State, id: Str, now: Moment) -> Schedule {
  claim if succeeds { result.campaign_id == id and db.campaigns.has(id) }

  all = shifts.of(find_campaign(db, id).details.timing)
  Schedule { campaign_id: id, begun: shifts.count_begun(all, now), shifts: all }
}

pub fn Schedule.is_finished(self) -> Bool { @begun == @shifts.size }

// A campaign that has finished is only a record.
pub fn schedule_to_change(db: State, id: Str, now: Moment) -> Schedule {
  schedule = find_schedule(db, id, now)
  if schedule.is_finished() {
    fail calls.invalid("This campaign has finished, so nothing in it can change.")
  }

  schedule
}

// ## Planners

// Someone who has joined a campaign.
pub check Planner {
  pub readonly campaign_id: Text,
  pub readonly id: Text,
  pub readonly specialty: Text,
}

pub fn find_planner(db: State, user_id: Str, campaign_id: Str) -> Planner? {
  Planner { campaign_id, id: user_id, specialty: try db.specialties.get((campaign_id, user_id)) }
}

// The ids of the planners whose workable days `me` may see, to choose a partner by.
pub fn possible_partners(db: State, me: Planner) -> List<Text> {
  planner_ids(db, me.campaign_id, me.specialty).filter(id => id != me.id)
}

fn planner_ids(db: State, campaign_id: Str, specialty: Str) -> List<Text> {
  var ids = List<Text>()
  for row in db.specialties.all().under(campaign_id) {
    if row.value() == specialty { ids.push(row.key().1) }
  }

  ids
}

// ## Hours
// These are the only two functions that can look inside saved hours, as main.stet claims.

pub fn own_hours(db: State, user: User, campaign_id: Str) -> Hours? {
  claim if result is not none { db.hours.row((campaign_id, user.id))?.owner == user.id }

  stored = try db.hours.get((campaign_id, user.id))
  stored.read(private_rows.read_as(user.id))?.details
}

// This is all that anyone else learns of a planner's hours. Only this module can make a Schedule,
// so a caller can't ask about times of its own choosing.
pub fn workable_days(db: State, schedule: Schedule, planner_id: Str) -> List<Bool> {
  claim result.size == schedule.shifts.size

  if db.hours.get((schedule.campaign_id, planner_id)) is some(stored)
      and stored.read(private_rows.read_as(planner_id)) is some(saved) {
    return availability.workable_days(saved.details, schedule.shifts)
  }

  List.filled(schedule.shifts.size, false)
}
