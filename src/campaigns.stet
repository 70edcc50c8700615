// The campaigns, as everyone sees them.
import server/backend { Now, User }
import ../share/calendar { Calendar }
import ../share/campaign { Campaign }
import ./access
import ./account
import ./shifts
import ./state { State }

pub data Listed { key id: Text, campaign: Campaign, begun: Int, my_place: Place? }

// The newest is first, but those that have finished come last.
export query list(user: User, now: Now, db: State) -> List<Listed> {
  listed = db.campaigns.all().reversed().map(row => {
    (id, campaign) = (row.key(), row.value().details)
    begun = count_begun(db, id, now)
    Listed {
      my_place: place_of(db, user, id, begun, campaign.timing.day_count),
      id,
      campaign,
      begun,
    }
  })

  listed.sorted_by(it => it.begun == it.campaign.timing.day_count)
}

// Where a planner stands in a campaign that they've joined. `days_asked` counts the days on which
// they've been asked to stand in.
pub data Place { specialty: Text, partner_name: Text?, requests_waiting: Int, days_asked: Int }

pub data ShownCampaign { campaign: Campaign, added_by: Text, calendar: Calendar, my_place: Place? }

export query one(user: User, now: Now, db: State, id: Text) -> ShownCampaign {
  saved = access.find_campaign(db, id)
  timing = saved.details.timing
  calendar = shifts.calendar_in(timing.zone, shifts.of(timing), now)
  ShownCampaign {
    campaign: saved.details,
    added_by: account.name_of(db, saved.added_by),
    my_place: place_of(db, user, id, calendar.begun, timing.day_count),
    calendar,
  }
}

fn place_of(db: State, user: User, id: Str, begun: Size, day_count: Size) -> Place? {
  me = try access.find_planner(db, user.id, id)

  // Nobody can pair up once the campaign has finished.
  others: List<Text> = if begun < day_count { access.possible_partners(db, me) } else { [] }
  Place {
    specialty: me.specialty,
    partner_name: me.partner_id.map(partner_id => account.name_of(db, partner_id)),
    requests_waiting: others.count(other_id => access.standing(db, me, other_id) is :they_asked),
    days_asked: Set.of(access.own_waiting_days(db, user, id, begun).map(((day, _)) => day)).size,
  }
}

// ## Which days have begun

pub spec fn has_begun_spec(db: State, id: Str, day: Size, now: Moment) -> Bool {
  db.campaigns.row(id) is some(campaign)
    and shifts.on_day(campaign.details.timing, day) is some(shift)
    and shift.starts <= now
}

pub fn has_begun(db: State, id: Str, day: Size, now: Moment) -> Bool {
  claim result == has_begun_spec(db, id, day, now)

  day < count_begun(db, id, now)
}

// This is also the number of the first day that's still to come. A campaign that has been deleted
// has no shifts.
pub fn count_begun(db: State, id: Str, now: Moment) -> Size {
  claim every day: Size { (day < result) == has_begun_spec(db, id, day, now) }

  campaign = db.campaigns.get(id) else return 0
  shifts.count_begun(shifts.of(campaign.details.timing), now)
}
