// Campaigns, which team leads set up.
import calls
import unicode
import server/backend { Now, Staff, Tx, User }
import ../share/calendar { Calendar }
import ../share/campaign { Campaign, Specialties, Timing }
import ./access
import ./account
import ./shifts
import ./state { SavedCampaign, State }
import ./zones

pub data Listed { key id: Text, campaign: Campaign }

export query list(_user: User, db: State) -> List<Listed> {
  db.campaigns.all().reversed().map(row => Listed { id: row.key(), campaign: row.value().details })
}

// Where a planner stands in a campaign that they've joined.
pub data Place { specialty: Text, partner_name: Text?, requests_waiting: Int }

pub data ShownCampaign { campaign: Campaign, added_by: Text, calendar: Calendar, my_place: Place? }

export query one(user: User, now: Now, db: State, id: Text) -> ShownCampaign {
  saved = access.find_campaign(db, id)
  timing = saved.details.timing
  ShownCampaign {
    campaign: saved.details,
    added_by: account.name_of(db, saved.added_by),
    calendar: shifts.calendar_in(timing.zone, shifts.of(timing), now),
    my_place: place_of(db, user, id),
  }
}

fn place_of(db: State, user: User, id: Str) -> Place? {
  me = try access.find_planner(db, user.id, id)
  Place {
    specialty: me.specialty,
    partner_name: me.partner_id.map(partner_id => account.name_of(db, partner_id)),
    requests_waiting: access.possible_partners(db, me)
      .count(other_id => access.standing(db, me, other_id) is :they_asked),
  }
}

// The shifts that a form's timing would give.
export query preview(_lead: Staff, now: Now, timing: Timing?) -> Calendar? {
  typed = try timing
  _ = zones.chosen(typed.zone)
  shifts.calendar_in(typed.zone, shifts.of(typed), now)
}

// A new campaign starts with the specialties of the last one.
export query usual_specialties(_lead: Staff, db: State) -> Specialties {
  newest = db.campaigns.all().reversed().limit(1).values()
  newest.first()?.details.specialties else ["Mobility", "Robotic arm", "Sampling", "Science"]
}

export mutation add(_lead: Staff, edit db: State, edit tx: Tx, campaign: Campaign) -> Text {
  check_specialties(campaign.specialties)
  check_timing(campaign.timing, tx.now)
  id = tx.new_id()
  db.campaigns.insert(id, SavedCampaign { details: campaign, added_by: tx.user_id })
  id
}

// With both "Arm" and "arm", planners who do the same job would never be matched.
fn check_specialties(specialties: [Text]) {
  if Set.of(specialties.map(name => unicode.name_key(name))).size < specialties.size {
    fail calls.invalid("Two of those specialties have the same name.", field: "specialties")
  }
}

// A campaign may already be under way, since a team can start using the app partway through one.
fn check_timing(timing: Timing, now: Moment) {
  _ = zones.chosen(timing.zone)
  if shifts.is_start_skipped(timing) {
    fail calls.invalid("The clocks skip that start time on that date, as summer time begins.")
  }

  if shifts.count_begun(shifts.of(timing), now) == timing.day_count {
    fail calls.invalid(
      "All of those shifts have passed. Check the first date and the number of days."
    )
  }
}
