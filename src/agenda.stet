// The shifts that a planner has ahead of them.
import server/backend { Now, User }
import ../share/clock { LocalShift }
import ./access { Schedule }
import ./ical { CalendarEvent }
import ./rosters
import ./sharing { Day }
import ./shifts { Shift }
import ./state { State }
import ./zones

// `local` is the shift on the clocks in `zone`, which is the planner's own.
pub data Duty {
  campaign_id: Text,
  campaign_name: Text,
  day: Int,
  shift: Shift,
  zone: Text,
  local: LocalShift,
  is_stand_in: Bool,
  has_clash: Bool = false,
}

// Nobody is told to turn up for a shift that their hours don't contain.
spec fn are_workable(db: State, user: User, now: Moment, duties: [Duty]) -> Bool {
  every duty in duties {
    duty.shift.starts <= now or access.can_work(db, duty.campaign_id, user.id, duty.shift)
  }
}

// These are from every campaign, with the soonest first. One that's under way is included.
export query mine(user: User, now: Now, db: State) -> List<Duty> {
  claim if succeeds { are_workable(db, user, now, result) }

  in_order(db.campaigns.all().keys().map(id => duties_in(db, user, id, now)))
}

fn in_order(by_campaign: [List<Duty>]) -> List<Duty> {
  claim every duty in result {
    any given in by_campaign {
      any it in given {
        it.shift == duty.shift and it.campaign_id == duty.campaign_id
      }
    }
  }

  duties = by_campaign.flat_map(it => copy it)
  duties
    .sorted_by(duty => duty.shift.starts)
    .map(duty => Duty { ..duty, has_clash: duties.any(other => clash(duty, other)) })
}

// The planner's shifts in one campaign, as a file for their calendar app.
export query calendar_file(user: User, now: Now, db: State, id: Text) -> Text {
  events = duties_in(db, user, id, now).map(duty => CalendarEvent {
    id: "{id}-{duty.day + 1}",
    title: "{duty.campaign_name}: day {duty.day + 1}",
    starts: duty.shift.starts,
    ends: duty.shift.ends,
  })

  ical.write(events, now)
}

fn clash(one: Duty, other: Duty) -> Bool {
  one.shift.overlaps(other.shift) and one.campaign_id != other.campaign_id
}

pub fn duties_in(db: State, user: User, id: Str, now: Moment) -> List<Duty> {
  claim if succeeds { are_workable(db, user, now, result) }

  me = access.find_planner(db, user.id, id) else return []
  zone = access.own_hours(db, user, id)?.details.zone else panic("a planner has hours")
  schedule = access.find_schedule(db, id, now)
  days = me.partner_id.map(partner_id => rosters.days_of(db, schedule, user.id, partner_id)) else []
  worked = access.own_worked_days(db, user, schedule)
  campaign_name = access.find_campaign(db, id).details.name
  duties_on(days, worked, stand_in_days(db, schedule, user.id), schedule, campaign_name, zone, now)
}

// As with a roster, what's saved is brought up to date with the planner's hours.
fn stand_in_days(db: State, schedule: Schedule, planner_id: Str) -> List<Bool> {
  saved = rosters.days_standing_in(db, schedule, planner_id)
  if not saved.has(true) { return saved }
  workable = access.workable_days(db, schedule, planner_id)
  List.filled_by(saved.size, day => saved[day] and (day < schedule.begun or workable[day]))
}

// `days` is the planner's roster, which is empty if they have no partner.
fn duties_on(
  days: [Day],
  worked: [Bool],
  stands_in: [Bool],
  schedule: Schedule,
  campaign_name: Str,
  zone: Str,
  now: Moment,
) -> List<Duty> {
  place = zones.saved(zone)
  var duties = List<Duty>()
  for day, shift in schedule.shifts {
    if (days.get(day)?.taker == :first or worked[day] or stands_in[day]) and shift.ends > now {
      duties.push(Duty {
        campaign_id: schedule.campaign_id,
        campaign_name,
        day,
        shift,
        zone,
        local: shift.on_clocks(place),
        is_stand_in: stands_in[day],
      })
    }
  }

  duties
}
