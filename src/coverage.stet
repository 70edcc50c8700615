// A team lead's view of who covers a campaign, and what they can do about it.
import calls
import server/backend { Now, Staff, Tx }
import ./access { Schedule }
import ./account
import ./entries
import ./partnerships
import ./rosters
import ./sharing { Taker }
import ./state { State }

pub data Named { id: Text, name: Text }
pub data Pair { first: Named, second: Named, takers: List<Taker> }
pub data Unpaired { planner: Named, workable: List<Bool> }

// `covered` says, for each day, whether any pair has someone on it.
pub data Cover {
  key specialty: Text,
  covered: List<Bool>,
  pairs: List<Pair>,
  unpaired: List<Unpaired>,
}

spec fn fits_hours(db: State, schedule: Schedule, cover: Cover) -> Bool {
  every pair in cover.pairs {
    db.partners.row((schedule.campaign_id, pair.first.id)) == pair.second.id
      and rosters.fit_hours(db, schedule, pair.first.id, pair.second.id, pair.takers)
  }
}

export query by_specialty(lead: Staff, now: Now, db: State, id: Text) -> List<Cover> {
  claim if succeeds {
    schedule = access.find_schedule(db, id, now)
    every cover in result { fits_hours(db, schedule, cover) }
  }

  schedule = access.find_schedule(db, id, now)
  access.find_campaign(db, id).details.specialties.map(specialty => {
    cover_of(db, schedule, specialty, access.all_planners(db, lead, id, specialty))
  })
}

fn cover_of(db: State, schedule: Schedule, specialty: Str, planner_ids: [Text]) -> Cover {
  claim fits_hours(db, schedule, result)

  var pairs = List<Pair>(), unpaired = List<Unpaired>()
  for planner in planner_ids.map(id => named(db, id)).sorted_by(it => it.name[..]) {
    partner_id = db.partners.get((schedule.campaign_id, planner.id)) else {
      unpaired.push(Unpaired { planner, workable: access.workable_days(db, schedule, planner.id) })
      continue
    }

    if pairs.any(pair => pair.second.id == planner.id) { continue }
    takers = rosters.days_of(db, schedule, planner.id, partner_id).map(day => day.taker)
    pairs.push(Pair { first: planner, second: named(db, partner_id), takers })
  }

  covered =
    List.filled_by(schedule.shifts.size, day => pairs.any(pair => pair.takers[day] != :nobody))
  Cover { specialty, covered, pairs, unpaired }
}

fn named(db: State, id: Str) -> Named { Named { id, name: account.name_of(db, id) } }

export mutation split_pair(
  _lead: Staff,
  edit db: State,
  edit tx: Tx,
  id: Text,
  first_id: Text,
  second_id: Text,
) {
  _ = access.schedule_to_change(db, id, tx.now)
  if db.partners.get((id, first_id)) != second_id {
    fail calls.invalid("Those two aren't partners now.")
  }

  partnerships.split_up(edit db, id, first_id)
}

// A lead whose screen is out of date mustn't end a partnership without knowing it.
export mutation remove_planner(
  _lead: Staff,
  edit db: State,
  edit tx: Tx,
  id: Text,
  planner_id: Text,
) {
  _ = access.schedule_to_change(db, id, tx.now)
  if db.partners.has((id, planner_id)) {
    fail calls.invalid("That planner has a partner now, so split the pair first.")
  }

  entries.remove(edit db, id, planner_id)
}
