// A team lead's view of who covers a campaign, and what they can do about it.
import calls
import extra/text_order
import server/backend { Now, Staff, Tx }
import ./access { Schedule }
import ./account { Named, named }
import ./entries
import ./partnerships
import ./rosters
import ./sharing { Taker }
import ./state { State }

pub data Pair { first: Named, second: Named, takers: List<Taker>, stand_ins: List<Named?> }
pub data Unpaired { planner: Named, workable: List<Bool> }

// `days` says, for each day, whether this planner worked it in a partnership that has ended.
pub data Worked { planner: Named, days: List<Bool> }

// `covered` says, for each day, whether anyone worked it or any pair has someone on it, who may
// be a stand-in.
pub data Cover {
  key specialty: Text,
  covered: List<Bool>,
  pairs: List<Pair>,
  unpaired: List<Unpaired>,
  worked: List<Worked>,
}

spec fn fits_hours(db: State, schedule: Schedule, cover: Cover) -> Bool {
  every pair in cover.pairs {
    db.partners.row((schedule.campaign_id, pair.first.id)) == pair.second.id
      and rosters.fit_hours(db, schedule, pair.first.id, pair.second.id, pair.takers)
      and pair.stand_ins.size == schedule.shifts.size
      and rosters.names_stand_ins(
        db,
        rosters.key_of(schedule.campaign_id, pair.first.id, pair.second.id),
        pair.stand_ins,
      )
  }
}

// A lead is told that a day to come is covered just when one of the pairs has someone for it.
spec fn shows_the_gaps(db: State, schedule: Schedule, cover: Cover) -> Bool {
  cover.covered.size == schedule.shifts.size and every day in schedule.begun..schedule.shifts.size {
    cover.covered[day] == any pair in cover.pairs {
      access.can_work(db, schedule.campaign_id, pair.first.id, schedule.shifts[day])
        or access.can_work(db, schedule.campaign_id, pair.second.id, schedule.shifts[day])
        or pair.stand_ins[day] is not none
    }
  }
}

// A lead is told just who worked each day of the partnerships that have ended.
spec fn names_who_worked(db: State, schedule: Schedule, specialty: Str, worked: [Worked]) -> Bool {
  (every it in worked {
    access.are_worked_days(db, schedule, (schedule.campaign_id, it.planner.id, specialty), it.days)
  })
    and every planner_id: Text {
      if db.worked.row((schedule.campaign_id, planner_id, specialty)) is not none {
        any it in worked { it.planner.id == planner_id }
      }
    }
}

// And that each of those days was covered.
spec fn shows_the_past(db: State, schedule: Schedule, cover: Cover) -> Bool {
  names_who_worked(db, schedule, cover.specialty, cover.worked) and every it in cover.worked {
    every day in 0..schedule.begun {
      if it.days[day] { cover.covered[day] }
    }
  }
}

export query by_specialty(lead: Staff, now: Now, db: State, id: Text) -> List<Cover> {
  claim if succeeds {
    schedule = access.find_schedule(db, id, now)
    every cover in result {
      fits_hours(db, schedule, cover)
        and shows_the_gaps(db, schedule, cover)
        and shows_the_past(db, schedule, cover)
    }
  }

  schedule = access.find_schedule(db, id, now)
  access.find_campaign(db, id).details.specialties.map(specialty => {
    planner_ids = access.all_planners(db, lead, id, specialty)
    cover_of(db, schedule, specialty, planner_ids, worked_in(db, lead, schedule, specialty))
  })
}

pub fn cover_of(
  db: State,
  schedule: Schedule,
  specialty: Str,
  planner_ids: [Text],
  worked: [Worked],
) -> Cover {
  claim fits_hours(db, schedule, result)
  claim if names_who_worked(db, schedule, specialty, worked) {
    shows_the_gaps(db, schedule, result) and shows_the_past(db, schedule, result)
  }

  (partners, singles) = sort_out(db, schedule.campaign_id, planner_ids)
  pairs = partners.map(((first, second)) => shown_pair(db, schedule, first, second))
  unpaired = singles.map(planner => Unpaired {
    planner,
    workable: access.workable_days(db, schedule, planner.id),
  })

  covered = covered_by(pairs, worked, schedule.shifts.size)
  Cover { specialty, covered, pairs, unpaired, worked }
}

pub fn shown_pair(db: State, schedule: Schedule, first: Named, second: Named) -> Pair {
  key = rosters.key_of(schedule.campaign_id, first.id, second.id)
  Pair {
    first,
    second,
    takers: rosters.days_of(db, schedule, first.id, second.id).map(day => day.taker),
    stand_ins: rosters.stand_ins_of(db, schedule, key),
  }
}

// These are in order of name.
fn worked_in(db: State, lead: Staff, schedule: Schedule, specialty: Str) -> List<Worked> {
  claim names_who_worked(db, schedule, specialty, result)

  access.all_worked_days(db, lead, schedule, specialty)
    .map(((planner_id, days)) => Worked { planner: named(db, planner_id), days })
    .sorted_by(it => text_order.sort_key(it.planner.name))
}

// Returns the pairs, and those who have no partner. Both are in order of name.
fn sort_out(db: State, id: Str, planner_ids: [Text]) -> (List<(Named, Named)>, List<Named>) {
  claim every pair in result.0 { db.partners.row((id, pair.0.id)) == pair.1.id }

  var pairs = List<(Named, Named)>(), singles = List<Named>()
  planners = planner_ids.map(planner_id => named(db, planner_id))
  for planner in planners.sorted_by(it => text_order.sort_key(it.name)) {
    partner_id = db.partners.get((id, planner.id)) else {
      singles.push(planner)
      continue
    }

    if not pairs.any(pair => pair.1.id == planner.id) {
      pairs.push((planner, named(db, partner_id)))
    }
  }

  (pairs, singles)
}

fn covered_by(pairs: [Pair], worked: [Worked], day_count: Size) -> List<Bool> {
  List.filled_by(day_count, day => {
    pairs.any(pair => pair.takers[day] != :nobody or pair.stand_ins[day] is not none)
      or worked.any(it => it.days[day])
  })
}

export mutation split_pair(
  _lead: Staff,
  edit db: State,
  edit tx: Tx,
  id: Text,
  first_id: Text,
  second_id: Text,
) {
  _ = access.schedule_to_change(db, id, tx.now)
  if db.partners.get((id, first_id)) != second_id {
    fail calls.invalid("Those two aren't partners now.")
  }

  partnerships.split_up(edit db, id, first_id, tx.now)
}

// A lead whose screen is out of date mustn't end a partnership without knowing it.
export mutation remove_planner(
  _lead: Staff,
  edit db: State,
  edit tx: Tx,
  id: Text,
  planner_id: Text,
) {
  _ = access.schedule_to_change(db, id, tx.now)
  if db.partners.has((id, planner_id)) {
    fail calls.invalid("That planner has a partner now, so split the pair first.")
  }

  entries.remove(edit db, id, planner_id, tx.now)
}
