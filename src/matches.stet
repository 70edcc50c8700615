// The planners whom someone could share a seat with.
import server/backend { Now, User }
import ./access { Planner, Schedule, Standing }
import ./account
import ./ranking { Candidate, Ranked }
import ./state { State }

// What a planner goes by when they ask for a partnership or agree to one.
pub data Offer { planner_id: Text, days_together: Int }

pub data Match {
  offer: Offer,
  name: Text,
  workable: List<Bool>,
  days_shared: Int,
  standing: Standing,
}

// Two different planners of one specialty, neither of whom has a partner.
pub spec fn could_pair(db: State, id: Str, one_id: Str, other_id: Str) -> Bool {
  one_id != other_id
    and db.specialties.row((id, one_id)) is some(specialty)
    and db.specialties.row((id, other_id)) == specialty
    and db.partners.row((id, one_id)) is none
    and db.partners.row((id, other_id)) is none
}

// How many of the days to come at least one of the two could work.
pub spec fn days_covered(db: State, schedule: Schedule, one_id: Str, other_id: Str) -> Int {
  range_list(schedule.begun, schedule.shifts.size).count(day => {
    access.can_work(db, schedule.campaign_id, one_id, schedule.shifts[day])
      or access.can_work(db, schedule.campaign_id, other_id, schedule.shifts[day])
  })
}

// The best match is first. Someone who hasn't joined, or who has a partner, has none.
export query list(user: User, now: Now, db: State, id: Text) -> List<Match> {
  claim if db.campaigns.has(id) { succeeds }

  // It has everyone whom the user could pair up with, once each, and nobody else.
  claim if succeeds {
    every other_id: Text {
      (any found in result { found.offer.planner_id == other_id })
        == could_pair(db, id, user.id, other_id)
    }
  }

  claim if succeeds { result.all_distinct(found => found.offer.planner_id) }
  claim if succeeds {
    every found in result {
      found.offer.days_together
        == days_covered(db, access.find_schedule(db, id, now), user.id, found.offer.planner_id)
    }
  }

  claim if succeeds {
    every i in 1..result.size {
      result[i - 1].offer.days_together >= result[i].offer.days_together
    }
  }

  me = access.find_planner(db, user.id, id) else return []
  schedule = access.find_schedule(db, id, now)
  ranked_for(db, schedule, me).map(ranked => Match {
    offer: offer_of(ranked),
    name: ranked.candidate.name,
    workable: ranked.candidate.workable,
    days_shared: ranked.shared,
    standing: access.standing(db, me, ranked.candidate.id),
  })
}

pub fn offer_between(db: State, schedule: Schedule, me: Planner, other_id: Str) -> Offer {
  claim result.planner_id == other_id
  claim result.days_together == days_covered(db, schedule, me.id, other_id)

  mine = access.workable_days(db, schedule, me.id)
  offer_of(ranking.score(mine, candidate_of(db, schedule, other_id), schedule.begun))
}

fn ranked_for(db: State, schedule: Schedule, me: Planner) -> List<Ranked> {
  claim is_permutation(result.map(ranked => ranked.candidate.id), access.possible_partners(db, me))
  claim every ranked in result {
    ranked.together == days_covered(db, schedule, me.id, ranked.candidate.id)
  }

  claim every i in 1..result.size { result[i - 1].together >= result[i].together }

  candidates = candidates_for(db, schedule, me)
  prove candidates.map(candidate => candidate.id) == access.possible_partners(db, me)
  ranking.rank(access.workable_days(db, schedule, me.id), candidates, schedule.begun)
}

pub fn candidates_for(db: State, schedule: Schedule, me: Planner) -> List<Candidate> {
  access.possible_partners(db, me).map(id => candidate_of(db, schedule, id))
}

fn candidate_of(db: State, schedule: Schedule, id: Str) -> Candidate {
  Candidate { id, name: account.name_of(db, id), workable: access.workable_days(db, schedule, id) }
}

fn offer_of(ranked: Ranked) -> Offer {
  Offer { planner_id: ranked.candidate.id, days_together: ranked.together }
}
