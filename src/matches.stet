// The planners whom someone could share a seat with.
import server/backend { Now, User }
import ./access { Planner, Schedule, Standing }
import ./account
import ./ranking { Candidate, Ranked }
import ./state { State }

// What a planner goes by when they ask for a partnership or agree to one.
pub data Offer { planner_id: Text, days_together: Int }

pub data Match {
  offer: Offer,
  name: Text,
  workable: List<Bool>,
  days_shared: Int,
  standing: Standing,
}

// The best match is first. Someone who hasn't joined, or who has a partner, has none.
export query list(user: User, now: Now, db: State, id: Text) -> List<Match> {
  me = access.find_planner(db, user.id, id) else return []
  schedule = access.find_schedule(db, id, now)
  ranked_for(db, schedule, me).map(ranked => Match {
    offer: offer_of(ranked),
    name: ranked.candidate.name,
    workable: ranked.candidate.workable,
    days_shared: ranked.shared,
    standing: access.standing(db, me, ranked.candidate.id),
  })
}

pub fn offer_between(db: State, schedule: Schedule, me: Planner, other_id: Str) -> Offer {
  ranked = ranked_for(db, schedule, me)
  offer_of(ranked.first_where(it => it.candidate.id == other_id) else panic("they can't pair up"))
}

fn ranked_for(db: State, schedule: Schedule, me: Planner) -> List<Ranked> {
  candidates = access.possible_partners(db, me).map(id => Candidate {
    id,
    name: account.name_of(db, id),
    workable: access.workable_days(db, schedule, id),
  })

  ranking.rank(access.workable_days(db, schedule, me.id), candidates, schedule.begun)
}

fn offer_of(ranked: Ranked) -> Offer {
  Offer { planner_id: ranked.candidate.id, days_together: ranked.together }
}
