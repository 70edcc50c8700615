// The planners whom someone could share a seat with.
import server/backend { Now, User }
import ./access { Planner, Schedule }
import ./account
import ./ranking { Candidate, Ranked }
import ./state { State }

// What a planner goes by when they ask for a partnership or agree to one.
pub data Offer { planner_id: Text, days_together: Int }

pub data Match { offer: Offer, name: Text, workable: List<Bool>, days_shared: Int }

// The best match is first. Someone who hasn't joined has none.
export query list(user: User, now: Now, db: State, id: Text) -> List<Match> {
  schedule = access.find_schedule(db, id, now)
  me = access.find_planner(db, user.id, id) else return []
  ranked_for(db, schedule, me).map(ranked => Match {
    offer: offer_of(ranked),
    name: ranked.candidate.name,
    workable: ranked.candidate.workable,
    days_shared: ranked.shared,
  })
}

fn ranked_for(db: State, schedule: Schedule, me: Planner) -> List<Ranked> {
  candidates = access.possible_partners(db, me).map(id => Candidate {
    id,
    name: account.name_of(db, id),
    workable: access.workable_days(db, schedule, id),
  })

  ranking.rank(access.workable_days(db, schedule, me.id), candidates, schedule.begun)
}

fn offer_of(ranked: Ranked) -> Offer {
  Offer { planner_id: ranked.candidate.id, days_together: ranked.together }
}
