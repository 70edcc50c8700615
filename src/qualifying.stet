// Who qualifies to stand in on a pair's open day.
import ./access { Schedule }
import ./rosters
import ./sharing { Taker }
import ./state { PairKey, Post, State }

pub fn post_for(pair: PairKey, planner_id: Str, day: Size) -> Post {
  (pair.0, planner_id, day, pair.1, pair.2)
}

pub fn pair_of(post: Post) -> PairKey { (post.0, post.3, post.4) }

// For each of these, whether its colleague qualifies for it.
pub fn which_qualify(db: State, schedule: Schedule, posts: [Post]) -> List<Bool> {
  workable = workable_by_planner(db, schedule, posts)
  posts.map(post => {
    (id, planner_id, day, _, _) = post
    schedule.begun <= day < schedule.shifts.size
      and workable[planner_id][day]
      and is_open(db, pair_of(post), day)
      and access.is_colleague(db, pair_of(post), planner_id)
      and not has_seat(db, id, planner_id, day)
  })
}

// Working out someone's days is slow, so this does it once for each planner.
fn workable_by_planner(db: State, schedule: Schedule, posts: [Post]) -> Map<Text, List<Bool>> {
  var found = Map<Text, List<Bool>>()
  for (_, planner_id, _, _, _) in posts {
    if not found.has(planner_id) {
      found[planner_id] = access.workable_days(db, schedule, planner_id)
    }
  }

  found
}

pub fn is_open(db: State, pair: PairKey, day: Size) -> Bool {
  db.rosters.get(pair)?.takers.get(day) == Taker.nobody
}

// Whether this planner already has a seat on this day.
pub fn has_seat(db: State, id: Str, planner_id: Str, day: Size) -> Bool {
  partner_id = db.partners.get((id, planner_id)) else return false
  mine = if planner_id < partner_id { Taker.first } else { Taker.second }
  db.rosters.get(rosters.key_of(id, planner_id, partner_id))?.takers.get(day) == mine
}
