// Who qualifies to stand in on a pair's open day.
import ./access { Schedule }
import ./rosters
import ./sharing { Taker }
import ./state { PairKey, Post, StandIn, StandInKey, State }

pub fn post_for(pair: PairKey, planner_id: Str, day: Size) -> Post {
  (pair.0, planner_id, day, pair.1, pair.2)
}

pub fn pair_of(post: Post) -> PairKey { (post.0, post.3, post.4) }

pub fn post_of(key: StandInKey, row: StandIn) -> Post {
  (key.0, key.1, key.2, row.first_id, row.second_id)
}

// The campaign's stand-ins, on the days that haven't begun.
pub fn filled_posts(db: State, schedule: Schedule) -> List<Post> {
  db.stand_ins.all()
    .under(schedule.campaign_id)
    .to_list()
    .filter(((key, _)) => key.2 >= schedule.begun)
    .map(((key, row)) => post_of(key, row))
}

// For each of these, whether its colleague qualifies for it. One who already has it still does.
pub fn which_qualify(db: State, schedule: Schedule, posts: [Post]) -> List<Bool> {
  workable = workable_by_planner(db, schedule, posts)
  posts.map(post => {
    (_, planner_id, day, _, _) = post
    schedule.begun <= day < schedule.shifts.size
      and workable[planner_id][day]
      and is_open_to(db, post)
      and access.is_colleague(db, pair_of(post), planner_id)
      and not has_other_seat(db, post)
  })
}

// Working out someone's days is slow, so this does it once for each planner.
fn workable_by_planner(db: State, schedule: Schedule, posts: [Post]) -> Map<Text, List<Bool>> {
  var found = Map<Text, List<Bool>>()
  for (_, planner_id, _, _, _) in posts {
    if not found.has(planner_id) {
      found[planner_id] = access.workable_days(db, schedule, planner_id)
    }
  }

  found
}

// Neither partner has the day, and no other colleague does.
pub fn is_open_to(db: State, post: Post) -> Bool {
  (pair, day) = (pair_of(post), post.2)
  db.rosters.get(pair)?.takers.get(day) == Taker.nobody
    and (stand_in_on(db, pair, day) else post.1) == post.1
}

// The id of whoever stands in on this pair's day.
pub fn stand_in_on(db: State, pair: PairKey, day: Size) -> Text? {
  db.stand_ins.all_with_key(it => it.seat, (pair.0, pair.1, pair.2, day)).keys().first()?.1
}

pub fn is_filled(db: State, post: Post) -> Bool {
  db.stand_ins.get((post.0, post.1, post.2)) is some(row)
    and row.first_id == post.3
    and row.second_id == post.4
}

// The colleague has that day on their own roster, or stands in for another pair.
fn has_other_seat(db: State, post: Post) -> Bool {
  (id, planner_id, day, _, _) = post
  (db.stand_ins.has((id, planner_id, day)) and not is_filled(db, post))
    or has_own_seat(db, id, planner_id, day)
}

pub fn has_own_seat(db: State, id: Str, planner_id: Str, day: Size) -> Bool {
  partner_id = db.partners.get((id, planner_id)) else return false
  mine = if planner_id < partner_id { Taker.first } else { Taker.second }
  db.rosters.get(rosters.key_of(id, planner_id, partner_id))?.takers.get(day) == mine
}
