// Who qualifies to stand in on a pair's open day.
import ./access { Schedule }
import ./campaigns { has_begun_spec }
import ./rosters
import ./sharing { Taker }
import ./shifts
import ./state { PairKey, Post, StandIn, StandInKey, State }

pub fn post_for(pair: PairKey, planner_id: Str, day: Size) -> Post {
  (pair.0, planner_id, day, pair.1, pair.2)
}

pub fn post_of(key: StandInKey, row: StandIn) -> Post {
  (key.0, key.1, key.2, row.first_id, row.second_id)
}

pub fn pair_of(post: Post) -> PairKey { (post.0, post.3, post.4) }

// ## What it means to qualify

pub spec fn stands_in_spec(db: State, post: Post) -> Bool {
  db.stand_ins.row((post.0, post.1, post.2)) is some(row)
    and row.first_id == post.3
    and row.second_id == post.4
}

pub spec fn has_own_seat_spec(db: State, id: Str, planner_id: Str, day: Size) -> Bool {
  partner_id = db.partners.row((id, planner_id)) else return false
  if planner_id < partner_id {
    rosters.taker_on(db, (id, planner_id, partner_id), day) == :first
  } else {
    rosters.taker_on(db, (id, partner_id, planner_id), day) == :second
  }
}

// All that has to stay true for a stand-in to keep a day that's to come.
pub spec fn suits(db: State, post: Post, now: Moment) -> Bool {
  (id, planner_id, day, first_id, second_id) = post
  campaign = db.campaigns.row(id) else return false
  shift = shifts.on_day(campaign.details.timing, day) else return false
  roster = db.rosters.row((id, first_id, second_id)) else return false
  specialty = db.specialties.row((id, first_id)) else return false
  now < shift.starts
    and roster.takers.get(day) == Taker.nobody
    and planner_id != first_id
    and planner_id != second_id
    and db.specialties.row((id, planner_id)) == specialty
    and access.can_work(db, id, planner_id, shift)
    and not has_own_seat_spec(db, id, planner_id, day)
}

// Nobody stands in for the pair that day, and the colleague stands in for no pair.
pub spec fn is_vacant_spec(db: State, post: Post) -> Bool {
  (id, planner_id, day, first_id, second_id) = post
  db.stand_ins.row((id, planner_id, day)) is none and every other_id: Text {
    not stands_in_spec(db, (id, other_id, day, first_id, second_id))
  }
}

pub spec fn qualifies(db: State, post: Post, now: Moment) -> Bool {
  suits(db, post, now) and is_vacant_spec(db, post)
}

// ## Testing many days at once
// The posts have to be in the campaign that has this id.

pub fn which_qualify(db: State, id: Str, posts: [Post], now: Moment) -> List<Bool> {
  proved require every post in posts { post.0 == id }
  claim result.size == posts.size
  claim every i in 0..posts.size { result[i] == qualifies(db, posts[i], now) }

  do_suit = which_suit(db, id, posts, now)
  List.filled_by(posts.size, i => do_suit[i] and is_vacant(db, posts[i]))
}

pub fn which_suit(db: State, id: Str, posts: [Post], now: Moment) -> List<Bool> {
  proved require every post in posts { post.0 == id }
  claim result.size == posts.size
  claim every i in 0..posts.size { result[i] == suits(db, posts[i], now) }

  if posts.is_empty() { return [] }
  schedule = access.find_schedule(db, id, now) catch _ { return List.filled(posts.size, false) }
  workable = workable_by_planner(db, schedule, posts)
  posts.map(post => {
    (_, planner_id, day, _, _) = post
    schedule.begun <= day < schedule.shifts.size
      and workable[planner_id][day]
      and is_left_open(db, pair_of(post), day)
      and access.is_colleague(db, pair_of(post), planner_id)
      and not has_own_seat(db, id, planner_id, day)
  })
}

// Working out someone's days is slow, so this does it once for each planner.
fn workable_by_planner(db: State, schedule: Schedule, posts: [Post]) -> Map<Text, List<Bool>> {
  claim every post in posts { result.has(post.1) }
  claim every planner_id, days in result {
    access.are_workable_days(db, schedule, planner_id, days)
  }

  var found = Map<Text, List<Bool>>()
  for done, (_, planner_id, _, _, _) in posts {
    invariant every post in posts[..done] { found.has(post.1) }
    invariant every other_id, days in found {
      access.are_workable_days(db, schedule, other_id, days)
    }

    if not found.has(planner_id) {
      found[planner_id] = access.workable_days(db, schedule, planner_id)
    }
  }

  found
}

// ## One day

// Neither partner has the day, though a stand-in may.
pub fn is_left_open(db: State, pair: PairKey, day: Size) -> Bool {
  db.rosters.get(pair)?.takers.get(day) == Taker.nobody
}

pub fn has_own_seat(db: State, id: Str, planner_id: Str, day: Size) -> Bool {
  claim result == has_own_seat_spec(db, id, planner_id, day)

  partner_id = db.partners.get((id, planner_id)) else return false
  mine = if planner_id < partner_id { Taker.first } else { Taker.second }
  db.rosters.get(rosters.key_of(id, planner_id, partner_id))?.takers.get(day) == mine
}

pub fn is_vacant(db: State, post: Post) -> Bool {
  claim result == is_vacant_spec(db, post)

  not db.stand_ins.has((post.0, post.1, post.2)) and stand_in_on(db, pair_of(post), post.2) is none
}

pub fn stands_in(db: State, post: Post) -> Bool {
  claim result == stands_in_spec(db, post)

  key = (post.0, post.1, post.2)
  db.stand_ins.get(key) is some(row) and post_of(key, row) == post
}

// The id of whoever stands in on this pair's day.
pub fn stand_in_on(db: State, pair: PairKey, day: Size) -> Text? {
  claim if result is some(planner_id) {
    stands_in_spec(db, post_for(pair, planner_id, day))
  } else {
    every planner_id: Text { not stands_in_spec(db, post_for(pair, planner_id, day)) }
  }

  keys_on(db, pair, day).first()?.1
}

pub fn keys_on(db: State, pair: PairKey, day: Size) -> List<StandInKey> {
  claim every key: StandInKey {
    result.has(key)
      == (key.0 == pair.0 and key.2 == day and stands_in_spec(db, post_for(pair, key.1, day)))
  }

  db.stand_ins.all_with_key(it => it.seat, (pair.0, pair.1, pair.2, day)).keys()
}

// The campaign's stand-ins, on the days that haven't begun.
pub fn filled_posts(db: State, id: Str, now: Moment) -> List<Post> {
  claim every post: Post {
    result.has(post)
      == (post.0 == id and stands_in_spec(db, post) and not has_begun_spec(db, id, post.2, now))
  }

  begun = campaigns.count_begun(db, id, now)
  keys = db.stand_ins.all().under(id).keys()
  var posts = List<Post>()
  for done, key in keys {
    invariant every post: Post {
      posts.has(post)
        == (keys[..done].has((post.0, post.1, post.2))
          and stands_in_spec(db, post)
          and post.2 >= begun)
    }

    if key.2 >= begun and db.stand_ins.get(key) is some(row) { posts.push(post_of(key, row)) }
  }

  posts
}
