// Who qualifies to stand in on a pair's open day.
import ./access { Schedule }
import ./campaigns { has_begun_spec }
import ./posts { Post, post_for, post_of }
import ./rosters
import ./sharing { Taker }
import ./shifts
import ./state { campaign_of, PairKey, StandIn, StandInKey, State }

// ## What it means to qualify

pub spec fn stands_in_spec(db: State, post: Post) -> Bool {
  db.stand_ins.row((post.campaign_id, post.colleague_id, post.day)) is some(row)
    and row.first_id == post.first_id
    and row.second_id == post.second_id
}

pub spec fn has_own_seat_spec(db: State, id: Str, planner_id: Str, day: Size) -> Bool {
  partner_id = db.partners.row((id, planner_id)) else return false
  if planner_id < partner_id {
    rosters.taker_on(db, (id, planner_id, partner_id), day) == :first
  } else {
    rosters.taker_on(db, (id, partner_id, planner_id), day) == :second
  }
}

// All that has to stay true for a stand-in to keep a day that's to come.
pub spec fn suits(db: State, post: Post, now: Moment) -> Bool {
  Post { campaign_id: id, colleague_id, day, first_id, second_id } = post
  campaign = db.campaigns.row(id) else return false
  shift = shifts.on_day(campaign.details.timing, day) else return false
  roster = db.rosters.row((id, first_id, second_id)) else return false
  specialty = db.specialties.row((id, first_id)) else return false
  now < shift.starts
    and roster.takers.get(day) == Taker.nobody
    and colleague_id != first_id
    and colleague_id != second_id
    and db.specialties.row((id, colleague_id)) == specialty
    and access.can_work(db, id, colleague_id, shift)
    and not has_own_seat_spec(db, id, colleague_id, day)
}

// Nobody stands in for the pair that day, and the colleague stands in for no pair.
pub spec fn is_vacant_spec(db: State, post: Post) -> Bool {
  db.stand_ins.row((post.campaign_id, post.colleague_id, post.day)) is none
    and every other_id: Text {
      not stands_in_spec(db, Post { ..post, colleague_id: other_id })
    }
}

pub spec fn qualifies(db: State, post: Post, now: Moment) -> Bool {
  suits(db, post, now) and is_vacant_spec(db, post)
}

// ## Testing many days at once
// The posts have to be in the campaign that has this id.

pub fn which_qualify(db: State, id: Str, posts: [Post], now: Moment) -> List<Bool> {
  proved require every post in posts { post.campaign_id == id }
  claim result.size == posts.size
  claim every i in 0..posts.size { result[i] == qualifies(db, posts[i], now) }

  do_suit = which_suit(db, id, posts, now)
  List.filled_by(posts.size, i => do_suit[i] and is_vacant(db, posts[i]))
}

pub fn which_suit(db: State, id: Str, posts: [Post], now: Moment) -> List<Bool> {
  proved require every post in posts { post.campaign_id == id }
  claim result.size == posts.size
  claim every i in 0..posts.size { result[i] == suits(db, posts[i], now) }

  if posts.is_empty() { return [] }
  schedule = access.find_schedule(db, id, now) catch _ { return List.filled(posts.size, false) }
  workable = workable_by_planner(db, schedule, posts)
  posts.map(post => {
    Post { colleague_id, day, .. } = post
    pair = post.pair()
    schedule.begun <= day < schedule.shifts.size
      and workable[colleague_id][day]
      and is_left_open(db, pair, day)
      and access.is_colleague(db, pair, colleague_id)
      and not has_own_seat(db, id, colleague_id, day)
  })
}

// Working out someone's days is slow, so this does it once for each planner.
fn workable_by_planner(db: State, schedule: Schedule, posts: [Post]) -> Map<Text, List<Bool>> {
  claim every post in posts { result.has(post.colleague_id) }
  claim every planner_id, days in result {
    access.are_workable_days(db, schedule, planner_id, days)
  }

  var found = Map<Text, List<Bool>>()
  for done, Post { colleague_id, .. } in posts {
    invariant every post in posts[..done] { found.has(post.colleague_id) }
    invariant every other_id, days in found {
      access.are_workable_days(db, schedule, other_id, days)
    }

    if not found.has(colleague_id) {
      found[colleague_id] = access.workable_days(db, schedule, colleague_id)
    }
  }

  found
}

// ## One day

// Neither partner has the day, though a stand-in may.
pub fn is_left_open(db: State, pair: PairKey, day: Size) -> Bool {
  db.rosters.get(pair)?.takers.get(day) == Taker.nobody
}

pub fn has_own_seat(db: State, id: Str, planner_id: Str, day: Size) -> Bool {
  claim result == has_own_seat_spec(db, id, planner_id, day)

  partner_id = db.partners.get((id, planner_id)) else return false
  mine = if planner_id < partner_id { Taker.first } else { Taker.second }
  db.rosters.get(rosters.key_of(id, planner_id, partner_id))?.takers.get(day) == mine
}

pub fn is_vacant(db: State, post: Post) -> Bool {
  claim result == is_vacant_spec(db, post)

  not db.stand_ins.has(post.stand_in_key()) and stand_in_on(db, post.pair(), post.day) is none
}

pub fn stands_in(db: State, post: Post) -> Bool {
  claim result == stands_in_spec(db, post)

  key = post.stand_in_key()
  db.stand_ins.get(key) is some(row) and post_of(key, row) == post
}

// The id of whoever stands in on this pair's day.
pub fn stand_in_on(db: State, pair: PairKey, day: Size) -> Text? {
  claim if result is some(planner_id) {
    stands_in_spec(db, post_for(pair, planner_id, day))
  } else {
    every planner_id: Text { not stands_in_spec(db, post_for(pair, planner_id, day)) }
  }

  keys_on(db, pair, day).first().map(((_, colleague_id, _)) => colleague_id)
}

pub fn keys_on(db: State, pair: PairKey, day: Size) -> List<StandInKey> {
  claim every key: StandInKey {
    (its_campaign, colleague_id, its_day) = key
    result.has(key)
      == (its_campaign == campaign_of(pair)
        and its_day == day
        and stands_in_spec(db, post_for(pair, colleague_id, day)))
  }

  (id, first_id, second_id) = pair
  db.stand_ins.all_with_key(it => it.seat, (id, first_id, second_id, day)).keys()
}

// The campaign's stand-ins, on the days that haven't begun.
pub fn filled_posts(db: State, id: Str, now: Moment) -> List<Post> {
  claim every post: Post {
    result.has(post)
      == (post.campaign_id == id
        and stands_in_spec(db, post)
        and not has_begun_spec(db, id, post.day, now))
  }

  begun = campaigns.count_begun(db, id, now)
  keys = db.stand_ins.all().under(id).keys()
  var posts = List<Post>()
  for done, key in keys {
    invariant every post: Post {
      posts.has(post)
        == (keys[..done].has(post.stand_in_key())
          and stands_in_spec(db, post)
          and post.day >= begun)
    }

    (_, _, day) = key
    if day >= begun and db.stand_ins.get(key) is some(row) { posts.push(post_of(key, row)) }
  }

  posts
}
