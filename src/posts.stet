// A post is a colleague on one of a pair's days, whether they've been asked for it, stand in on it
// or are only being considered.
import ./state { PairKey, PostKey, StandIn, StandInKey, State }

// `first_id` and `second_id` are the two partners' ids, in order.
pub data Post { campaign_id: Text, colleague_id: Text, day: Size, first_id: Text, second_id: Text }

pub fn post_for(pair: PairKey, colleague_id: Str, day: Size) -> Post {
  (campaign_id, first_id, second_id) = pair
  Post { campaign_id, colleague_id, day, first_id, second_id }
}

pub fn Post.pair(self) -> PairKey { (@campaign_id, @first_id, @second_id) }

pub fn Post.has_partner(self, planner_id: Str) -> Bool {
  planner_id == @first_id or planner_id == @second_id
}

// ## In `State.stand_ins`

pub fn Post.stand_in_key(self) -> StandInKey { (@campaign_id, @colleague_id, @day) }

pub fn post_of(key: StandInKey, row: StandIn) -> Post {
  (campaign_id, colleague_id, day) = key
  Post { campaign_id, colleague_id, day, first_id: row.first_id, second_id: row.second_id }
}

// ## In `State.waiting_days`

pub fn Post.key(self) -> PostKey { (@campaign_id, @colleague_id, @day, @first_id, @second_id) }

pub fn post_at(key: PostKey) -> Post {
  claim result.key() == key

  (campaign_id, colleague_id, day, first_id, second_id) = key
  Post { campaign_id, colleague_id, day, first_id, second_id }
}

// The posts that are waiting for an answer in this campaign.
pub fn waiting_posts(db: State, id: Str) -> List<Post> {
  claim every post: Post {
    result.has(post) == (post.campaign_id == id and db.waiting_days.row(post.key()) is not none)
  }

  // Each change walks all of these, so this moves the keys' texts, where `post_at` would copy them.
  keys = db.waiting_days.all().under(id).keys()
  spec all_keys = keys
  var posts = List<Post>()
  for done, (campaign_id, colleague_id, day, first_id, second_id) in take keys {
    invariant every post: Post { posts.has(post) == all_keys[..done].has(post.key()) }

    posts.push(Post { campaign_id, colleague_id, day, first_id, second_id })
  }

  posts
}
