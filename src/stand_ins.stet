// Asking a colleague to stand in on a pair's open days, answering, and releasing a day.
import calls
import extra/text_order
import server/backend { Now, Tx, User }
import ../share/clock { LocalShift }
import ./access { Planner, Schedule }
import ./account { Named }
import ./lapses
import ./posts { Post, post_at, post_for, post_of }
import ./qualifying { qualifies }
import ./rosters
import ./rules
import ./shifts { Shift }
import ./stand_in_mail
import ./state { campaign_of, PairKey, PostKey, StandIn, StandInKey, State }
import ./zones

// ## What a pair does

// `days` are the pair's open days that this planner qualifies for, and `asked` has those of them
// that are waiting for an answer.
pub data Colleague { planner: Named, days: List<Size>, asked: List<Size> }

spec fn are_all_who_qualify(
  db: State,
  pair: PairKey,
  colleagues: [Colleague],
  now: Moment,
) -> Bool {
  every planner_id: Text {
    every day: Size {
      qualifies(db, post_for(pair, planner_id, day), now)
        == any it in colleagues { it.planner.id == planner_id and it.days.has(day) }
    }
  }
}

// Those who qualify for any of the pair's open days, in order of name.
export query offered(user: User, now: Now, db: State, id: Text) -> List<Colleague> {
  claim if succeeds
      and db.specialties.has((id, user.id))
      and db.partners.row((id, user.id)) is some(partner_id) {
    are_all_who_qualify(db, rosters.key_of(id, user.id, partner_id), result, now)
  }

  partner_id = access.find_planner(db, user.id, id)?.partner_id else return []
  day_count = access.find_campaign(db, id).details.timing.day_count
  in_order(colleagues_of(db, rosters.key_of(id, user.id, partner_id), day_count, now))
}

fn in_order(colleagues: [Colleague]) -> List<Colleague> {
  claim every it in result { colleagues.has(it) }
  claim every it in colleagues { it.days.is_empty() or result.has(it) }

  colleagues
    .filter(it => not it.days.is_empty())
    .sorted_by(it => text_order.sort_key(it.planner.name))
}

pub fn colleagues_of(db: State, pair: PairKey, day_count: Size, now: Moment) -> List<Colleague> {
  claim if db.campaigns.row(campaign_of(pair))?.details.timing.day_count == day_count {
    are_all_who_qualify(db, pair, result, now)
  }

  open_days = open_days_of(db, pair, day_count)
  access.colleagues(db, pair).map(planner_id => colleague_of(db, pair, planner_id, open_days, now))
}

pub fn colleague_of(
  db: State,
  pair: PairKey,
  planner_id: Str,
  open_days: [Size],
  now: Moment,
) -> Colleague {
  claim result.planner.id == planner_id
  claim every day: Size {
    result.days.has(day)
      == (open_days.has(day) and qualifies(db, post_for(pair, planner_id, day), now))
  }

  posts = open_days.map(day => post_for(pair, planner_id, day))
  days = picked(open_days, qualifying.which_qualify(db, campaign_of(pair), posts, now))
  asked = days.filter(day => db.waiting_days.has(post_for(pair, planner_id, day).key()))
  Colleague { planner: account.named(db, planner_id), days, asked }
}

fn picked(days: [Size], is_picked: [Bool]) -> List<Size> {
  require is_picked.size == days.size
  claim every day: Size {
    result.has(day) == any i in 0..days.size { days[i] == day and is_picked[i] }
  }

  var found = List<Size>()
  for done, day in days {
    invariant every other: Size {
      found.has(other) == any i in 0..done { days[i] == other and is_picked[i] }
    }

    if is_picked[done] { found.push(day) }
  }

  found
}

fn open_days_of(db: State, pair: PairKey, day_count: Size) -> List<Size> {
  claim every day: Size {
    result.has(day) == (day < day_count and is_open_day_spec(db, pair, day))
  }

  var days = List<Size>()
  for day in 0..day_count {
    invariant every other: Size {
      days.has(other) == (other < day and is_open_day_spec(db, pair, other))
    }

    if is_open_day(db, pair, day) { days.push(day) }
  }

  days
}

spec fn is_open_day_spec(db: State, pair: PairKey, day: Size) -> Bool {
  qualifying.is_left_open(db, pair, day) and every planner_id: Text {
    not qualifying.stands_in_spec(db, post_for(pair, planner_id, day))
  }
}

fn is_open_day(db: State, pair: PairKey, day: Size) -> Bool {
  claim result == is_open_day_spec(db, pair, day)

  qualifying.is_left_open(db, pair, day) and qualifying.stand_in_on(db, pair, day) is none
}

// A day that's already waiting stays in the name of whoever asked first.
export mutation ask(
  edit db: State,
  edit tx: Tx,
  id: Text,
  partner_id: Text,
  colleague_id: Text,
  days: List<Size>,
) {
  spec my_pair = rosters.key_of(id, old tx.user_id, partner_id)
  claim if not days.is_empty() {
    succeeds
      == ((old db).specialties.has((id, old tx.user_id))
        and (old db).partners.row((id, old tx.user_id)) == partner_id
        and every day in days {
          qualifies(old db, post_for(my_pair, colleague_id, day), old tx.now)
        })
  }

  claim if succeeds {
    every day in days {
      db.waiting_days.row(post_for(my_pair, colleague_id, day).key()) is not none
    }
  }

  pair = access.own_pair(db, tx, id, partner_id)
  prove if days.first() is some(day) and qualifies(db, post_for(pair, colleague_id, day), tx.now) {
    access.is_colleague(db, pair, colleague_id)
  }

  check_can_ask(db, pair, colleague_id, days, tx.now)
  add_waiting(edit db, days.map(day => post_for(pair, colleague_id, day)), tx.user_id)
}

spec fn has_added(before: State, after: State, posts: [Post], asker_id: Str) -> Bool {
  lapses.only_posts_differ(before, after)
    and identical(after.stand_ins, before.stand_ins)
    and every key: PostKey {
      was = before.waiting_days.row(key)
      if was is none and posts.has(post_at(key)) {
        after.waiting_days.row(key) == asker_id
      } else {
        after.waiting_days.row(key) == was
      }
    }
}

fn add_waiting(edit db: State, posts: [Post], asker_id: Str) {
  claim has_added(old db, db, posts, asker_id)

  for done, post in posts {
    invariant has_added(old db, db, posts[..done], asker_id)

    if not db.waiting_days.has(post.key()) { db.waiting_days.put(post.key(), asker_id) }
  }
}

// A refusal tells the pair no more than `offered` does. So it doesn't say whether it's the
// colleague's hours or another seat that's in the way.
pub fn check_can_ask(db: State, pair: PairKey, colleague_id: Str, days: [Size], now: Moment) {
  claim succeeds
    == (db.campaigns.has(campaign_of(pair))
      and access.is_colleague(db, pair, colleague_id)
      and every day in days { qualifies(db, post_for(pair, colleague_id, day), now) })

  if not access.is_colleague(db, pair, colleague_id) {
    fail calls.invalid("Only another planner of your specialty in this campaign can stand in.")
  }

  posts = days.map(day => post_for(pair, colleague_id, day))
  do_qualify = qualifying.which_qualify(db, campaign_of(pair), posts, now)
  check_each_day(
    db,
    access.find_schedule(db, campaign_of(pair), now),
    pair,
    colleague_id,
    days,
    do_qualify,
  )
}

fn check_each_day(
  db: State,
  schedule: Schedule,
  pair: PairKey,
  colleague_id: Str,
  days: [Size],
  do_qualify: [Bool],
) {
  for i, day in days {
    schedule.check_to_come(day)
    if not is_open_day(db, pair, day) { fail calls.invalid("Day {day + 1} isn't open.") }
    if not do_qualify[i] {
      fail calls.invalid(
        "{account.name_of(db, colleague_id)} isn't free on day {day + 1}. It's outside their hours, or they have another seat."
      )
    }
  }
}

export mutation withdraw(
  edit db: State,
  edit tx: Tx,
  id: Text,
  partner_id: Text,
  colleague_id: Text,
  days: List<Size>,
) {
  pair = access.own_pair(db, tx, id, partner_id)
  posts = days.map(day => post_for(pair, colleague_id, day))
  if posts.first_where(post => qualifying.stands_in(db, post)) is some(Post { day, .. }) {
    fail calls.invalid("{account.name_of(db, colleague_id)} has already accepted day {day + 1}.")
  }

  lapses.forget(edit db, posts)
}

// ## What a colleague does

// What a colleague goes by when they answer.
pub data AskedDay { asker_id: Text, day: Size, shift: Shift }

// `local` is the shift on the colleague's own clocks.
pub data Waiting { asked: AskedDay, asker_name: Text, local: LocalShift }

export query waiting(user: User, now: Now, db: State, id: Text) -> List<Waiting> {
  place = zones.saved(access.own_hours(db, user, id)?.details.zone else return [])
  schedule = access.find_schedule(db, id, now)
  access.own_waiting_days(db, user, id, schedule.begun).map(((day, asker_id)) => Waiting {
    asked: AskedDay { asker_id, day, shift: schedule.shifts[day] },
    asker_name: account.name_of(db, asker_id),
    local: schedule.shifts[day].on_clocks(place),
  })
}

// The day is waiting for this colleague, who qualifies for it and has seen its shift as it is.
spec fn is_good_answer(db: State, id: Str, my_id: Str, asked: AskedDay, now: Moment) -> Bool {
  post = post_asked(db, id, my_id, asked) else return false
  db.waiting_days.row(post.key()) == asked.asker_id
    and qualifies(db, post, now)
    and db.campaigns.row(id) is some(campaign)
    and shifts.on_day(campaign.details.timing, asked.day) == asked.shift
}

spec fn post_asked(db: State, id: Str, my_id: Str, asked: AskedDay) -> Post? {
  partner_id = try db.partners.row((id, asked.asker_id))
  post_for(rosters.key_of(id, asked.asker_id, partner_id), my_id, asked.day)
}

// Any other colleague's request for one of these days lapses with this change.
export mutation accept(edit db: State, edit tx: Tx, id: Text, days: List<AskedDay>) {
  spec my_id = old tx.user_id
  claim if not days.is_empty() {
    succeeds
      == (days.all_distinct(asked => asked.day)
        and every asked in days { is_good_answer(old db, id, my_id, asked, old tx.now) })
  }

  claim if succeeds {
    every asked in days {
      post_asked(old db, id, my_id, asked) is some(post) and qualifying.stands_in_spec(db, post)
    }
  }

  me = access.acting_planner(db, tx, id)
  posts = check_answers(db, me, days, tx.now)
  fill(edit db, posts, me.specialty)
  prove every key: StandInKey {
    (campaign_id, colleague_id, _) = key
    identical(db.stand_ins.row(key), (old db).stand_ins.row(key))
      or ((old db).stand_ins.row(key) is none
        and db.stand_ins.row(key) is some(row)
        and campaign_id == id
        and colleague_id == me.id
        and row.specialty == me.specialty
        and (old db).waiting_days.row(post_of(key, row).key()) is not none
        and qualifies(old db, post_of(key, row), tx.now))
  }

  prove if rules.is_sound(old db) { rules.is_sound(db) }
}

pub fn check_answers(db: State, me: Planner, days: [AskedDay], now: Moment) -> List<Post> {
  spec id = me.campaign_id
  claim succeeds
    == (db.campaigns.has(id)
      and days.all_distinct(asked => asked.day)
      and every asked in days { is_good_answer(db, id, me.id, asked, now) })
  claim if succeeds {
    result.size == days.size
      and every i in 0..days.size { post_asked(db, id, me.id, days[i]) == result[i] }
  }

  claim if succeeds {
    every post in result {
      post.campaign_id == id
        and post.colleague_id == me.id
        and db.waiting_days.row(post.key()) is not none
        and qualifies(db, post, now)
    }
  }

  schedule = access.find_schedule(db, me.campaign_id, now)
  check_each_answer(db, schedule, me, access.workable_days(db, schedule, me.id), days)
}

// This reads nobody's hours, which is how privacy.stet knows that its refusals tell nothing of
// them.
fn check_each_answer(
  db: State,
  schedule: Schedule,
  me: Planner,
  workable: [Bool],
  days: [AskedDay],
) -> List<Post> {
  claim succeeds
    == (days.all_distinct(asked => asked.day) and every asked in days {
      check_can_accept(db, schedule, me, workable, asked) returns _
    })

  claim if succeeds {
    result.size == days.size and every i in 0..days.size {
      check_can_accept(db, schedule, me, workable, days[i]) returns post and post == result[i]
    }
  }

  var posts = List<Post>()
  for done, asked in days {
    invariant posts.size == done and days[..done].all_distinct(it => it.day)
    invariant every i in 0..done {
      check_can_accept(db, schedule, me, workable, days[i]) returns post and post == posts[i]
    }

    if days[..done].any(earlier => earlier.day == asked.day) {
      fail calls.invalid("You can only take one seat on day {asked.day + 1}.")
    }

    posts.push(check_can_accept(db, schedule, me, workable, asked))
  }

  posts
}

spec fn has_filled(before: State, after: State, posts: [Post], specialty: Str) -> Bool {
  lapses.only_posts_differ(before, after)
    and (every key: PostKey {
      after.waiting_days.row(key)
        == if posts.has(post_at(key)) { none } else { before.waiting_days.row(key) }
    })
    and (every post in posts { qualifying.stands_in_spec(after, post) })
    and every key: StandInKey {
      identical(after.stand_ins.row(key), before.stand_ins.row(key))
        or (after.stand_ins.row(key) is some(row)
          and row.specialty == specialty
          and posts.has(post_of(key, row)))
    }
}

fn fill(edit db: State, posts: [Post], specialty: Str) {
  proved require posts.all_distinct(post => post.day)
  claim has_filled(old db, db, posts, specialty)

  for done, post in posts {
    invariant has_filled(old db, db, posts[..done], specialty)

    Post { first_id, second_id, .. } = post
    db.waiting_days.remove(post.key())
    db.stand_ins.put(post.stand_in_key(), StandIn { first_id, second_id, specialty })
  }
}

// A day that isn't waiting gets one answer, so that it tells nothing of the pair's roster.
fn check_can_accept(
  db: State,
  schedule: Schedule,
  me: Planner,
  workable: [Bool],
  asked: AskedDay,
) -> Post {
  day = asked.day
  schedule.check_to_come(day)
  schedule.check_unmoved(day, asked.shift)
  if not workable[day] {
    fail calls.invalid("Your hours don't contain all of day {day + 1}.")
  }

  if db.stand_ins.has((me.campaign_id, me.id, day))
      or qualifying.has_own_seat(db, me.campaign_id, me.id, day) {
    fail calls.invalid("You already have a seat on day {day + 1}.")
  }

  if access.waiting_for(db, me, asked.asker_id, day) is some(post)
      and is_open_day(db, post.pair(), day)
      and access.is_colleague(db, post.pair(), me.id) {
    return post
  }

  fail calls.invalid(
    "Day {day + 1} isn't waiting for you. It may have been withdrawn, or someone else may have it."
  )
}

// A day that's no longer waiting needs no answer.
export mutation decline(edit db: State, edit tx: Tx, id: Text, days: List<AskedDay>) {
  me = access.acting_planner(db, tx, id)
  posts = days.filter_map(asked => access.waiting_for(db, me, asked.asker_id, asked.day))
  stand_in_mail.queue_declined(edit tx, posts)
  lapses.forget(edit db, posts)
}

// ## What any of the three does

// With no `stand_in_id`, the day is the caller's own.
export mutation release(edit db: State, edit tx: Tx, id: Text, stand_in_id: Text?, day: Size) {
  spec my_id = old tx.user_id
  spec colleague_id = stand_in_id else my_id
  spec key = (id, colleague_id, day)
  claim if access.find_schedule(old db, id, old tx.now) returns planned {
    succeeds
      == ((old db).specialties.has((id, my_id))
        and planned.begun <= day < planned.shifts.size
        and (old db).stand_ins.row(key) is some(row)
        and (my_id == colleague_id or my_id == row.first_id or my_id == row.second_id))
  }

  claim if succeeds { db.stand_ins.row(key) is none }

  me = access.acting_planner(db, tx, id)
  planner_id = stand_in_id else me.id
  access.check_can_release(db, me, planner_id, day)
  access.find_schedule(db, id, tx.now).check_to_come(day)
  db.stand_ins.remove((id, planner_id, day))
}
