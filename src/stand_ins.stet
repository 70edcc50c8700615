// Asking a colleague to stand in on a pair's open days, answering, and releasing a day.
import calls
import extra/text_order
import server/backend { Now, Tx, User }
import ../share/clock { LocalShift }
import ./access { Planner, Schedule }
import ./account { Named }
import ./qualifying { post_for }
import ./rosters
import ./sharing { Taker }
import ./shifts { Shift }
import ./stand_in_mail
import ./state { PairKey, Post, StandIn, State }
import ./zones

// ## What a pair does

// `days` are the pair's open days that this planner qualifies for, and `asked` has those of them
// that are waiting for an answer.
pub data Colleague { planner: Named, days: List<Size>, asked: List<Size> }

// Those who qualify for any of the pair's open days, in order of name.
export query offered(user: User, now: Now, db: State, id: Text) -> List<Colleague> {
  partner_id = access.find_planner(db, user.id, id)?.partner_id else return []
  colleagues_for(db, access.find_schedule(db, id, now), rosters.key_of(id, user.id, partner_id))
    .filter(it => not it.days.is_empty())
    .sorted_by(it => text_order.sort_key(it.planner.name))
}

fn colleagues_for(db: State, schedule: Schedule, pair: PairKey) -> List<Colleague> {
  open_days = List.filled_by(schedule.shifts.size, day => day).filter(day => is_open(db, pair, day))
  access.colleagues(db, pair).map(planner_id => {
    posts = open_days.map(day => post_for(pair, planner_id, day))
    qualify = qualifying.which_qualify(db, schedule, posts)
    var days = List<Size>()
    for i, day in open_days {
      if qualify[i] { days.push(day) }
    }

    asked = days.filter(day => db.waiting_days.has(post_for(pair, planner_id, day)))
    Colleague { planner: account.named(db, planner_id), days, asked }
  })
}

fn is_open(db: State, pair: PairKey, day: Size) -> Bool {
  db.rosters.get(pair)?.takers.get(day) == Taker.nobody
    and qualifying.stand_in_on(db, pair, day) is none
}

// A day that's already waiting stays in the name of whoever asked first.
export mutation ask(
  edit db: State,
  edit tx: Tx,
  id: Text,
  partner_id: Text,
  colleague_id: Text,
  days: List<Size>,
) {
  pair = access.own_pair(db, tx, id, partner_id)
  check_can_ask(db, access.find_schedule(db, id, tx.now), pair, colleague_id, days)
  for day in days {
    post = post_for(pair, colleague_id, day)
    if not db.waiting_days.has(post) { db.waiting_days.put(post, tx.user_id) }
  }
}

// A refusal tells the pair no more than `offered` does. So it doesn't say whether it's the
// colleague's hours or another seat that's in the way.
fn check_can_ask(db: State, schedule: Schedule, pair: PairKey, colleague_id: Str, days: [Size]) {
  if not access.is_colleague(db, pair, colleague_id) {
    fail calls.invalid("Only another planner of your specialty in this campaign can stand in.")
  }

  posts = days.map(day => post_for(pair, colleague_id, day))
  qualify = qualifying.which_qualify(db, schedule, posts)
  for i, day in days {
    check_to_come(schedule, day)
    if not is_open(db, pair, day) { fail calls.invalid("Day {day + 1} isn't open.") }
    if not qualify[i] {
      fail calls.invalid(
        "{account.name_of(db, colleague_id)} isn't free on day {day + 1}. It's outside their hours, or they have another seat."
      )
    }
  }
}

fn check_to_come(schedule: Schedule, day: Size) {
  if day >= schedule.shifts.size { fail calls.not_found("This campaign has no such day.") }
  if day < schedule.begun { fail calls.invalid("Day {day + 1} has already begun.") }
}

export mutation withdraw(
  edit db: State,
  edit tx: Tx,
  id: Text,
  partner_id: Text,
  colleague_id: Text,
  days: List<Size>,
) {
  pair = access.own_pair(db, tx, id, partner_id)
  for day in days {
    post = post_for(pair, colleague_id, day)
    if qualifying.is_filled(db, post) {
      fail calls.invalid("{account.name_of(db, colleague_id)} has already accepted day {day + 1}.")
    }

    db.waiting_days.remove(post)
  }
}

// ## What a colleague does

// What a colleague goes by when they answer.
pub data AskedDay { asker_id: Text, day: Size, shift: Shift }

// `local` is the shift on the colleague's own clocks.
pub data Waiting { asked: AskedDay, asker_name: Text, local: LocalShift }

export query waiting(user: User, now: Now, db: State, id: Text) -> List<Waiting> {
  place = zones.saved(access.own_hours(db, user, id)?.zone else return [])
  schedule = access.find_schedule(db, id, now)
  access.own_waiting_days(db, user, id, schedule.begun).map(((day, asker_id)) => Waiting {
    asked: AskedDay { asker_id, day, shift: schedule.shifts[day] },
    asker_name: account.name_of(db, asker_id),
    local: schedule.shifts[day].on_clocks(place),
  })
}

// Any other colleague's request for one of these days lapses with this change.
export mutation accept(edit db: State, edit tx: Tx, id: Text, days: List<AskedDay>) {
  me = access.acting_planner(db, tx, id)
  schedule = access.find_schedule(db, id, tx.now)
  workable = access.workable_days(db, schedule, me.id)
  for asked in days {
    post = check_can_accept(db, schedule, me, workable, asked)
    db.waiting_days.remove(post)
    row = StandIn { first_id: post.3, second_id: post.4, specialty: me.specialty }
    db.stand_ins.insert((id, me.id, asked.day), row)
  }
}

// A day that isn't waiting gets one answer, so that it tells nothing of the pair's roster.
fn check_can_accept(
  db: State,
  schedule: Schedule,
  me: Planner,
  workable: [Bool],
  asked: AskedDay,
) -> Post {
  day = asked.day
  check_to_come(schedule, day)
  if asked.shift != schedule.shifts[day] {
    fail calls.invalid("The time of day {day + 1} has changed. Take another look.")
  }

  if not workable[day] {
    fail calls.invalid("Your hours don't contain all of day {day + 1}.")
  }

  if db.stand_ins.has((me.campaign_id, me.id, day))
      or qualifying.has_own_seat(db, me.campaign_id, me.id, day) {
    fail calls.invalid("You already have a seat on day {day + 1}.")
  }

  if access.waiting_for(db, me, asked.asker_id, day) is some(post)
      and qualifying.is_open_to(db, post)
      and access.is_colleague(db, qualifying.pair_of(post), me.id) {
    return post
  }

  fail calls.invalid(
    "Day {day + 1} isn't waiting for you. It may have been withdrawn, or someone else may have it."
  )
}

// A day that's no longer waiting needs no answer.
export mutation decline(edit db: State, edit tx: Tx, id: Text, days: List<AskedDay>) {
  me = access.acting_planner(db, tx, id)
  posts = days.filter_map(asked => access.waiting_for(db, me, asked.asker_id, asked.day))
  for post in posts { db.waiting_days.remove(post) }
  stand_in_mail.queue_declined(edit tx, posts)
}

// ## What any of the three does

// With no `stand_in_id`, the day is the caller's own.
export mutation release(edit db: State, edit tx: Tx, id: Text, stand_in_id: Text?, day: Size) {
  me = access.acting_planner(db, tx, id)
  planner_id = stand_in_id else me.id
  access.check_can_release(db, me, planner_id, day)
  check_to_come(access.find_schedule(db, id, tx.now), day)
  db.stand_ins.remove((id, planner_id, day))
}
