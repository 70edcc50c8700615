// Asking a colleague to stand in on a pair's open days.
import calls
import extra/text_order
import server/backend { Now, Tx, User }
import ./access { Schedule }
import ./account { Named }
import ./qualifying { post_for }
import ./rosters
import ./state { PairKey, State }

// ## What a pair does

// `days` are the pair's open days that this planner qualifies for, and `asked` has those of them
// that are waiting for an answer.
pub data Colleague { planner: Named, days: List<Size>, asked: List<Size> }

// Those who qualify for any of the pair's open days, in order of name.
export query offered(user: User, now: Now, db: State, id: Text) -> List<Colleague> {
  partner_id = access.find_planner(db, user.id, id)?.partner_id else return []
  colleagues_for(db, access.find_schedule(db, id, now), rosters.key_of(id, user.id, partner_id))
    .filter(it => not it.days.is_empty())
    .sorted_by(it => text_order.sort_key(it.planner.name))
}

fn colleagues_for(db: State, schedule: Schedule, pair: PairKey) -> List<Colleague> {
  open_days = List
    .filled_by(schedule.shifts.size, day => day)
    .filter(day => day >= schedule.begun and qualifying.is_open(db, pair, day))
  access.colleagues(db, pair).map(planner_id => {
    posts = open_days.map(day => post_for(pair, planner_id, day))
    qualify = qualifying.which_qualify(db, schedule, posts)
    var days = List<Size>()
    for i, day in open_days {
      if qualify[i] { days.push(day) }
    }

    asked = days.filter(day => db.waiting_days.has(post_for(pair, planner_id, day)))
    Colleague { planner: account.named(db, planner_id), days, asked }
  })
}

// A day that's already waiting stays in the name of whoever asked first.
export mutation ask(
  edit db: State,
  edit tx: Tx,
  id: Text,
  partner_id: Text,
  colleague_id: Text,
  days: List<Size>,
) {
  pair = access.own_pair(db, tx, id, partner_id)
  check_can_ask(db, access.find_schedule(db, id, tx.now), pair, colleague_id, days)
  for day in days {
    post = post_for(pair, colleague_id, day)
    if not db.waiting_days.has(post) { db.waiting_days.put(post, tx.user_id) }
  }
}

// A refusal tells the pair no more than `offered` does. So it doesn't say whether it's the
// colleague's hours or another seat that's in the way.
fn check_can_ask(db: State, schedule: Schedule, pair: PairKey, colleague_id: Str, days: [Size]) {
  if not access.is_colleague(db, pair, colleague_id) {
    fail calls.invalid("Only another planner of your specialty in this campaign can stand in.")
  }

  posts = days.map(day => post_for(pair, colleague_id, day))
  qualify = qualifying.which_qualify(db, schedule, posts)
  for i, day in days {
    if qualify[i] { continue }
    check_to_come(schedule, day)
    if not qualifying.is_open(db, pair, day) { fail calls.invalid("Day {day + 1} isn't open.") }
    fail calls.invalid(
      "{account.name_of(db, colleague_id)} isn't free on day {day + 1}. It's outside their hours, or they have another seat."
    )
  }
}

fn check_to_come(schedule: Schedule, day: Size) {
  if day >= schedule.shifts.size { fail calls.not_found("This campaign has no such day.") }
  if day < schedule.begun { fail calls.invalid("Day {day + 1} has already begun.") }
}

export mutation withdraw(
  edit db: State,
  edit tx: Tx,
  id: Text,
  partner_id: Text,
  colleague_id: Text,
  days: List<Size>,
) {
  pair = access.own_pair(db, tx, id, partner_id)
  for day in days { db.waiting_days.remove(post_for(pair, colleague_id, day)) }
}
