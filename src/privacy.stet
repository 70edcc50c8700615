// Proves that a reply tells others no more of a planner's hours than which days they could work.
// Nothing calls this code. Each function makes one call twice, with only those hours changed, and
// compares the replies or refusals. Add one for each new query.
import calls { Seen }
import server/backend { Now, Staff, Tx, User }
import server/private_rows { Private }
import ../share/hours { Hours }
import ./access
import ./account { Named }
import ./agenda
import ./campaigns
import ./coverage { Worked }
import ./entries
import ./matches { Offer }
import ./partnerships
import ./posts { Post, post_for }
import ./qualifying
import ./rosters
import ./setup
import ./shifts { Shift }
import ./shifts_off
import ./stand_ins { AskedDay }
import ./state { PairKey, SavedHours, State }

// Hours and shifts off that a planner might have had instead.
pub data Secret { campaign_id: Text, owner_id: Text, hours: Private<SavedHours> }

fn with_secret(take db: State, secret: Secret) -> State {
  db.hours.put((secret.campaign_id, secret.owner_id), secret.hours)
  db
}

// The data with those hours. It's none if they're the viewer's own, or don't fit the same days.
fn other_world(db: State, secret: Secret, viewer_id: Str, now: Moment) -> State? {
  Secret { campaign_id, owner_id, .. } = secret
  if viewer_id == owner_id { return none }
  other = with_secret(copy db, secret)
  schedule = access.find_schedule(db, campaign_id, now) catch _ { return other }
  if access.workable_days(db, schedule, owner_id)
      != access.workable_days(other, schedule, owner_id) {
    return none
  }

  prove every id: Text {
    access.days_for(access.saved_hours(db, campaign_id, id), schedule.shifts)
      == access.days_for(access.saved_hours(other, campaign_id, id), schedule.shifts)
  }

  other
}

// The same, with the fact that the same colleagues qualify in both.
fn other_staffing(db: State, secret: Secret, viewer_id: Str, now: Moment) -> State? {
  claim if result is some(other) {
    identical(other, State { ..db, hours: other.hours }) and every post: Post {
      qualifying.qualifies(db, post, now) == qualifying.qualifies(other, post, now)
    }
  }

  other_world(db, secret, viewer_id, now)
}

type Outcome<T, E> = replied(T) | refused(E)

inline fn outcome<T, E>(db: State, call: fn(State) -> T fails E) -> Outcome<T, E> {
  :replied(call(db) catch refusal { return :refused(refusal) })
}

inline fn agree<T, E>(db: State, other: State, call: fn(State) -> T fails E) -> Fact fails nothing {
  (one, two) = (outcome(db, call), outcome(other, call))
  proof_only(identical(one, two))
}

// A Bool that only a proof can read.
pub type Fact = ProofOnly<Bool>

// ## Queries that shouldn't depend on anyone else's hours at all

pub type Query =
  | entry
  | fit
  | preview(Hours?)
  | campaign
  | campaigns
  | name
  | waiting_days
  | shifts_off
  | to_edit(Staff)
  | usual_specialties(Staff)

pub fn other_queries_hide(
  db: State,
  secret: Secret,
  user: User,
  now: Now,
  id: Text,
  query: Query,
) -> Fact fails nothing {
  claim result

  if user.id == secret.owner_id { return proof_only(true) }
  other = with_secret(copy db, secret)
  match query {
    :entry => agree(db, other, it => entries.mine(user, it, id))
    :fit => agree(db, other, it => entries.my_fit(user, now, it, id))
    :preview(typed) => agree(db, other, it => entries.preview(user, now, it, id, typed))
    :campaign => agree(db, other, it => campaigns.one(user, now, it, id))
    :campaigns => agree(db, other, it => campaigns.list(user, now, it))
    :name => agree(db, other, it => account.my_name(user, it))
    :waiting_days => agree(db, other, it => stand_ins.waiting(user, now, it, id))
    :shifts_off => agree(db, other, it => shifts_off.mine(user, now, it, id))
    :to_edit(lead) => agree(db, other, it => setup.to_edit(lead, it, id))
    :usual_specialties(lead) => agree(db, other, it => setup.usual_specialties(lead, it))
  }
}

// ## Queries that go by the days that others could work

pub fn roster_hides(db: State, secret: Secret, user: User, now: Now, id: Text) -> Fact
    fails nothing {
  claim result

  other = other_world(db, secret, user.id, now) else return proof_only(true)
  if db.partners.get((id, user.id)) is some(partner_id)
      and outcome(db, it => access.find_schedule(it, id, now)) is :replied(schedule) {
    are_same_days = agree(db, other, it => rosters.days_of(it, schedule, user.id, partner_id))
    prove are_same_days
    pair = rosters.key_of(id, user.id, partner_id)
    are_same_stand_ins = agree(db, other, it => rosters.stand_ins_of(it, schedule, pair))
    prove are_same_stand_ins
  }

  agree(db, other, it => rosters.mine(user, now, it, id))
}

pub fn ranking_hides(db: State, secret: Secret, user: User, now: Now, id: Text) -> Fact
    fails nothing {
  claim result

  other = other_world(db, secret, user.id, now) else return proof_only(true)
  if access.find_planner(db, user.id, id) is some(me)
      and outcome(db, it => access.find_schedule(it, id, now)) is :replied(schedule) {
    are_same_candidates = agree(db, other, it => matches.candidates_for(it, schedule, me))
    prove are_same_candidates
    are_same_days = agree(db, other, it => access.workable_days(it, schedule, me.id))
    prove are_same_days
  }

  agree(db, other, it => matches.list(user, now, it, id))
}

pub fn offered_hides(db: State, secret: Secret, user: User, now: Now, id: Text) -> Fact
    fails nothing {
  claim result

  other = other_staffing(db, secret, user.id, now) else return proof_only(true)
  prove every pair: PairKey {
    every planner_id: Text {
      every days: List<Size> {
        if stand_ins.colleague_of(db, pair, planner_id, days, now) returns one
            and stand_ins.colleague_of(other, pair, planner_id, days, now) returns two {
          identical(one, two)
        }
      }
    }
  }

  if db.partners.get((id, user.id)) is some(partner_id) and db.campaigns.get(id) is some(saved) {
    (pair, day_count) = (rosters.key_of(id, user.id, partner_id), saved.details.timing.day_count)
    are_same_colleagues = agree(db, other, it => stand_ins.colleagues_of(it, pair, day_count, now))
    prove are_same_colleagues
  }

  agree(db, other, it => stand_ins.offered(user, now, it, id))
}

pub fn agenda_hides(db: State, secret: Secret, user: User, now: Now) -> Fact fails nothing {
  claim result

  other = other_world(db, secret, user.id, now) else return proof_only(true)
  prove every id: Text {
    if agenda.duties_in(db, user, id, now) returns one
        and agenda.duties_in(other, user, id, now) returns two {
      identical(one, two)
    }
  }

  is_same_duties =
    agree(db, other, it => it.campaigns.all().keys().map(id => agenda.duties_in(it, user, id, now)))
  prove is_same_duties
  agree(db, other, it => agenda.mine(user, now, it))
}

pub fn calendar_hides(db: State, secret: Secret, user: User, now: Now, id: Text) -> Fact
    fails nothing {
  claim result

  other = other_world(db, secret, user.id, now) else return proof_only(true)
  agree(db, other, it => agenda.calendar_file(user, now, it, id))
}

pub fn coverage_hides(db: State, secret: Secret, lead: Staff, now: Now, id: Text) -> Fact
    fails nothing {
  claim result

  other = other_world(db, secret, lead.id, now) else return proof_only(true)
  if outcome(db, it => access.find_schedule(it, id, now)) is :replied(schedule) {
    prove every first: Named {
      every second: Named {
        if coverage.shown_pair(db, schedule, first, second) returns one
            and coverage.shown_pair(other, schedule, first, second) returns two {
          identical(one, two)
        }
      }
    }

    prove every specialty: Text {
      every ids: List<Text> {
        every worked: List<Worked> {
          if coverage.cover_of(db, schedule, specialty, ids, worked) returns one
              and coverage.cover_of(other, schedule, specialty, ids, worked) returns two {
            identical(one, two)
          }
        }
      }
    }
  }

  agree(db, other, it => coverage.by_specialty(lead, now, it, id))
}

// ## Mutations
// These compare only the reply or the refusal, and not what's saved.

inline fn writes_agree<T, E>(
  db: State,
  other: State,
  tx: Tx,
  call: fn(edit State, edit Tx) -> T fails E,
) -> Fact fails nothing {
  agree(db, other, it => {
    var draft = copy it, draft_tx = copy tx

    // allow(lost-edit): this is a dry run.
    call(edit draft, edit draft_tx)
  })
}

pub type Removal =
  | decline
  | withdraw
  | end
  | leave
  | split_pair(Staff, Text)
  | remove_planner(Staff)

pub fn removals_hide(
  db: State,
  secret: Secret,
  tx: Tx,
  id: Text,
  who: Text,
  removal: Removal,
) -> Fact fails nothing {
  claim result

  writes_agree(db, with_secret(copy db, secret), tx, (it, its_tx) => match removal {
    :decline => partnerships.decline(edit it, edit its_tx, id, who)
    :withdraw => partnerships.withdraw(edit it, edit its_tx, id, who)
    :end => partnerships.end(edit it, edit its_tx, id, who)
    :leave => entries.leave(edit it, edit its_tx, id)
    :split_pair(lead, second_id) =>
      coverage.split_pair(lead, edit it, edit its_tx, id, who, second_id)
    :remove_planner(lead) => coverage.remove_planner(lead, edit it, edit its_tx, id, who)
  })
}

pub type DayRemoval = withdraw(Text, List<Size>) | decline(List<AskedDay>) | release(Size)

pub fn day_removals_hide(
  db: State,
  secret: Secret,
  tx: Tx,
  id: Text,
  who: Text,
  removal: DayRemoval,
) -> Fact fails nothing {
  claim result

  writes_agree(db, with_secret(copy db, secret), tx, (it, its_tx) => match removal {
    :withdraw(colleague_id, days) =>
      stand_ins.withdraw(edit it, edit its_tx, id, who, colleague_id, days)
    :decline(days) => stand_ins.decline(edit it, edit its_tx, id, days)
    :release(day) => stand_ins.release(edit it, edit its_tx, id, who, day)
  })
}

pub type ShiftOffChange = take_off(Size) | cancel

pub fn shifts_off_hide(
  db: State,
  secret: Secret,
  user: User,
  tx: Tx,
  id: Text,
  shift: Shift,
  change: ShiftOffChange,
) -> Fact fails nothing {
  claim result

  if user.id == secret.owner_id { return proof_only(true) }
  writes_agree(db, with_secret(copy db, secret), tx, (it, its_tx) => match change {
    :take_off(day) => shifts_off.take_off(user, edit it, edit its_tx, id, day, shift)
    :cancel => shifts_off.cancel(user, edit it, edit its_tx, id, shift)
  })
}

pub fn ask_hides(db: State, secret: Secret, tx: Tx, id: Text, seen: Seen<Offer>) -> Fact
    fails nothing {
  claim result

  other = other_world(db, secret, tx.user_id, tx.now) else return proof_only(true)
  is_same_offer = agree(db, other, it => partnerships.check_offer(it, tx, id, seen))
  prove is_same_offer
  writes_agree(db, other, tx, (it, its_tx) => partnerships.ask(edit it, edit its_tx, id, seen))
}

pub fn accept_hides(db: State, secret: Secret, tx: Tx, id: Text, seen: Seen<Offer>) -> Fact
    fails nothing {
  claim result

  other = other_world(db, secret, tx.user_id, tx.now) else return proof_only(true)
  is_same_offer = agree(db, other, it => partnerships.check_offer(it, tx, id, seen))
  prove is_same_offer
  writes_agree(db, other, tx, (it, its_tx) => partnerships.accept(edit it, edit its_tx, id, seen))
}

pub fn assign_hides(
  db: State,
  secret: Secret,
  tx: Tx,
  id: Text,
  who: Text,
  day: Int,
  to_me: Bool,
) -> Fact fails nothing {
  claim result

  other = other_world(db, secret, tx.user_id, tx.now) else return proof_only(true)
  writes_agree(
    db,
    other,
    tx,
    (it, its_tx) => rosters.assign(edit it, edit its_tx, id, who, day, to_me),
  )
}

pub fn even_out_hides(db: State, secret: Secret, tx: Tx, id: Text, who: Text) -> Fact
    fails nothing {
  claim result

  other = other_world(db, secret, tx.user_id, tx.now) else return proof_only(true)
  writes_agree(db, other, tx, (it, its_tx) => rosters.even_out(edit it, edit its_tx, id, who))
}

pub fn asking_days_hides(
  db: State,
  secret: Secret,
  tx: Tx,
  id: Text,
  who: Text,
  colleague_id: Text,
  days: List<Size>,
) -> Fact fails nothing {
  claim result

  other = other_staffing(db, secret, tx.user_id, tx.now) else return proof_only(true)
  pair = rosters.key_of(id, tx.user_id, who)
  posts = days.map(day => post_for(pair, colleague_id, day))
  do_same_qualify = agree(db, other, it => qualifying.which_qualify(it, id, posts, tx.now))
  prove do_same_qualify
  is_same_check =
    agree(db, other, it => stand_ins.check_can_ask(it, pair, colleague_id, days, tx.now))
  prove is_same_check
  writes_agree(
    db,
    other,
    tx,
    (it, its_tx) => stand_ins.ask(edit it, edit its_tx, id, who, colleague_id, days),
  )
}

pub fn accepting_days_hides(
  db: State,
  secret: Secret,
  tx: Tx,
  id: Text,
  days: List<AskedDay>,
) -> Fact fails nothing {
  claim result

  other = other_world(db, secret, tx.user_id, tx.now) else return proof_only(true)
  if access.find_planner(db, tx.user_id, id) is some(me) {
    is_same_check = agree(db, other, it => stand_ins.check_answers(it, me, days, tx.now))
    prove is_same_check
  }

  writes_agree(db, other, tx, (it, its_tx) => stand_ins.accept(edit it, edit its_tx, id, days))
}
