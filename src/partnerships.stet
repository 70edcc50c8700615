// Asking for a partnership, answering, and ending one.
import calls { Seen }
import server/backend { Tx }
import ./access { Planner }
import ./account
import ./matches { Offer }
import ./rosters
import ./rules
import ./state { campaign_of, RequestKey, State }
import ./worked_days
import ./worked_rules

// The campaign hasn't finished, the two are free to pair up, and the offer's count is still right.
spec fn is_good_offer(db: State, id: Str, my_id: Str, offer: Offer, now: Moment) -> Bool {
  schedule = access.find_schedule(db, id, now) catch _ { return false }
  not schedule.is_finished()
    and matches.could_pair(db, id, my_id, offer.planner_id)
    and offer.days_together == matches.days_covered(db, schedule, my_id, offer.planner_id)
}

spec fn are_partners(db: State, id: Str, one_id: Str, other_id: Str) -> Bool {
  db.partners.row((id, one_id)) == other_id and db.partners.row((id, other_id)) == one_id
}

// If the other planner has just asked too, then both have agreed.
export mutation ask(edit db: State, edit tx: Tx, id: Text, seen: Seen<Offer>) {
  spec my_id = old tx.user_id
  spec asked_id = seen.value.planner_id
  spec has_asked_me = (old db).requests.row((id, asked_id, my_id)) == :waiting
  spec has_declined = (old db).requests.row((id, my_id, asked_id)) == :declined
  claim succeeds
    == (is_good_offer(old db, id, my_id, seen.value, old tx.now)
      and (has_asked_me or not has_declined))
  claim if succeeds {
    if has_asked_me {
      are_partners(db, id, my_id, asked_id)
    } else {
      db.requests.row((id, my_id, asked_id)) == :waiting
    }
  }

  (me, other_id) = (check_offer(db, tx, id, seen), seen.value.planner_id)
  match access.standing(db, me, other_id) {
    :they_asked => pair_up(edit db, tx, me, other_id)
    :they_declined =>
      fail calls.invalid("{account.name_of(db, other_id)} has declined, so it's for them to ask.")
    :i_asked => {}
    :not_asked | :i_declined => {
      db.requests.remove((id, other_id, me.id))
      db.requests.put((id, me.id, other_id), :waiting)
    }
  }
}

export mutation accept(edit db: State, edit tx: Tx, id: Text, seen: Seen<Offer>) {
  spec my_id = old tx.user_id
  spec has_asked_me = (old db).requests.row((id, seen.value.planner_id, my_id)) == :waiting
  claim succeeds == (is_good_offer(old db, id, my_id, seen.value, old tx.now) and has_asked_me)
  claim if succeeds { are_partners(db, id, my_id, seen.value.planner_id) }

  (me, asker_id) = (check_offer(db, tx, id, seen), seen.value.planner_id)
  access.check_asked_by(db, me, asker_id)
  pair_up(edit db, tx, me, asker_id)
}

export mutation decline(edit db: State, edit tx: Tx, id: Text, asker_id: Text) {
  me = access.acting_planner(db, tx, id)
  access.check_asked_by(db, me, asker_id)
  db.requests.put((id, asker_id, me.id), :declined)
}

export mutation withdraw(edit db: State, edit tx: Tx, id: Text, asked_id: Text) {
  me = access.acting_planner(db, tx, id)
  if me.partner_id == asked_id {
    fail calls.invalid("{account.name_of(db, asked_id)} has already accepted, so you're partners.")
  }

  if access.standing(db, me, asked_id) is :i_asked { db.requests.remove((id, me.id, asked_id)) }
}

// This names the partner, so that a screen that's out of date can't end a newer partnership.
export mutation end(edit db: State, edit tx: Tx, id: Text, partner_id: Text) {
  me = access.partner_of(db, tx, id, partner_id)
  split_up(edit db, id, me.id, tx.now)
}

// Returns the caller, if the two are still free to pair up on the terms that the caller saw.
pub fn check_offer(db: State, tx: Tx, id: Str, seen: Seen<Offer>) -> Planner {
  claim succeeds == is_good_offer(db, id, tx.user_id, seen.value, tx.now)
  claim if succeeds {
    result.campaign_id == id
      and result.id == tx.user_id
      and matches.could_pair(db, id, tx.user_id, seen.value.planner_id)
  }

  (me, other_id) = (access.acting_planner(db, tx, id), seen.value.planner_id)
  access.check_can_pair(db, me, other_id)
  offer = matches.offer_between(db, access.find_schedule(db, id, tx.now), me, other_id)
  seen.check_unchanged(
    offer,
    message: "The days that you two could cover have changed. Take another look.",
  )
  me
}

fn pair_up(edit db: State, tx: Tx, me: Planner, other_id: Str) {
  db.partners.put((me.campaign_id, me.id), other_id)
  db.partners.put((me.campaign_id, other_id), me.id)
  drop_waiting_requests(edit db, me.campaign_id, me.id)
  drop_waiting_requests(edit db, me.campaign_id, other_id)
  rosters.replan(edit db, access.find_schedule(db, me.campaign_id, tx.now), me.id)
}

// Ends the planner's partnership, if they have one. Each keeps the shifts of theirs that have
// begun, and so does each of their stand-ins.
pub fn split_up(edit db: State, id: Str, planner_id: Str, now: Moment) {
  claim if rules.is_sound(old db) { worked_rules.only_ends_pairs(old db, db, now) }

  partner_id = db.partners.get((id, planner_id)) else return
  worked_days.keep(edit db, id, planner_id, now)
  worked_days.keep(edit db, id, partner_id, now)
  worked_days.keep_for_stand_ins(edit db, rosters.key_of(id, planner_id, partner_id), now)
  db.partners.remove((id, planner_id))
  db.partners.remove((id, partner_id))
  db.rosters.remove(rosters.key_of(id, planner_id, partner_id))
}

spec fn is_to_or_from(key: RequestKey, planner_id: Str) -> Bool {
  (_, asker_id, asked_id) = key
  asker_id == planner_id or asked_id == planner_id
}

// Removes the unanswered requests to and from a planner. A declined one stays, or else its asker
// could ask again.
pub fn drop_waiting_requests(edit db: State, id: Str, planner_id: Str) {
  claim identical(db, State { ..old db, requests: db.requests })
  claim db.requests.has_same_origin(old db.requests)
  claim every key: RequestKey {
    was = (old db).requests.row(key)
    is_theirs = campaign_of(key) == id and is_to_or_from(key, planner_id)
    db.requests.row(key) == if is_theirs and was == :waiting { none } else { was }
  }

  keys = db.requests.all().under(id).keys()
  for done, key in keys {
    invariant every other: RequestKey {
      was = (old db).requests.row(other)
      is_seen = keys[..done].has(other) and is_to_or_from(other, planner_id)
      db.requests.row(other) == if is_seen and was == :waiting { none } else { was }
    }

    (_, asker_id, asked_id) = key
    if (asker_id == planner_id or asked_id == planner_id) and db.requests.get(key) == :waiting {
      db.requests.remove(key)
    }
  }
}
