// What the rules about stand-ins in state.stet mean.
import ../share/campaign { Timing }
import ./access
import ./campaigns { has_begun_spec }
import ./lapses
import ./posts { Post, post_at, post_of, waiting_posts }
import ./qualifying { qualifies, stands_in_spec, suits }
import ./roster_rules
import ./rosters
import ./rules { Author }
import ./shifts { Shift }
import ./state { campaign_of, StandInKey, State }

// ## The harm that they rule out

// No colleague is kept for a shift that they can't work or that a partner could, or is down for two
// seats. The table's key has room for only one pair a day.
pub proof fn stand_in_is_needed_and_free(db: State, post: Post, shift: Shift, now: Moment) {
  require rules.is_sound(db) and lapses.do_stand_ins_fit(db, post.campaign_id, now)
  require stands_in_spec(db, post) and roster_rules.is_fitting_spec(db, post.pair(), now)
  require db.campaigns.row(post.campaign_id) is some(it)
    and shifts.on_day(it.details.timing, post.day) == shift
  require now < shift.starts
  claim access.can_work(db, post.campaign_id, post.colleague_id, shift)
  claim not access.can_work(db, post.campaign_id, post.first_id, shift)
    and not access.can_work(db, post.campaign_id, post.second_id, shift)
  claim db.specialties.row((post.campaign_id, post.colleague_id)) is some(specialty)
    and db.specialties.row((post.campaign_id, post.first_id)) == specialty
    and db.specialties.row((post.campaign_id, post.second_id)) == specialty
  claim not qualifying.has_own_seat_spec(db, post.campaign_id, post.colleague_id, post.day)
  claim rosters.taker_on(db, post.pair(), post.day) == :nobody
  claim every other_id: Text {
    other_id == post.colleague_id or not stands_in_spec(db, Post { ..post, colleague_id: other_id })
  }
}

// So the checks below can pass over a campaign that a change doesn't touch.
pub proof fn only_a_change_spoils_a_day(
  before: State,
  after: State,
  id: Str,
  now: Moment,
  later: Moment,
) {
  require lapses.do_all_fit(before, id, now)
    and lapses.is_untouched_spec(before, after, id)
    and now <= later
  claim lapses.do_all_fit(after, id, later)
}

// ## The checks on each change
// state.stet proves that every change passes them.

pub fn pairs_ask(before: State, after: State, author: Author) -> Bool {
  after.waiting_days.all_changes(before.waiting_days, (key, was, asker_id) => {
    asker_id is none
      or (was is none and asker_id == author.id and post_at(key).has_partner(author.id))
  })
}

// A stand-in's row is never edited. Its colleague adds it, for a day to come that was waiting.
pub fn stand_ins_accept(before: State, after: State, author: Author, now: Moment) -> Bool {
  after.stand_ins.all_changes(before.stand_ins, (key, was, new_row) => {
    row = new_row else return true
    (id, colleague_id, day) = key
    was is none
      and author.id == colleague_id
      and before.waiting_days.has(post_of(key, row).key())
      and after.specialties.get((id, colleague_id)) == row.specialty
      and not campaigns.has_begun(after, id, day, now)
  })
}

pub fn shifts_stay_put(before: State, after: State, now: Moment) -> Bool {
  after.campaigns.all_changes(before.campaigns, (id, old_row, row) => {
    was = old_row?.details.timing else return true
    timing = row?.details.timing else return true
    has_same_shifts(before, after, id, was, timing, now)
  })
}

fn has_same_shifts(
  before: State,
  after: State,
  id: Str,
  was: Timing,
  timing: Timing,
  now: Moment,
) -> Bool {
  claim result == every key: StandInKey {
    campaign_of(key) != id
      or before.stand_ins.row(key) is none
      or shift_stays_put(after, key, was, timing, now)
  }

  (old_shifts, new_shifts) = (shifts.of(was), shifts.of(timing))
  keys = before.stand_ins.all().under(id).keys()
  for done, key in keys {
    invariant every other in keys[..done] { shift_stays_put(after, other, was, timing, now) }

    (_, _, day) = key
    shift = old_shifts.get(day) else continue
    if new_shifts.get(day) != shift and (shift.starts <= now or after.stand_ins.has(key)) {
      return false
    }
  }

  true
}

// A shift that's to come may move if its stand-in is released.
pub spec fn shift_stays_put(
  after: State,
  key: StandInKey,
  was: Timing,
  timing: Timing,
  now: Moment,
) -> Bool {
  (_, _, day) = key
  shift = shifts.on_day(was, day) else return true
  shifts.on_day(timing, day) == shift or (now < shift.starts and after.stand_ins.row(key) is none)
}

pub fn none_has_lapsed(before: State, after: State, now: Moment) -> Bool {
  claim if lapses.is_edit_of(before, after) {
    result == lapses.is_each_change_settled(before, after, now)
  }

  lapses.touched_campaigns(before, after).all(id => is_settled(after, id, now))
}

fn is_settled(db: State, id: Str, now: Moment) -> Bool {
  claim result == lapses.is_settled_spec(db, id, now)

  waiting = waiting_posts(db, id)
  not qualifying.which_qualify(db, id, waiting, now).has(false)
    and not qualifying.which_suit(db, id, qualifying.filled_posts(db, id, now), now).has(false)
}

// Anyone else's change only removes what it has made impossible, unless it corrects the times.
pub fn only_those_three_drop_a_day(
  before: State,
  after: State,
  author: Author,
  now: Moment,
) -> Bool {
  claim if lapses.is_edit_of(before, after) {
    result == every id: Text {
      after.campaigns.row(id) is none
        or are_times_corrected(before, after, id)
        or keeps_posts_that_fit_spec(before, after, author, id, now)
    }
  }

  lapses.touched_campaigns(before, after).all(id => {
    are_times_corrected(before, after, id) or keeps_posts_that_fit(before, after, author, id, now)
  })
}

pub spec fn keeps_posts_that_fit_spec(
  before: State,
  after: State,
  author: Author,
  id: Str,
  now: Moment,
) -> Bool {
  every post: Post {
    if post.campaign_id == id
        and author.id != post.colleague_id
        and author.id != post.first_id
        and author.id != post.second_id {
      (if before.waiting_days.row(post.key()) is not none
          and qualifying.is_vacant_spec(before, post)
          and qualifies(after, post, now) {
        after.waiting_days.row(post.key()) is not none
      })
        and if stands_in_spec(before, post)
            and not has_begun_spec(before, id, post.day, now)
            and suits(after, post, now) {
              stands_in_spec(after, post)
            }
    }
  }
}

fn keeps_posts_that_fit(before: State, after: State, author: Author, id: Str, now: Moment) -> Bool {
  claim result == keeps_posts_that_fit_spec(before, after, author, id, now)

  keys = before.waiting_days.all().under(id).keys()
  var dropped = List<Post>()
  for done, key in keys {
    invariant every other: Post {
      dropped.has(other)
        == (keys[..done].has(other.key())
          and after.waiting_days.row(other.key()) is none
          and not is_party(author, other)
          and qualifying.is_vacant_spec(before, other))
    }

    if after.waiting_days.has(key) { continue }
    post = post_at(key)
    if not is_party(author, post) and qualifying.is_vacant(before, post) { dropped.push(post) }
  }

  released = qualifying.filled_posts(before, id, now)
    .filter(post => not qualifying.stands_in(after, post) and not is_party(author, post))
  not qualifying.which_qualify(after, id, dropped, now).has(true)
    and not qualifying.which_suit(after, id, released, now).has(true)
}

fn is_party(author: Author, post: Post) -> Bool {
  author.id == post.colleague_id or post.has_partner(author.id)
}

fn are_times_corrected(before: State, after: State, id: Str) -> Bool {
  before.campaigns.get(id) is some(was)
    and after.campaigns.get(id) is some(campaign)
    and shifts.is_correction(was.details.timing, campaign.details.timing)
}
