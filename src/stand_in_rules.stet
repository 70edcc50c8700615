// What the rules about stand-ins in state.stet mean.
import ./access { Schedule }
import ./lapses
import ./qualifying
import ./rules { Author }
import ./setup
import ./shifts
import ./state { Post, StandInKey, State }

// ## The checks on each change

pub fn pairs_ask(before: State, after: State, author: Author) -> Bool {
  after.waiting_days.all_changes(before.waiting_days, (post, was, asker_id) => {
    asker_id is none
      or (was is none and asker_id == author.id and (author.id == post.3 or author.id == post.4))
  })
}

// A stand-in's row is never edited. Its colleague adds it, for a day to come that was waiting.
pub fn stand_ins_accept(before: State, after: State, author: Author, now: Moment) -> Bool {
  after.stand_ins.all_changes(before.stand_ins, (key, was, new_row) => {
    row = new_row else return true
    was is none
      and author.id == key.1
      and before.waiting_days.has(qualifying.post_of(key, row))
      and after.specialties.get((key.0, key.1)) == row.specialty
      and not has_begun(after, key, now)
  })
}

pub fn has_begun(db: State, key: StandInKey, now: Moment) -> Bool {
  campaign = db.campaigns.get(key.0) else return false
  shifts.of(campaign.details.timing).get(key.2) is some(shift) and shift.starts <= now
}

pub fn shifts_stay_put(before: State, after: State, now: Moment) -> Bool {
  after.campaigns.all_changes(before.campaigns, (id, old_row, row) => {
    was = shifts.of(old_row?.details.timing else return true)
    is_now = shifts.of(row?.details.timing else return true)
    before.stand_ins.all().under(id).keys().all(key => {
      shift = was.get(key.2) else return true
      is_now.get(key.2) == shift or (now < shift.starts and not after.stand_ins.has(key))
    })
  })
}

pub fn none_has_lapsed(before: State, after: State, now: Moment) -> Bool {
  all_touched(before, after, now, schedule => {
    waiting = after.waiting_days.all().under(schedule.campaign_id).keys()
    posts = waiting + qualifying.filled_posts(after, schedule)
    qualifying.which_qualify(after, schedule, posts).all(it => it)
  })
}

// Anyone else's change only removes what it has made impossible, unless it corrects the times.
pub fn only_those_three_drop_a_day(
  before: State,
  after: State,
  author: Author,
  now: Moment,
) -> Bool {
  all_touched(before, after, now, schedule => {
    id = schedule.campaign_id
    waiting = before.waiting_days.all().under(id).keys()
    gone = waiting.filter(post => not after.waiting_days.has(post))
      + qualifying.filled_posts(before, schedule)
        .filter(post => not qualifying.is_filled(after, post))
    unasked = gone.filter(post => not is_party(author, post))
    are_times_corrected(before, after, id)
      or qualifying.which_qualify(after, schedule, unasked).all(it => not it)
  })
}

fn is_party(author: Author, post: Post) -> Bool {
  author.id == post.1 or author.id == post.3 or author.id == post.4
}

fn are_times_corrected(before: State, after: State, id: Str) -> Bool {
  before.campaigns.get(id) is some(was)
    and after.campaigns.get(id) is some(campaign)
    and setup.moves_shifts(was.details.timing, campaign.details.timing)
}

fn all_touched(before: State, after: State, now: Moment, holds: fn(Schedule) -> Bool) -> Bool {
  lapses.touched_campaigns(before, after).all(id => {
    holds(access.find_schedule(after, id, now) catch _ { return false })
  })
}
