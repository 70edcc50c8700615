// What the rules about stand-ins in state.stet mean.
import ./access { Schedule }
import ./lapses
import ./qualifying
import ./rules { Author }
import ./setup
import ./state { Post, State }

// ## The checks on each change

pub fn pairs_ask(before: State, after: State, author: Author) -> Bool {
  after.waiting_days.all_changes(before.waiting_days, (post, was, asker_id) => {
    asker_id is none
      or (was is none and asker_id == author.id and (author.id == post.3 or author.id == post.4))
  })
}

pub fn none_has_lapsed(before: State, after: State, now: Moment) -> Bool {
  all_touched(before, after, now, schedule => {
    waiting = after.waiting_days.all().under(schedule.campaign_id).keys()
    qualifying.which_qualify(after, schedule, waiting).all(it => it)
  })
}

// Anyone else's change only removes what it has made impossible, unless it corrects the times.
pub fn only_those_three_drop_a_day(before: State, after: State, author: Author, now: Moment) -> Bool {
  all_touched(before, after, now, schedule => {
    id = schedule.campaign_id
    dropped = before.waiting_days.all()
      .under(id)
      .keys()
      .filter(post => not after.waiting_days.has(post) and not is_party(author, post))
    are_times_corrected(before, after, id)
      or qualifying.which_qualify(after, schedule, dropped).all(it => not it)
  })
}

fn is_party(author: Author, post: Post) -> Bool {
  author.id == post.1 or author.id == post.3 or author.id == post.4
}

fn are_times_corrected(before: State, after: State, id: Str) -> Bool {
  before.campaigns.get(id) is some(was)
    and after.campaigns.get(id) is some(campaign)
    and setup.moves_shifts(was.details.timing, campaign.details.timing)
}

fn all_touched(before: State, after: State, now: Moment, holds: fn(Schedule) -> Bool) -> Bool {
  lapses.touched_campaigns(before, after).all(id => {
    holds(access.find_schedule(after, id, now) catch _ { return false })
  })
}
