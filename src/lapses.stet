// Releases the stand-ins, and drops the waiting days, that a change has made impossible.
import ./access { Schedule }
import ./qualifying
import ./state { State }

// This sees every change, so no mutation has to remember what it may have spoiled.
pub fn drop_for_change(before: State, edit after: State, now: Moment) {
  for id in touched_campaigns(before, after) {
    drop(edit after, access.find_schedule(after, id, now) catch _ { continue })
  }
}

// The campaigns that are left, in which anything has changed that qualifying depends on.
pub fn touched_campaigns(before: State, after: State) -> List<Text> {
  after.campaigns.all().keys().filter(id => not is_untouched(before, after, id))
}

fn is_untouched(before: State, after: State, id: Str) -> Bool {
  after.campaigns.all_changes(before.campaigns, (key, _, _) => key != id)
    and after.specialties.all_changes(before.specialties, (key, _, _) => key.0 != id)
    and after.hours.all_changes(before.hours, (key, _, _) => key.0 != id)
    and after.partners.all_changes(before.partners, (key, _, _) => key.0 != id)
    and after.rosters.all_changes(before.rosters, (key, _, _) => key.0 != id)
    and after.waiting_days.all_changes(before.waiting_days, (key, _, _) => key.0 != id)
    and after.stand_ins.all_changes(before.stand_ins, (key, _, _) => key.0 != id)
}

// Whether a stand-in, or a waiting day that's still to come, no longer fits.
pub fn is_due(db: State, schedule: Schedule) -> Bool {
  waiting = db.waiting_days.all().under(schedule.campaign_id).keys()
  posts = waiting.filter(post => post.2 >= schedule.begun) + qualifying.filled_posts(db, schedule)
  qualifying.which_qualify(db, schedule, posts).has(false)
}

pub fn drop(edit db: State, schedule: Schedule) {
  release_stand_ins(edit db, schedule)
  drop_waiting_days(edit db, schedule)
}

fn release_stand_ins(edit db: State, schedule: Schedule) {
  posts = qualifying.filled_posts(db, schedule)
  qualify = qualifying.which_qualify(db, schedule, posts)
  for i, post in posts {
    if not qualify[i] { db.stand_ins.remove((post.0, post.1, post.2)) }
  }
}

fn drop_waiting_days(edit db: State, schedule: Schedule) {
  posts = db.waiting_days.all().under(schedule.campaign_id).keys()
  qualify = qualifying.which_qualify(db, schedule, posts)
  for i, post in posts {
    if not qualify[i] { db.waiting_days.remove(post) }
  }
}

// For a campaign whose times are corrected, or that's deleted.
pub fn drop_all(edit db: State, id: Str) {
  _ = db.waiting_days.remove_range(:under(id))
  _ = db.stand_ins.remove_range(:under(id))
}
