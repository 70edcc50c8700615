// Releases the stand-ins, and drops the waiting days, that a change has made impossible.
import ./campaigns { has_begun_spec }
import ./posts { Post, post_at, post_of, waiting_posts }
import ./qualifying { qualifies, stands_in_spec, suits }
import ./rules { Author }
import ./stand_in_rules
import ./state { campaign_of, EntryKey, PairKey, PostKey, StandInKey, State }
import ./worked_rules

// Each stand-in suits their day to come, and each colleague qualifies for their waiting day.
pub spec fn is_settled_spec(db: State, id: Str, now: Moment) -> Bool {
  (every post: Post {
    if post.campaign_id == id and db.waiting_days.row(post.key()) is not none {
      qualifies(db, post, now)
    }
  }) and do_stand_ins_fit(db, id, now)
}

pub spec fn do_stand_ins_fit(db: State, id: Str, now: Moment) -> Bool {
  every key: StandInKey {
    (campaign_id, _, day) = key
    if campaign_id == id and db.stand_ins.row(key) is some(row) {
      has_begun_spec(db, id, day, now) or suits(db, post_of(key, row), now)
    }
  }
}

// Nothing else differs, and nothing that still fits has gone.
pub spec fn drops_only_lapses(before: State, after: State, now: Moment) -> Bool {
  only_posts_differ(before, after)
    and (every key: StandInKey {
      (id, _, day) = key
      identical(after.stand_ins.row(key), before.stand_ins.row(key))
        or (after.stand_ins.row(key) is none
          and before.stand_ins.row(key) is some(row)
          and not has_begun_spec(after, id, day, now)
          and not suits(after, post_of(key, row), now))
    })
    and every key: PostKey {
      after.waiting_days.row(key) == before.waiting_days.row(key)
        or (after.waiting_days.row(key) is none and not qualifies(after, post_at(key), now))
    }
}

pub spec fn only_posts_differ(before: State, after: State) -> Bool {
  identical(after, State { ..before, stand_ins: after.stand_ins, waiting_days: after.waiting_days })
    and after.stand_ins.has_same_origin(before.stand_ins)
    and after.waiting_days.has_same_origin(before.waiting_days)
}

// This campaign has the same stand-ins and waiting days in both.
pub spec fn has_same_posts(before: State, after: State, id: Str) -> Bool {
  (every key: StandInKey {
    campaign_of(key) != id or after.stand_ins.row(key) == before.stand_ins.row(key)
  })
    and every key: PostKey {
      (campaign_id, ..) = key
      campaign_id != id or after.waiting_days.row(key) == before.waiting_days.row(key)
    }
}

// And all that qualifying depends on is the same too.
pub spec fn is_untouched_spec(before: State, after: State, id: Str) -> Bool {
  has_same_posts(before, after, id)
    and after.campaigns.row(id) == before.campaigns.row(id)
    and (every key: PairKey {
      campaign_of(key) != id or after.rosters.row(key) == before.rosters.row(key)
    })
    and every key: EntryKey {
      (campaign_id, _) = key
      campaign_id != id
        or (after.specialties.row(key) == before.specialties.row(key)
          and after.hours.row(key) == before.hours.row(key)
          and after.partners.row(key) == before.partners.row(key))
    }
}

// `after` comes from edits to `before`, so its tables can list their changes.
pub spec fn is_edit_of(before: State, after: State) -> Bool {
  after.campaigns.has_same_origin(before.campaigns)
    and after.specialties.has_same_origin(before.specialties)
    and after.hours.has_same_origin(before.hours)
    and after.partners.has_same_origin(before.partners)
    and after.rosters.has_same_origin(before.rosters)
    and after.waiting_days.has_same_origin(before.waiting_days)
    and after.stand_ins.has_same_origin(before.stand_ins)
}

pub spec fn is_each_change_settled(before: State, after: State, now: Moment) -> Bool {
  opaque

  every id: Text {
    after.campaigns.row(id) is none
      or is_untouched_spec(before, after, id)
      or is_settled_spec(after, id, now)
  }
}

// None of the campaign's stand-ins or waiting days has gone if it still suits its colleague.
pub spec fn keeps_what_suits(before: State, after: State, id: Str, now: Moment) -> Bool {
  opaque

  every post: Post {
    if post.campaign_id == id and suits(after, post, now) {
      (if stands_in_spec(before, post) { stands_in_spec(after, post) })
        and if before.waiting_days.row(post.key()) is not none
            and qualifying.is_vacant_spec(before, post) {
              after.waiting_days.row(post.key()) is not none
            }
    }
  }
}

// This sees every change, so no mutation has to remember what it may have spoiled.
pub fn drop_for_change(before: State, edit after: State, now: Moment) {
  claim drops_only_lapses(old after, after, now)
  claim worked_rules.has_same_work(old after, after, now)
  claim if rules.is_sound(old after) { rules.is_sound(after) }
  claim if is_edit_of(before, old after) { is_each_change_settled(before, after, now) }
  claim every id: Text {
    every author: Author {
      if keeps_what_suits(before, old after, id, now) {
        stand_in_rules.keeps_posts_that_fit_spec(before, after, author, id, now)
      }
    }
  }

  ids = touched_campaigns(before, after)
  for done, id in ids {
    invariant drops_only_lapses(old after, after, now)
    invariant every other_id: Text {
      if ids[..done].has(other_id) {
        is_settled_spec(after, other_id, now)
      } else {
        has_same_posts(old after, after, other_id)
      }
    }

    drop(edit after, id, now)
  }
}

pub fn touched_campaigns(before: State, after: State) -> List<Text> {
  claim every id in result { after.campaigns.row(id) is not none }
  claim if is_edit_of(before, after) {
    every id: Text {
      result.has(id)
        == (after.campaigns.row(id) is not none and not is_untouched_spec(before, after, id))
    }
  }

  after.campaigns.all().keys().filter(id => not is_untouched(before, after, id))
}

fn is_untouched(before: State, after: State, id: Str) -> Bool {
  claim if is_edit_of(before, after) { result == is_untouched_spec(before, after, id) }

  after.campaigns.all_changes(before.campaigns, (other_id, _, _) => other_id != id)
    and after.specialties.all_changes(before.specialties, ((other_id, _), _, _) => other_id != id)
    and after.hours.all_changes(before.hours, ((other_id, _), _, _) => other_id != id)
    and after.partners.all_changes(before.partners, ((other_id, _), _, _) => other_id != id)
    and after.rosters.all_changes(before.rosters, ((other_id, ..), _, _) => other_id != id)
    and after.waiting_days.all_changes(
      before.waiting_days,
      ((other_id, ..), _, _) => other_id != id,
    )
    and after.stand_ins.all_changes(before.stand_ins, ((other_id, ..), _, _) => other_id != id)
}

// Each stand-in and waiting day that's still to come fits.
pub spec fn do_all_fit(db: State, id: Str, now: Moment) -> Bool {
  do_stand_ins_fit(db, id, now) and every post: Post {
    if post.campaign_id == id and db.waiting_days.row(post.key()) is not none {
      has_begun_spec(db, id, post.day, now) or qualifies(db, post, now)
    }
  }
}

pub fn has_lapses(db: State, id: Str, now: Moment) -> Bool {
  claim result == not do_all_fit(db, id, now)

  begun = campaigns.count_begun(db, id, now)
  waiting = waiting_posts(db, id).filter(post => post.day >= begun)
  qualifying.which_qualify(db, id, waiting, now).has(false)
    or qualifying.which_suit(db, id, qualifying.filled_posts(db, id, now), now).has(false)
}

pub fn drop(edit db: State, id: Str, now: Moment) {
  claim drops_only_lapses(old db, db, now) and is_settled_spec(db, id, now)
  claim every other_id: Text { other_id == id or has_same_posts(old db, db, other_id) }

  release_stand_ins(edit db, id, now)
  drop_waiting_days(edit db, id, now)
}

fn release_stand_ins(edit db: State, id: Str, now: Moment) {
  claim only_posts_differ(old db, db) and identical(db.waiting_days, old db.waiting_days)
  claim every key: StandInKey {
    was = (old db).stand_ins.row(key)
    (campaign_id, _, day) = key
    is_lapsed = campaign_id == id
      and was is some(row)
      and not has_begun_spec(db, id, day, now)
      and not suits(db, post_of(key, row), now)
    identical(db.stand_ins.row(key), if is_lapsed { none } else { was })
  }

  posts = qualifying.filled_posts(db, id, now)
  do_suit = qualifying.which_suit(db, id, posts, now)
  for done, post in posts {
    invariant every key: StandInKey {
      was = (old db).stand_ins.row(key)
      is_lapsed = was is some(row)
        and posts[..done].has(post_of(key, row))
        and not suits(old db, post_of(key, row), now)
      identical(db.stand_ins.row(key), if is_lapsed { none } else { was })
    }

    if not do_suit[done] { db.stand_ins.remove(post.stand_in_key()) }
  }
}

fn drop_waiting_days(edit db: State, id: Str, now: Moment) {
  claim only_posts_differ(old db, db) and identical(db.stand_ins, old db.stand_ins)
  claim every key: PostKey {
    is_lapsed = post_at(key).campaign_id == id and not qualifies(db, post_at(key), now)
    db.waiting_days.row(key) == if is_lapsed { none } else { (old db).waiting_days.row(key) }
  }

  posts = waiting_posts(db, id)
  do_qualify = qualifying.which_qualify(db, id, posts, now)
  for done, post in posts {
    invariant every key: PostKey {
      is_lapsed = posts[..done].has(post_at(key)) and not qualifies(old db, post_at(key), now)
      db.waiting_days.row(key) == if is_lapsed { none } else { (old db).waiting_days.row(key) }
    }

    if not do_qualify[done] { db.waiting_days.remove(post.key()) }
  }
}

// Drops whatever the campaign has from this day on, whether or not it fits.
pub fn drop_from(edit db: State, id: Str, first_day: Size) {
  claim only_posts_differ(old db, db)
  claim every key: StandInKey {
    (campaign_id, _, day) = key
    is_dropped = campaign_id == id and day >= first_day
    identical(db.stand_ins.row(key), if is_dropped { none } else { (old db).stand_ins.row(key) })
  }

  claim every key: PostKey {
    (campaign_id, _, day, ..) = key
    is_dropped = campaign_id == id and day >= first_day
    db.waiting_days.row(key) == if is_dropped { none } else { (old db).waiting_days.row(key) }
  }

  forget(edit db, waiting_posts(db, id).filter(post => post.day >= first_day))
  keys = db.stand_ins.all().under(id).keys()
  for done, key in keys {
    invariant every other: StandInKey {
      (_, _, other_day) = other
      is_dropped = keys[..done].has(other) and other_day >= first_day
      identical(
        db.stand_ins.row(other),
        if is_dropped { none } else { (old db).stand_ins.row(other) },
      )
    }

    (_, _, day) = key
    if day >= first_day { db.stand_ins.remove(key) }
  }
}

// Removes these waiting days.
pub fn forget(edit db: State, take posts: List<Post>) {
  claim only_posts_differ(old db, db) and identical(db.stand_ins, old db.stand_ins)
  claim every key: PostKey {
    db.waiting_days.row(key)
      == if posts.has(post_at(key)) { none } else { (old db).waiting_days.row(key) }
  }

  for done, post in posts {
    invariant every key: PostKey {
      db.waiting_days.row(key)
        == if posts[..done].has(post_at(key)) { none } else { (old db).waiting_days.row(key) }
    }

    db.waiting_days.remove(post.key())
  }
}
