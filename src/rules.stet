// What each of the rules in state.stet means. Every function here compares the saved data before a
// change with the data after it.
import ./qualifying
import ./roster_rules
import ./state { campaign_of, EntryKey, PairKey, StandInKey, State }

// Whoever is making the change. The id is "" if that's the server itself.
pub data Author { id: Text, is_lead: Bool }

pub fn names_are_own(before: State, after: State, author: Author) -> Bool {
  after.names.all_changes(before.names, (id, _, _) => id == author.id or author.is_lead)
}

// Every account has a name, which is saved by the change that adds it. The change that adds the
// admin in the settings counts as that admin's.
pub fn leads_add_accounts(before: State, after: State, author: Author) -> Bool {
  after.names.all_changes(before.names, (_, was, _) => was is not none or author.is_lead)
}

pub fn leads_run_campaigns(before: State, after: State, author: Author) -> Bool {
  after.campaigns.all_changes(before.campaigns, (_, _, _) => author.is_lead)
}

// ## Entries

// A team lead may remove an entry, but not write one.
pub fn entries_are_own(before: State, after: State, author: Author) -> Bool {
  after.specialties.all_changes(
    before.specialties,
    ((_, planner_id), _, specialty) => planner_id == author.id
      or (author.is_lead and specialty is none),
  )
    and after.hours.all_changes(
      before.hours,
      ((_, planner_id), _, hours) => planner_id == author.id or (author.is_lead and hours is none),
    )
}

// So nobody's hours are kept once they've left, or the campaign is deleted.
fn is_entry_whole(db: State, key: EntryKey) -> Bool {
  if not db.specialties.has(key) { return not db.hours.has(key) }
  (id, planner_id) = key
  db.campaigns.has(id) and db.hours.get(key)?.owner == planner_id
}

pub fn changed_entries_are_whole(before: State, after: State) -> Bool {
  after.specialties.all_changes(before.specialties, (key, _, _) => is_entry_whole(after, key))
    and after.hours.all_changes(before.hours, (key, _, _) => is_entry_whole(after, key))
    and after.campaigns.all_changes(before.campaigns, (id, _, campaign) => {
      campaign is not none or after.specialties.count_under(id) == 0
    })
}

pub spec fn are_all_entries_whole(db: State) -> Bool {
  every key: EntryKey {
    if db.specialties.row(key) is none {
      db.hours.row(key) is none
    } else {
      (id, planner_id) = key
      db.campaigns.row(id) is not none and db.hours.row(key)?.owner == planner_id
    }
  }
}

// ## Requests

pub fn requests_are_own(before: State, after: State, author: Author) -> Bool {
  after.requests.all_changes(before.requests, ((id, asker_id, asked_id), was, now) => {
    has_lapsed =
      has_moved_on(before, after, id, asker_id) or has_moved_on(before, after, id, asked_id)
    match (was, now) {
      (none, some(:waiting)) => author.id == asker_id
      (some(:waiting), some(:declined)) => author.id == asked_id
      (some(:waiting), none) => author.id == asker_id or has_lapsed
      (some(:declined), none) => (author.id == asked_id
          and after.requests.get((id, asked_id, asker_id)) == :waiting)
        or not after.campaigns.has(id)
      else => false
    }
  })
}

// Whether this planner has paired up, left or changed specialty.
fn has_moved_on(before: State, after: State, id: Str, planner_id: Str) -> Bool {
  (after.partners.has((id, planner_id)) and not before.partners.has((id, planner_id)))
    or not after.specialties.has((id, planner_id))
    or after.specialties.get((id, planner_id)) != before.specialties.get((id, planner_id))
}

// ## Partnerships

// One of the two is making this change, and the other's request was waiting for them.
pub fn both_agreed(before: State, after: State, author: Author) -> Bool {
  after.partners.all_changes(before.partners, ((id, planner_id), _, new_partner) => {
    partner_id = new_partner else return true
    (author.id == planner_id and before.requests.get((id, partner_id, planner_id)) == :waiting)
      or (author.id == partner_id and before.requests.get((id, planner_id, partner_id)) == :waiting)
  })
}

pub fn ended_by_pair_or_lead(before: State, after: State, author: Author) -> Bool {
  after.partners.all_changes(before.partners, ((_, planner_id), old_partner, _) => {
    partner_id = old_partner else return true
    author.id == planner_id or author.id == partner_id or author.is_lead
  })
}

// If this planner has a partner, it's someone else of their specialty, whose partner they are.
fn is_pair_sound(db: State, id: Str, planner_id: Str) -> Bool {
  partner_id = db.partners.get((id, planner_id)) else return true
  partner_id != planner_id
    and db.partners.get((id, partner_id)) == planner_id
    and db.specialties.has((id, planner_id))
    and db.specialties.get((id, planner_id)) == db.specialties.get((id, partner_id))
}

pub fn changed_pairs_are_sound(before: State, after: State) -> Bool {
  after.partners.all_changes(before.partners, ((id, planner_id), old_partner, _) => {
    is_pair_sound(after, id, planner_id) and is_pair_sound(after, id, old_partner else planner_id)
  })
    and after.specialties.all_changes(
      before.specialties,
      ((id, planner_id), _, _) => is_pair_sound(after, id, planner_id),
    )
}

// The same of every row, and not just those that changed.
pub spec fn are_all_pairs_sound(db: State) -> Bool {
  every id: Text {
    every planner_id: Text {
      if db.partners.row((id, planner_id)) is some(partner_id) {
        partner_id != planner_id
          and db.partners.row((id, partner_id)) == planner_id
          and db.specialties.row((id, planner_id)) is some(specialty)
          and db.specialties.row((id, partner_id)) == specialty
      }
    }
  }
}

// ## Whose rosters there are

// The server itself may only share out the days that no longer fit.
pub fn rosters_are_own(before: State, after: State, author: Author, now: Moment) -> Bool {
  after.rosters.all_changes(before.rosters, (key, _, _) => {
    (_, first_id, second_id) = key
    author.id == first_id
      or author.id == second_id
      or author.is_lead
      or (author.id == "" and roster_rules.keeps_days_that_fit(before, after, key, now))
  })
}

// There's a roster under these ids just when they're a pair's, with the lower one first.
fn is_roster_matched(db: State, id: Str, first_id: Str, second_id: Str) -> Bool {
  db.rosters.has((id, first_id, second_id))
    == (first_id < second_id and db.partners.get((id, first_id)) == second_id)
}

pub fn changed_rosters_are_matched(before: State, after: State) -> Bool {
  after.rosters.all_changes(before.rosters, ((id, first_id, second_id), _, _) => {
    is_roster_matched(after, id, first_id, second_id)
  })
    and after.partners.all_changes(before.partners, ((id, planner_id), was, now) => {
      is_roster_matched(after, id, planner_id, was else planner_id)
        and is_roster_matched(after, id, planner_id, now else planner_id)
    })
}

pub spec fn is_pair(db: State, key: PairKey) -> Bool {
  (id, first_id, second_id) = key
  first_id < second_id and db.partners.row((id, first_id)) == second_id
}

pub spec fn are_all_rosters_matched(db: State) -> Bool {
  every key: PairKey { (db.rosters.row(key) is not none) == is_pair(db, key) }
}

// It has a place for each of the campaign's days, and no more.
fn is_roster_full(db: State, key: PairKey) -> Bool {
  roster = db.rosters.get(key) else return true
  db.campaigns.get(campaign_of(key)) is some(campaign)
    and campaign.details.timing.day_count == roster.takers.size
}

pub spec fn are_all_rosters_full(db: State) -> Bool {
  every key: PairKey {
    if db.rosters.row(key) is some(roster) {
      db.campaigns.row(campaign_of(key)) is some(campaign)
        and campaign.details.timing.day_count == roster.takers.size
    }
  }
}

// ## Whose stand-ins there are

// It's on a day of a pair's roster, and nobody else stands in there.
fn is_stand_in_sound(db: State, key: StandInKey) -> Bool {
  row = db.stand_ins.get(key) else return true
  (id, _, day) = key
  pair = (id, row.first_id, row.second_id)
  db.rosters.get(pair) is some(roster)
    and day < roster.takers.size
    and qualifying.keys_on(db, pair, day).all(other => other == key)
}

pub spec fn are_all_stand_ins_sound(db: State) -> Bool {
  (every key: StandInKey {
    if db.stand_ins.row(key) is some(row) {
      (id, _, day) = key
      db.rosters.row((id, row.first_id, row.second_id)) is some(roster) and day < roster.takers.size
    }
  }) and are_seats_unshared(db)
}

pub spec fn are_seats_unshared(db: State) -> Bool {
  every key: StandInKey {
    (id, colleague_id, day) = key
    every other_id: Text {
      if db.stand_ins.row(key) is some(row)
          and db.stand_ins.row((id, other_id, day)) is some(other) {
        other_id == colleague_id
          or other.first_id != row.first_id
          or other.second_id != row.second_id
      }
    }
  }
}

pub fn changed_stand_ins_are_sound(before: State, after: State) -> Bool {
  after.stand_ins.all_changes(before.stand_ins, (key, _, _) => is_stand_in_sound(after, key))
    and after.rosters.all_changes(before.rosters, (key, _, roster) => {
      roster is not none or after.stand_ins.all_by(it => it.seat).under(key).count() == 0
    })
}

// ## What's true of the saved data before any change

pub spec fn is_sound(db: State) -> Bool {
  are_all_entries_whole(db)
    and are_all_pairs_sound(db)
    and are_all_rosters_matched(db)
    and are_all_rosters_full(db)
    and are_all_stand_ins_sound(db)
}

pub proof fn new_server_is_sound() { claim is_sound(State {}) }

pub fn has_sound_rows(db: State) -> Bool {
  claim if result { is_sound(db) }

  db.specialties.all().keys().all(key => is_entry_whole(db, key))
    and db.hours.all().keys().all(key => is_entry_whole(db, key))
    and db.rosters.all()
      .keys()
      .all(((id, first_id, second_id)) => is_roster_matched(db, id, first_id, second_id))
    and db.rosters.all().keys().all(key => is_roster_full(db, key))
    and db.stand_ins.all().keys().all(key => is_stand_in_sound(db, key))
    and db.partners.all().keys().all(key => {
      (id, planner_id) = key
      is_pair_sound(db, id, planner_id)
        and is_roster_matched(db, id, planner_id, db.partners.get(key) else planner_id)
    })
}
