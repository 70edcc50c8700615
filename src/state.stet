// What the server saves, and the rules that it follows. Rows are held in memory, and each change is
// synced to a log on disk before the reply is sent.
import server/members
import server/private_rows { Private }
import server/saved_state
import server/store
import ../share/campaign { Campaign, Specialty }
import ../share/hours { Hours }
import ./lapses
import ./notices
import ./roles { Role }
import ./roster_rules
import ./rules { Author }
import ./sharing { Taker }
import ./shifts { Shift }
import ./stand_in_mail
import ./stand_in_rules
import ./worked_rules

// A form shows the message that follows each `where`.
pub type UserName = Text
  where not it.is_blank() and it.char_count() <= 100, "Enter a name of up to 100 characters."

// A form reads and writes only the `details` of these rows.
pub data SavedCampaign { details: Campaign, added_by: Text }
pub data SavedHours { details: Hours, shifts_off: List<Shift> = [] }

// The keys are tuples, since the store can only walk those by their first parts. Each begins with a
// campaign's id. Take one apart with a pattern, or call this, and don't read it by position.
pub fn campaign_of<A, B>(key: (Text, A, B)) -> Str { key.0 }

// A campaign's id, and a planner's.
pub type EntryKey = (Text, Text)

// A campaign's id, the id of the planner who asked, and that of the one who was asked.
pub type RequestKey = (Text, Text, Text)

// A request to be partners. One that's accepted or withdrawn is removed. One that's declined stays
// until the other planner asks, even if either leaves the campaign.
pub type Request = waiting | declined

// A campaign's id, and then two partners' ids in order.
pub type PairKey = (Text, Text, Text)

// Who takes each of the campaign's days.
pub data SavedRoster { takers: List<Taker> }

// A campaign's id, a planner's, and the specialty in which they worked.
pub type WorkKey = (Text, Text, Text)

// The days that a planner worked in partnerships that have ended, as a partner or a stand-in.
pub data WorkedDays { days: List<Size> }

// The parts of a `Post`, in the same order.
pub type PostKey = (Text, Text, Size, Text, Text)

// A campaign's id, a stand-in's, and the day. The key leaves no room for a second pair that day.
pub type StandInKey = (Text, Text, Size)

// The pair for whom someone stands in, and its specialty.
pub data StandIn { first_id: Text, second_id: Text, specialty: Text }

// A seat is a campaign's id, two partners' ids in order, and a day.
pub data StandInIndexes { seat: store.Index<(Text, Text, Text, Size)> }

pub StandInIndexes is store.Indexes<StandInKey, StandIn> {
  fn add_keys(edit self, key: StandInKey, row: StandIn) {
    (id, _, day) = key
    @seat.add((id, row.first_id, row.second_id, day))
  }
}

pub type State {
  // By user id. Show these to others, and not email addresses.
  pub names: store.Table<Text, UserName> = store.Table(),
  pub campaigns: store.Table<Text, SavedCampaign> = store.Table(),  // by id

  // A planner who has joined a campaign has a row in both of these.
  pub specialties: store.Table<EntryKey, Specialty> = store.Table(),
  pub hours: store.Table<EntryKey, Private<SavedHours>> = store.Table(),

  pub requests: store.Table<RequestKey, Request> = store.Table(),

  // The id of each planner's partner. The key leaves no room for a second one.
  pub partners: store.Table<EntryKey, Text> = store.Table(),
  pub rosters: store.Table<PairKey, SavedRoster> = store.Table(),

  // These stay until the campaign is deleted, even if the planner leaves it.
  pub worked: store.Table<WorkKey, WorkedDays> = store.Table(),

  // The days on which a colleague has been asked to stand in, each with the id of who asked.
  pub waiting_days: store.Table<PostKey, Text> = store.Table(),
  pub stand_ins: store.Table<StandInKey, StandIn, store.InMemory, StandInIndexes> = store.Table(),
}

pub State is store.Tables

pub const database = saved_state.Database<State>.new()

// Users sign in with an email address that they've shown is theirs. Their session is in a cookie.
pub const store_options: saved_state.Options = saved_state.Options {
  members: members.Options {
    token_transport: :cookie,
    names: :confirmed_emails,
    // So that an admin who leaves can be removed by another. Any admin can then demote or disable
    // the rest.
    top_role: Role.admin.rank(),
  },
}

pub State is saved_state.Stored {
  keeps_members = true
  keeps_jobs = true
  staff_role = Role.lead.rank()  // The lowest rank for an export that takes `Staff`.

  fn add_to_change(before: State, edit after: State, edit tx: saved_state.Tx) {
    lapses.drop_for_change(before, edit after, tx.now)
    notices.queue_for_change(before, after, edit tx)
    stand_in_mail.queue_for_change(before, after, edit tx)
  }

  // This runs after every change, whichever mutation, job or sign-up made it. If a rule is broken,
  // nothing is saved. To add a rule, copy one of these, and test it in state.tests.
  fn rules(before: State, after: State, edit tx: saved_state.Tx) {
    // A new table won't compile until it's listed here, as a reminder to give it a rule.
    State {
      names: _,
      campaigns: _,
      specialties: _,
      hours: _,
      requests: _,
      partners: _,
      rosters: _,
      worked: _,
      waiting_days: _,
      stand_ins: _,
    } = after

    author = Author { id: tx.user_id, is_lead: tx.role >= Role.lead.rank() }

    kept_names = tx.keeps_rule(
      "only a team lead can set someone else's name",
      rules.names_are_own(before, after, author),
    )
    proved require kept_names

    kept_accounts = tx.keeps_rule(
      "only a team lead adds an account",
      rules.leads_add_accounts(before, after, author),
    )
    proved require kept_accounts

    kept_campaigns = tx.keeps_rule(
      "only a team lead adds, changes or deletes a campaign",
      rules.leads_run_campaigns(before, after, author),
    )
    proved require kept_campaigns

    kept_entries = tx.keeps_rule(
      "only you set your specialty and hours",
      rules.entries_are_own(before, after, author),
    )
    proved require kept_entries

    kept_requests = tx.keeps_rule(
      "only you ask, withdraw or decline in your name",
      rules.requests_are_own(before, after, author),
    )
    proved require kept_requests

    kept_consent = tx.keeps_rule(
      "both planners agree to a partnership",
      rules.both_agreed(before, after, author),
    )
    proved require kept_consent

    is_ended_fairly = rules.ended_by_pair_or_lead(before, after, author)
    tx.guard_rule("only one of the pair or a team lead ends a partnership", is_ended_fairly)
    if not tx.skips_proof {
      proved require if rules.are_all_pairs_sound(before) { is_ended_fairly }
    }

    kept_rosters = tx.keeps_rule(
      "only one of the pair or a team lead changes a roster, unless a day no longer fits",
      rules.rosters_are_own(before, after, author, tx.now),
    )
    proved require kept_rosters

    do_days_fit = roster_rules.days_fit_hours(before, after, tx.now)
    tx.guard_rule(
      "a day goes to someone whose hours contain its shift, or else is open",
      do_days_fit,
    )

    is_past_fixed = roster_rules.past_is_fixed(before, after, tx.now)
    tx.guard_rule("a shift that has begun never changes hands", is_past_fixed)

    kept_times = tx.keeps_rule(
      "a shift that a pair has worked is never moved",
      roster_rules.worked_shifts_stay_put(before, after, tx.now),
    )
    proved require kept_times

    do_shifts_stay = stand_in_rules.shifts_stay_put(before, after, tx.now)
    tx.guard_rule("a shift that a stand-in keeps or has worked is never moved", do_shifts_stay)

    are_days_kept = worked_rules.days_stay_with_planners(before, after, tx.now)
    tx.guard_rule("who worked each day is kept until the campaign is deleted", are_days_kept)

    kept_places = tx.keeps_rule(
      "a day that's kept has its shift and its specialty",
      worked_rules.days_keep_their_place(before, after),
    )
    proved require kept_places

    kept_asking = tx.keeps_rule(
      "only one of a pair asks for a stand-in, in their own name",
      stand_in_rules.pairs_ask(before, after, author),
    )
    proved require kept_asking

    is_accepted = stand_in_rules.stand_ins_accept(before, after, author, tx.now)
    tx.guard_rule("you stand in only on a day that you were asked for and accepted", is_accepted)

    kept_qualifying = tx.keeps_rule(
      "a colleague has or waits on only days that they qualify for",
      stand_in_rules.none_has_lapsed(before, after, tx.now),
    )
    proved require kept_qualifying

    is_dropped_fairly = stand_in_rules.only_those_three_drop_a_day(before, after, author, tx.now)
    tx.guard_rule("only the pair or the colleague drops a day that still fits", is_dropped_fairly)

    if not tx.skips_proof {
      // The invariants below refuse a change that breaks them. This says that no change tries to.
      proved require if rules.is_sound(before) { rules.is_sound(after) }
      proved require if rules.is_sound(before) { do_days_fit }
      proved require if rules.is_sound(before) { is_past_fixed }
      proved require if rules.is_sound(before) { are_days_kept }
      proved require if rules.is_sound(before) { do_shifts_stay }
      proved require if rules.is_sound(before) { is_accepted }
      proved require if rules.is_sound(before) { is_dropped_fairly }
    }
  }

  // These run after every change too, and on all the rows when a new release starts.
  fn invariants(before: State, after: State, edit checks: saved_state.Checks) {
    checks.guard_rule(
      "partners are two planners of one specialty, who have only each other",
      rules.changed_pairs_are_sound(before, after),
    )
    checks.guard_rule(
      "each pair has a roster, and each roster a pair",
      rules.changed_rosters_are_matched(before, after),
    )
    checks.guard_rule(
      "an entry has a campaign, a specialty and the planner's own hours",
      rules.changed_entries_are_whole(before, after),
    )
    checks.guard_rule(
      "a stand-in has one of a pair's days to themselves",
      rules.changed_stand_ins_are_sound(before, after),
    )

    // At a start, `before` is empty. This then tests every row for all that the proofs in `rules`
    // take for granted.
    is_good_start = before.campaigns.size() > 0 or rules.has_sound_rows(after)
    checks.guard_rule("the stored rows are sound", is_good_start)
    proved require if rules.is_sound(before) and is_good_start and checks.have_passed() {
      rules.is_sound(after)
    }
  }
}
