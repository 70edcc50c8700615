// What the server saves, and the rules that it follows. Rows are held in memory, and each change is
// synced to a log on disk before the reply is sent.
import server/members
import server/private_rows { Private }
import server/saved_state
import server/store
import ../share/campaign { Campaign, Specialty }
import ../share/hours { Hours }
import ./roles { Role }
import ./rules { Author }

// A form shows the message that follows each `where`.
pub type UserName = Text
  where not it.is_blank() and it.char_count() <= 100, "Enter a name of up to 100 characters."

// A form reads and writes only the `details` of these rows.
pub data SavedCampaign { details: Campaign, added_by: Text }
pub data SavedHours { details: Hours }

// A campaign's id, and a planner's.
pub type EntryKey = (Text, Text)

pub type State {
  // By user id. Show these to others, and not email addresses.
  pub names: store.Table<Text, UserName> = store.Table(),
  pub campaigns: store.Table<Text, SavedCampaign> = store.Table(),  // by id

  // A planner who has joined a campaign has a row in both of these.
  pub specialties: store.Table<EntryKey, Specialty> = store.Table(),
  pub hours: store.Table<EntryKey, Private<SavedHours>> = store.Table(),
}

pub State is store.Tables

pub const database = saved_state.Database<State>.new()

// Users sign in with an email address that they've shown is theirs. Their session is in a cookie.
pub const store_options: saved_state.Options = saved_state.Options {
  members: members.Options {
    token_transport: :cookie,
    names: :confirmed_emails,
    // So that an admin who leaves can be removed by another. Any admin can then demote or disable
    // the rest, so say that in your README.
    top_role: Role.admin.rank(),
  },
}

pub State is saved_state.Stored {
  keeps_members = true
  keeps_jobs = true
  staff_role = Role.lead.rank()  // The lowest rank for an export that takes `Staff`.

  // This runs after every change, whichever mutation, job or sign-up made it. If a rule is broken,
  // nothing is saved. To add a rule, copy one of these, and test it in state.tests.
  fn rules(before: State, after: State, edit tx: saved_state.Tx) {
    // A new table won't compile until it's listed here, as a reminder to give it a rule.
    State { names: _, campaigns: _, specialties: _, hours: _ } = after
    author = Author { id: tx.user_id, is_lead: tx.role >= Role.lead.rank() }

    kept_names = tx.keeps_rule(
      "only a team lead can set someone else's name",
      rules.names_are_own(before, after, author),
    )
    proved require kept_names

    kept_campaigns = tx.keeps_rule(
      "only a team lead adds, changes or deletes a campaign",
      rules.leads_run_campaigns(before, after, author),
    )
    proved require kept_campaigns

    kept_entries = tx.keeps_rule(
      "only you set your specialty and hours",
      rules.entries_are_own(before, after, author),
    )
    proved require kept_entries
  }
}
