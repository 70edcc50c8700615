// What each of the rules in state.stet means. Every function here compares the saved data before a
// change with the data after it.
import ./state { State }

// Whoever is making the change.
pub data Author { id: Text, is_lead: Bool }

pub fn names_are_own(before: State, after: State, author: Author) -> Bool {
  after.names.all_changes(before.names, (id, _, _) => id == author.id or author.is_lead)
}

pub fn leads_run_campaigns(before: State, after: State, author: Author) -> Bool {
  after.campaigns.all_changes(before.campaigns, (_, _, _) => author.is_lead)
}

// A team lead may remove an entry, but not write one.
pub fn entries_are_own(before: State, after: State, author: Author) -> Bool {
  after.specialties.all_changes(
    before.specialties,
    (key, _, specialty) => key.1 == author.id or (author.is_lead and specialty is none),
  )
    and after.hours.all_changes(
      before.hours,
      (key, _, hours) => key.1 == author.id or (author.is_lead and hours is none),
    )
}
