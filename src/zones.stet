// Time zones, by their IANA names.
import calls
import text_search
import tzdata
import zone { Zone }
import server/backend { User }

// For a name that has just come from a form.
pub fn check_listed(name: Str) {
  if not is_listed(name) { fail calls.invalid("Choose a time zone from the list.") }
}

pub fn is_listed(name: Str) -> Bool { is_offered(name) and tzdata.load(name) is not none }

// For a name that has been checked. The tz database never drops one.
pub fn saved(name: Str) -> Zone {
  tzdata.load(name) else panic("a zone is checked before it's saved")
}

export query search(_user: User, words: Text) -> List<Text> {
  wanted = words.trim().replace(" ", "_")
  var found = tzdata.names().filter(name => is_offered(name) and text_search.contains(name, wanted))
  found.truncate(12)
  found
}

// Names such as EST and Etc/GMT+5 look right, but ignore summer time or have their sign reversed.
fn is_offered(name: Str) -> Bool {
  name == "UTC" or (name.has('/') and not name.starts_with("Etc/"))
}
