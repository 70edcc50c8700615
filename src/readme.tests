// The example in README.md, followed step by step in one tab.
import test_tabs { BrowserTab, css, open_tab }
import server/scenarios { Checkpoint, checkpoint }
import ./helpers/accounts { mailed_code, sign_in_by_form }
import ./main { play }

with scenarios, test_tabs

fn create_elysium(tab: BrowserTab) {
  tab.click("New campaign")
  tab.type("Name", "Elysium")
  tab.type("First date", "2027-03-10")
  tab.type("First start time", "20:00")
  tab.type("Time zone", "UTC")
  tab.type("Number of days", "6")
  tab.type("Drift minutes", "40")
  tab.type("Drift seconds", "0")
  tab.click("Create campaign")
}

fn join(tab: BrowserTab, name: Str, from: Str, until: Str, since: Checkpoint) {
  tab.click("Sign out")
  tab.visit("/reset#{mailed_code(name, since)}")
  tab.type("Password", "a-password")
  tab.click("Set password")
  tab.click("Sign in with it")
  sign_in_by_form(tab, name, "a-password")
  tab.click("Give your hours")
  tab.type("Specialty", "Mobility")
  tab.type("Your time zone", "UTC")
  tab.type("From", from)
  tab.type("Until", until)
  tab.click("Join campaign")
}

fn come_back_as(tab: BrowserTab, name: Str, screen: Str) {
  tab.click("Sign out")
  sign_in_by_form(tab, name, "a-password")
  tab.click("Campaigns")
  tab.click("Elysium")
  tab.click(css("nav a", showing: screen))
}

test "two planners get from a new server to their roster" {
  set_time_limit(120s)
  play(() => {
    (tab, since) = (open_tab("/"), checkpoint())
    sign_in_by_form(tab, "admin", "a-password")
    create_elysium(tab)
    tab.click("People")
    for (name, email) in [("Ann", "ann@example.com"), ("Bo", "bo@example.com")] {
      tab.type("Their name", name)
      tab.type("Their email", email)
      tab.click("Invite")
    }

    join(tab, "ann", "20:00", "06:00", since)
    join(tab, "bo", "22:40", "08:00", since)
    tab.click(css("nav a", text: "Find a partner"))
    tab.click("Ask Ann to pair up")
    come_back_as(tab, "ann", "Find a partner")
    tab.click("Accept Bo")
    expect tab.texts(css(".roster td:nth-child(4)")) == ["You", "You", "You", "You", "Bo", "Bo"]
    expect tab.texts(css(".roster td:nth-child(3)"))
      == [
        "20:00–04:00", "20:40–04:40", "21:20–05:20", "22:00–06:00", "22:40–06:40", "23:20–07:20",
      ].map(times => "{times} next day")

    come_back_as(tab, "bo", "Our roster")
    expect tab.texts(css(".roster td:nth-child(4)")) == ["Ann", "Ann", "Ann", "Ann", "You", "You"]
  })
}
