import test_tabs { BrowserTab, css }
import server/scenarios { anonymous, wait }
import ./account { joined, signed_in }
import ./main { play }
import ./samples { at, date, jezero }

with scenarios

// Returns its id.
pub fn add_jezero() -> Text { signed_in("admin").send(Server.campaigns.add(jezero())) }

fn fill_in_jezero(tab: BrowserTab) {
  tab.click("New campaign")
  tab.type("Name", "Jezero")
  for unwanted in ["Robotic arm", "Sampling", "Science"] { tab.click("Remove: {unwanted}") }
  tab.type("Specialties", "Arm")
  tab.press_in("Specialties", "enter")
  tab.type("First date", "2027-03-02")
  tab.type("First start time", "09:00")
  tab.type("Time zone", "UTC")
  tab.type("Drift minutes", "180")
  tab.type("Drift seconds", "0")
  tab.type("Shift hours", "6")
  tab.type("Number of days", "8")
}

test "a team lead sets up a campaign" with test_tabs {
  play(() => {
    lead = signed_in("admin")
    tab = lead.open_tab("/")
    fill_in_jezero(tab)
    expect tab.is_visible("The last shift is on Wed, Mar 10, 06:00–12:00.")
    tab.click("Create campaign")
    expect tab.is_visible("8 days · 6 h shifts · 180 min later each day · set up by Admin")
    expect lead.send(Server.campaigns.list()).map(it => it.campaign) == [jezero()]
  })
}

test "a mistake in a campaign is explained, and nothing is saved" with test_tabs {
  (field, typed, message) = each(
    ("Number of days", "0", "Enter from 1 to 366 days."),
    ("First date", "2026-03-02", "All of those shifts have passed."),
    ("Shift hours", "0", "A shift has to last at least a minute."),
    ("Time zone", "Mars/Jezero", "Choose a time zone from the list."),
    ("Specialties", "arm,", "Two of those specialties have the same name."),
    ("Specialties", "{"x".repeat(41)},", "Enter a specialty of up to 40 characters."),
  )

  play(() => {
    lead = signed_in("admin")
    tab = lead.open_tab("/")
    fill_in_jezero(tab)
    tab.type(field, typed)
    tab.click("Create campaign")
    expect tab.has_text(css("form"), message)
    expect lead.send(Server.campaigns.list()).is_empty()
  })
}

test "a planner can't add a campaign, and a visitor can't see any" with test_tabs {
  play(() => {
    ann = joined("ann")
    expect not ann.open_tab("/").is_visible("New campaign")
    expect not ann.open_tab("/new-campaign").is_visible("Create campaign")
    expect ann.send(Server.campaigns.add(jezero())) fails e and e.kind is :forbidden
    expect anonymous().send(Server.campaigns.list()) fails e and e.kind is :signed_out
  })
}

test "a time zone is found by its city" {
  play(() => {
    expect joined("ann").send(Server.zones.search("los ang")) == ["America/Los_Angeles"]
  })
}

test "a campaign can't start at a time that the clocks skip" {
  var campaign = jezero()
  campaign.timing.zone = "America/Los_Angeles"
  campaign.timing.first_date = date("2027-03-14")
  campaign.timing.first_start = at("02:30")
  play(() => {
    expect signed_in("admin").send(Server.campaigns.add(campaign)) fails e
      and e.message.contains("The clocks skip")
  })
}

// Each of a day's bars on the chart, as its left edge, its top and its height.
fn bars(tab: BrowserTab, day: Int) -> List<Text> {
  selector = "g.shift:nth-of-type({day}) rect"
  List.filled_by(tab.count(css(selector)), i => {
    bar = css("{selector}:nth-child({i + 1})")
    ["x", "y", "height"].map(name => tab.attribute(bar, name) else "").join(" ")
  })
}

test "the table and the chart show each shift, even across midnight" with test_tabs {
  play(() => {
    _ = signed_in("admin").send(Server.campaigns.add(jezero()))
    wait(52h)
    tab = joined("ann").open_tab("/")
    tab.click("Jezero")
    expect tab.texts(css("tbody td:nth-child(2)"))[3..6]
      == ["Fri, Mar 5", "Sat, Mar 6", "Mon, Mar 8"]
    expect tab.texts(css("tbody td:nth-child(3)"))[3..6]
      == ["18:00–00:00", "21:00–03:00 next day", "00:00–06:00"]
    expect bars(tab, 4) == ["31 1080 360"]
    expect bars(tab, 5) == ["41 1260 180", "51 0 180"]
    expect tab.is_visible("Day 2 of 8") and tab.count(css("g.past")) == 2
  })
}
