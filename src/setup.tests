import test_tabs { BrowserTab, css }
import server/scenarios { anonymous, checkpoint, kill, start, wait }
import ../share/campaign { DayCount, Specialty }
import ./campaigns
import ./entries
import ./helpers/accounts { signed_in }
import ./helpers/lead { change_campaign }
import ./helpers/member { invited }
import ./helpers/samples { at, daily, date, jezero }
import ./helpers/scenes { wait_until }
import ./helpers/teams { Team, elysium_team, paired_team, team_with_a_stand_in }
import ./main { play }
import ./partnerships
import ./rosters
import ./stand_ins

with scenarios

fn fill_in_jezero(tab: BrowserTab) {
  tab.click("New campaign")
  tab.type("Name", "Jezero")
  for unwanted in ["Robotic arm", "Sampling", "Science"] { tab.click("Remove: {unwanted}") }
  tab.type("Specialties", "Arm")
  tab.press_in("Specialties", "enter")
  tab.type("First date", "2027-03-02")
  tab.type("First start time", "09:00")
  tab.type("Time zone", "UTC")
  tab.type("Drift minutes", "180")
  tab.type("Drift seconds", "0")
  tab.type("Shift hours", "6")
  tab.type("Number of days", "8")
}

test "a team lead sets up a campaign" with test_tabs {
  play(() => {
    lead = signed_in("admin")
    tab = lead.open_tab("/")
    fill_in_jezero(tab)
    expect tab.is_visible("The last shift is on Wed, Mar 10, 06:00–12:00.")
    tab.click("Create campaign")
    expect tab.is_visible("8 days · 6 h shifts · 180 min later each day · set up by Admin")
    expect lead.send(Server.campaigns.list()).map(it => it.campaign) == [jezero()]
  })
}

test "a mistake in a campaign is explained, and nothing is saved" with test_tabs {
  (field, typed, message) = each(
    ("Number of days", "0", "Enter from 1 to 366 days."),
    ("First date", "2026-03-02", "All of those shifts have passed."),
    ("Shift hours", "0", "A shift has to last at least a minute."),
    ("Time zone", "Mars/Jezero", "Choose a time zone from the list."),
    ("Specialties", "arm,", "Two of those specialties have the same name."),
    ("Specialties", "{"x".repeat(41)},", "Enter a specialty of up to 40 characters."),
  )

  play(() => {
    lead = signed_in("admin")
    tab = lead.open_tab("/")
    fill_in_jezero(tab)
    tab.type(field, typed)
    tab.click("Create campaign")
    expect tab.has_text(css("form"), message)
    expect lead.send(Server.campaigns.list()).is_empty()
  })
}

test "a planner can't add a campaign, and a visitor can't see any" with test_tabs {
  play(() => {
    ann = invited("ann")
    expect not ann.open_tab("/").is_visible("New campaign")
    expect not ann.open_tab("/new-campaign").is_visible("Create campaign")
    expect ann.send(Server.setup.add(jezero())) fails e and e.kind is :forbidden
    expect anonymous().send(Server.campaigns.list()) fails e and e.kind is :signed_out
  })
}

test "a time zone is found by its city" {
  play(() => {
    expect invited("ann").send(Server.zones.search("los ang")) == ["America/Los_Angeles"]
  })
}

test "a campaign can't start at a time that the clocks skip" {
  var campaign = jezero()
  campaign.timing.zone = "America/Los_Angeles"
  campaign.timing.first_date = date("2027-03-14")
  campaign.timing.first_start = at("02:30")
  play(() => {
    expect signed_in("admin").send(Server.setup.add(campaign)) fails e
      and e.message.contains("The clocks skip")
  })
}

// ## Changing a campaign

test "a campaign that's saved in a zone that isn't listed can still be given more days" {
  (longer, now) = (Timing { ..jezero().timing, zone: "EST", day_count: 9 }, date("2027-03-03"))
  check_timing(longer, now.at(at("00:00")), saved_zone: "EST")
  expect check_timing(longer, now.at(at("00:00")), saved_zone: "UTC") fails _
}

test "moving the shifts shares each pair's days out afresh" with test_tabs {
  play(() => {
    Team { id, ann, .. } = paired_team()
    tab = signed_in("admin").open_tab("/campaigns/{id}/settings")
    tab.type("First start time", "15:00")
    tab.click("Save changes")
    expect ann.roster(id) == "ann bo bo bo . . ann ann"
  })
}

test "moving the shifts into the past doesn't say that anyone worked them" {
  play(() => {
    Team { id, ann, .. } = paired_team()
    change_campaign(id, campaign => { campaign.timing.first_date = date("2027-02-28") })
    expect ann.roster(id) == ". ann ann bo bo bo . ."
  })
}

test "once a pair has worked, only the number of days can change, and their swaps stay" {
  play(() => {
    Team { id, ann, .. } = paired_team()
    ann.send(Server.rosters.assign(id, ann.partner_id(id), 2, false))
    wait(52h)
    expect change_campaign(id, campaign => { campaign.timing.drift.seconds = 1 }) fails e
      and e.message.contains("the times are fixed")
    expect change_campaign(id, campaign => { campaign.timing.day_count = 1 }) fails e
      and e.message.contains("have passed")
    change_campaign(id, campaign => { campaign.timing.day_count = 4 })
    expect ann.roster(id) == "ann ann bo bo"
    change_campaign(id, campaign => { campaign.timing.day_count = 10 })
    expect ann.roster(id) == "ann ann bo bo bo bo . . ann ann"
  })
}

test "a lead is told what resuming a finished campaign does to a disabled planner's pair"
    with test_tabs {
  (delay, is_finished) = each((25h, false), (9 * 24h, true))
  play(() => {
    id = paired_team().id
    wait(delay)
    tab = signed_in("admin").open_tab("/campaigns/{id}/settings")
    expect tab.has_text(css("form"), "ends their partnership. The days that were worked are kept.")
      == is_finished
  })
}

test "a specialty can be removed only if it has no planners" {
  play(() => {
    id = paired_team().id
    expect change_campaign(id, campaign => { campaign.specialties = ["Arm"] }) fails e
      and e.message == "Mobility has planners, so it can't be removed."
    change_campaign(id, campaign => { campaign.specialties = ["Mobility"] })
  })
}

test "a save with several faults is refused for the first, once a shift has been worked" {
  play(() => {
    Team { id, ann, bo, cy } = elysium_team()
    wait_until(10, "21:00")
    expect save_shorter_shifts(id, "Mobility") fails e and e.message == times_are_fixed
    expect save_shorter_shifts(id, "Driving") fails e
      and e.message == "Mobility has planners, so it can't be removed."
    expect change_campaign(id, campaign => { campaign.timing.zone = "EST" }) fails e
      and e.message == "Choose a time zone from the list."
    expect change_campaign(id, campaign => {
      campaign.timing.first_date = date("2027-03-01")
    }) fails e and e.message.starts_with("All of those shifts have passed.")

    for planner in [ann, bo, cy] { planner.send(Server.entries.leave(id)) }
    expect save_shorter_shifts(id, "Mobility") fails e and e.message == times_are_fixed
    expect save_shorter_shifts(id, "Driving") fails e
      and e.message == "Shifts have been worked in Mobility, so it can't be removed or renamed."
  })
}

fn save_shorter_shifts(id: Str, specialty: Specialty) {
  change_campaign(id, campaign => {
    campaign.timing.length.hours = 7
    campaign.specialties = [specialty]
  })
}

test "only a team lead changes or deletes a campaign, and its entries go with it" with test_tabs {
  play(() => {
    Team { id, ann, .. } = paired_team()
    expect not ann.open_tab("/campaigns/{id}").is_visible("Settings")
    expect ann.send(Server.setup.update(id, Edit.of(jezero(), jezero()))) fails e
      and e.kind is :forbidden
    expect ann.send(Server.setup.delete(id, Seen.of(jezero()))) fails e and e.kind is :forbidden

    tab = signed_in("admin").open_tab("/campaigns/{id}/settings")
    tab.click("Delete campaign")
    tab.click("Delete")
    expect tab.address() == "/" and tab.has_text(css(".empty"), "no campaigns")
    expect ann.send(Server.entries.my_fit(id)) is none and ann.send(Server.rosters.mine(id)) is none
  })
}

test "a campaign isn't changed or deleted from a screen that's out of date" {
  play(() => {
    (id, lead) = (paired_team().id, signed_in("admin"))
    change_campaign(id, campaign => { campaign.name = "Gale" })
    expect lead.send(Server.setup.update(id, Edit.of(jezero(), Campaign {
      ..jezero(),
      name: "Gusev",
    }))) fails e and e.code == "changed_elsewhere"

    expect lead.send(Server.setup.delete(id, Seen.of(jezero()))) fails e
      and e.code == "changed_elsewhere"
  })
}

// ## Writing the first start another way
// Elysium starts at 20:00 in UTC, which is 21:00 in Paris.

fn save_start(id: Str, time: Str, zone: Str, day_count: DayCount = 6) {
  change_campaign(id, campaign => {
    campaign.timing = Timing { ..campaign.timing, first_start: at(time), zone, day_count }
  })
}

test "the same start in another zone keeps the stand-ins and waiting days, and mails nobody" {
  is_restarted = each(false, true)
  play(() => {
    (Team { id, ann, cy, .. }, since) = (team_with_a_stand_in(), checkpoint())
    seen = cy.sees(id, [2])
    save_start(id, "21:00", "Europe/Paris")
    if is_restarted {
      kill()
      start([])
    }

    wait(10m)
    expect ann.roster(id) == "ann . cy ann bo bo" and since.outgoing_calls("MAIL").is_empty()
    expect ann.send(Server.campaigns.one(id)).calendar.zone == "Europe/Paris"
    cy.send(Server.stand_ins.accept(id, seen))
    expect ann.roster(id) == "ann cy cy ann bo bo"
  })
}

test "the same clock time in another zone is a correction" {
  play(() => {
    Team { id, ann, cy, .. } = team_with_a_stand_in()
    save_start(id, "20:00", "Europe/Paris")
    expect ann.roster(id) == ". . . ann ann ." and cy.waiting_days(id).is_empty()
  })
}

test "the same start with fewer days keeps the swaps, but is refused once a shift is worked" {
  has_split = each(false, true)
  play(() => {
    Team { id, ann, bo, .. } = elysium_team()
    bo.saves_hours(id, daily("20:00", "08:00"))
    ann.send(Server.rosters.assign(id, bo.id, 0, false))
    expect ann.roster(id) == "bo ann ann ann bo bo"
    wait(10m)
    since = checkpoint()
    save_start(id, "21:00", "Europe/Paris", day_count: 5)
    expect ann.roster(id) == "bo ann ann ann bo"
    wait(10m)
    expect since.outgoing_calls("MAIL").size == 2

    wait_until(10, "21:00")
    if has_split { ann.send(Server.partnerships.end(id, bo.id)) }
    expect save_start(id, "20:00", "UTC", day_count: 5) fails e and e.message == times_are_fixed
  })
}
