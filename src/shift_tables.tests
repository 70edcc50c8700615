// Searching and sorting the page's tables of shifts.
import test_tabs { BrowserTab, css }
import server/scenarios
import ./helpers/lead { change_campaign }
import ./helpers/samples { daily }
import ./helpers/teams { Team, elysium_team }
import ./main { play }

with scenarios, test_tabs

fn twelve_day_team() -> Team {
  team = elysium_team()
  change_campaign(team.id, campaign => { campaign.timing.day_count = 12 })
  team
}

fn sort_by_day_in_reverse(tab: BrowserTab, table: Str) {
  for _ in 0..2 { tab.click(css("{table} th button", text: "Day")) }
}

test "a search finds a day by the number that's shown" {
  (screen, table, day) = each(("/partner", ".roster", "Day 9"), ("", "main", "9"))
  play(() => {
    Team { id, ann, .. } = twelve_day_team()
    tab = ann.open_tab("/campaigns/{id}{screen}")
    tab.type(css("input[type=search]"), "9")
    expect tab.texts(css("{table} td:first-child")) == [day]
  })
}

test "a roster sorts its days as numbers, and each button stays with its day" {
  play(() => {
    Team { id, ann, .. } = twelve_day_team()
    var takers = ann.takers(id)
    tab = ann.open_tab("/campaigns/{id}/partner")
    sort_by_day_in_reverse(tab, ".roster")
    expect tab.texts(css(".roster td:first-child")) == List.filled_by(12, i => "Day {12 - i}")
    tab.click(css(".roster tbody tr:nth-child(11) button", text: "Take off"))
    takers[1] = "."
    expect ann.takers(id) == takers and ann.listed_days(id) == [1, 3, 4]
  })
}

test "open days, requests and a stand-in's days sort too, and each row stays with its day" {
  play(() => {
    Team { id, ann, cy, .. } = twelve_day_team()
    cy.saves_hours(id, daily("00:00", "00:00"))
    anns = ann.open_tab("/campaigns/{id}/partner")
    sort_by_day_in_reverse(anns, ".finder")
    expect anns.texts(css(".finder td:nth-child(2)")) == List.filled_by(5, i => "Day {12 - i}")
    expect anns.name_of(css(".finder tbody tr:first-child input")) == "Select 12"
    for row in 2..=4 { anns.click(css(".finder tbody tr:nth-child({row}) input")) }
    anns.click("Ask cy for 3 days")

    tab = cy.open_tab("/campaigns/{id}/standing-in")
    sort_by_day_in_reverse(tab, ".requests")
    expect tab.texts(css(".requests td:nth-child(2)")) == ["Day 11", "Day 10", "Day 9"]
    for row in 2..=3 { tab.click(css(".requests tbody tr:nth-child({row}) input")) }
    tab.click("Accept 2 days")
    sort_by_day_in_reverse(tab, ".accepted")
    expect tab.texts(css(".accepted td:first-child")) == ["Day 10", "Day 9"]
    tab.click(css(".accepted tbody tr:first-child button"))
    tab.click("Release it")
    expect cy.listed_days(id) == [9] and cy.waiting_days(id) == ["ann 11"]
  })
}
