import test_tabs { BrowserTab, css }
import server/scenarios { wait }
import ./helpers/lead { change_campaign }
import ./helpers/samples { daily, date }
import ./helpers/scenes { tones, wait_until }
import ./helpers/teams { Team, elysium_team, team_with_day_3_off }
import ./main { play }

with scenarios, test_tabs

fn days_to_take_off(tab: BrowserTab) -> List<Int> {
  [1, 2, 3, 4, 5, 6].filter(day => tab.is_visible("Take off day {day}"))
}

test "a planner takes one of their own days to come off, and can then ask for a stand-in" {
  play(() => {
    Team { id, ann, .. } = elysium_team()
    wait_until(10, "20:00")
    tab = ann.open_tab("/campaigns/{id}/partner")
    tab.click("Show past days")
    expect days_to_take_off(tab) == [2, 3, 4]
    tab.click("Take off day 3")
    expect tab.is_visible("You have day 3 off. You can cancel that under My hours.")
    expect tab.texts(css(".roster td:nth-child(4)")).join(" ") == "You You Open You bo bo"
    expect tab.texts(css(".finder td:nth-child(5)")) == ["cy"] and days_to_take_off(tab) == [2, 4]
  })
}

test "a planner is told when the day that they take off goes to their partner" {
  play(() => {
    Team { id, ann, bo, .. } = elysium_team()
    bo.saves_hours(id, daily("22:00", "08:00"))
    tab = ann.open_tab("/campaigns/{id}/partner")
    expect tab.is_visible("Hand over day 4")
    tab.click("Take off day 4")
    expect tab.is_visible("You have day 4 off. bo can work it, so it's theirs now.")
    expect tab.texts(css(".roster td:nth-child(4)")).join(" ") == "You You You bo bo bo"
    expect not tab.is_visible("Take day 4")
  })
}

test "a press that arrives after the lead has moved the shift is refused, with the reason" {
  play(() => {
    Team { id, ann, .. } = elysium_team()
    tab = ann.open_tab("/campaigns/{id}/partner")
    tab.set_network(:late_request(5s))
    tab.click("Take off day 2")
    change_campaign(id, campaign => { campaign.timing.first_date = date("2027-03-09") })
    tab.set_network(:ok)
    wait(6s)
    expect tab.screen().contains("The time of day 2 has changed.") and ann.listed_off(id).is_empty()
  })
}

test "the hours screen lists shifts off, and canceling one updates the preview" {
  play(() => {
    Team { id, ann, .. } = team_with_day_3_off()
    ann.takes_off(id, 1)
    tab = ann.open_tab("/campaigns/{id}/hours")
    expect tab.texts(css(".shifts-off td:nth-child(1)")) == ["Wed, Mar 10", "Fri, Mar 12"]
    expect tab.is_visible("You can work 2 of the 6 days to come")
    tab.click("Cancel Fri, Mar 12, 21:20–05:20 next day")
    expect ann.roster(id) == ". ann ann ann bo bo"
    expect tones(tab, "g.shift") == "open mine mine mine open open"

    wait_until(10, "20:00")
    tab.reload()
    expect tab.has_text(css(".shifts-off"), "You have none to come.")
  })
}

test "a form that was open as a shift was taken off saves a new zone, in which it's then listed" {
  play(() => {
    Team { id, ann, .. } = elysium_team()
    tab = ann.open_tab("/campaigns/{id}/hours")
    tab.type("Your time zone", "paris")
    tab.click("Europe/Paris")
    tab.type("From", "21:00")
    tab.type("Until", "07:00")
    ann.open_tab("/campaigns/{id}/partner").click("Take off day 3")
    tab.click("Save hours")
    expect tab.texts(css(".roster td:nth-child(4)")).join(" ") == "You You Open You bo bo"
    tab.click("My hours")
    expect tab.texts(css(".shifts-off td"))[..2] == ["Fri, Mar 12", "22:20–06:20 next day"]
  })
}

// Each of the seven dates has six hours in the morning and four in the evening. Of those, day 1
// leaves the last two of its night, and day 3 leaves 80 minutes before it and 40 after.
test "a shift off isn't shaded as part of the planner's hours" {
  screen = each("", "/hours", "/partner")
  play(() => {
    Team { id, ann, .. } = team_with_day_3_off()
    ann.takes_off(id, 1)
    tab = ann.open_tab("/campaigns/{id}{screen}")
    heights = List.filled_by(
      tab.count(css("rect.tone-free")),
      i => tab.attribute(css("rect.tone-free:nth-child({i + 1})"), "height") else "",
    )

    expect heights.join(" ") == "360 120 240 360 80 40 240 360 240 360 240 360 240"
  })
}
