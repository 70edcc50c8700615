import test_tabs { BrowserTab, css }
import server/scenarios
import ../share/hours { Hours }
import ./helpers/accounts { signed_in }
import ./helpers/samples { daily }
import ./helpers/scenes { tones, wait_until }
import ./helpers/teams { Team, covered_team, gusev_team }
import ./main { play }

with scenarios, test_tabs

fn tick(tab: BrowserTab, table: Str, rows: [Int]) {
  for row in rows { tab.click(css("{table} tbody tr:nth-child({row}) input")) }
}

test "a pair sees who qualifies for each open day, asks for several, and withdraws one" {
  play(() => {
    (Team { id, ann, bo, .. }, di, _) = gusev_team()
    tab = ann.open_tab("/campaigns/{id}/partner")
    expect tab.texts(css(".finder td:nth-child(2)")) == ["Day 4", "Day 5", "Day 6"]
    expect tab.texts(css(".finder td:nth-child(5)")) == ["cy, di", "cy, di, eve", "cy, eve"]
    tick(tab, ".finder", [2, 3])
    expect tab.texts(css(".finder > .row button"))
      == ["Ask cy for 2 days", "Ask di for 1 day", "Ask eve for 2 days"]
    for button in ["Ask cy for 2 days", "Ask di for 1 day"] { tab.click(button) }
    expect di.waiting_days(id) == ["ann 5"] and tab.texts(css(".stats dd")).last() == "3"

    bos = bo.open_tab("/campaigns/{id}/partner")
    tick(bos, ".finder", [3])
    bos.click("Withdraw 1 day from cy")
    expect bos.texts(css(".finder td:nth-child(5)"))
      == ["cy, di", "cy (asked), di (asked), eve", "cy, eve"]
  })
}

test "a pair's roster names its stand-ins, and either partner releases a day to come" {
  play(() => {
    (Team { id, bo, .. }, ..) = covered_team()
    tab = bo.open_tab("/campaigns/{id}/partner")
    expect tones(tab, "g.shift") == "theirs theirs mine stand_in stand_in stand_in"
    expect tab.texts(css(".roster td:nth-child(4)"))
      == ["ann", "ann", "You", "cy (stand-in)", "di (stand-in)", "cy (stand-in)"]
    expect tab.texts(css(".stats dt"))[3..] == ["Stand-ins take", "Still open"]
    expect tab.texts(css(".stats dd")) == ["6", "1", "2", "3", "0"]
    expect tab.is_visible("No day to come is open.") and tab.count(css(".finder")) == 0

    for button in ["Release day 5", "Release it"] { tab.click(button) }
    expect tab.texts(css(".open-days li")) == ["Day 5 · Mar 14"]
    expect tab.texts(css(".finder td:nth-child(5)")) == ["cy, di, eve"]

    wait_until(13, "14:00")
    tab.reload()
    tab.click("Show past days")
    expect tab.is_visible("Release day 6") and not tab.is_visible("Release day 4")
  })
}

test "a colleague sees who asks and the shifts on their own clocks, and answers many at once" {
  play(() => {
    (Team { id, ann, bo, cy }, ..) = gusev_team()
    cy.saves_hours(id, Hours { ..daily("23:00", "11:00"), zone: "Asia/Tokyo" })
    tab = cy.open_tab("/campaigns/{id}/standing-in")
    expect tab.has_text(css(".empty"), "When a pair asks you")
    ann.asks(id, cy, [4, 5])
    bo.asks(id, cy, [6])

    tab.visit("/")
    expect tab.is_visible("You've been asked to stand in on 3 days")
    tab.click("See the days")
    expect tab.texts(css(".requests tr:first-child td"))[1..]
      == ["Day 4", "Sat, Mar 13", "23:00–07:00 next day", "ann"]
    expect tab.texts(css(".requests tr:last-child td"))[1..]
      == ["Day 6", "Tue, Mar 16", "03:00–11:00", "bo"]
    expect tab.is_disabled("Accept") and tab.is_disabled("Decline")
    tick(tab, ".requests", [1, 3])
    tab.click("Accept 2 days")
    tick(tab, ".requests", [1])
    tab.click("Decline 1 day")
    expect ann.roster(id) == "ann ann bo cy . cy" and tab.count(css(".requests")) == 0
    expect tab.texts(css(".accepted td:first-child")) == ["Day 4", "Day 6"]

    tab.visit("/")
    expect tab.count(css(".asked")) == 0
    expect tab.texts(css(".duties .badge")) == ["Standing in", "Standing in"]
  })
}

test "a stand-in downloads their days, and releases one that's to come" {
  play(() => {
    (Team { id, ann, cy, .. }, ..) = covered_team()
    wait_until(13, "14:00")
    tab = cy.open_tab("/")
    tab.click("Gusev, day 6")
    tab.click("Download my shifts")
    expect tab.downloads()[0].text().contains("DTSTART:20270315T180000Z\r\nDTEND:20270316T020000Z")
    expect not tab.is_visible("Release day 4")
    for button in ["Release day 6", "Release it"] { tab.click(button) }
    expect ann.roster(id) == "ann ann bo cy di ."

    tab.click("Find a partner")
    expect not tab.has_text(css("main"), "partnership has ended")
  })
}

test "a lead sees who stands in for each pair, and no gap on those days" {
  play(() => {
    (Team { id, .. }, ..) = covered_team()
    tab = signed_in("admin").open_tab("/campaigns/{id}/coverage")
    expect tab.texts(css(".overview .line small")) == ["6 of 6 days", "0 of 6 days"]
    expect tab.is_visible("No day to come is open.")
    expect tones(tab, ".pairs rect") == "mine mine theirs stand_in stand_in stand_in"
    expect tab.texts(css(".pairs small")) == ["Days 4, 6", "Day 5"]
    expect tab.has_text(css(".pairs p:nth-child(3)"), "cy stands in")
    expect tab.has_text(css(".pairs p:nth-child(4)"), "di stands in")
  })
}
