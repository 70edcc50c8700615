import test_tabs { BrowserTab, css }
import server/scenarios { wait }
import ./main { play }
import ./matches { tones }
import ./stand_ins { Crew, covered_crew, gusev_crew }
import ./worked_days { wait_until }

with scenarios, test_tabs

fn tick(tab: BrowserTab, table: Str, rows: [Int]) {
  for row in rows { tab.click(css("{table} tbody tr:nth-child({row}) input")) }
}

test "a pair sees who qualifies for each open day, asks for several, and withdraws one" {
  play(() => {
    Crew { id, ann, bo, di, .. } = gusev_crew()
    tab = ann.client.open_tab("/campaigns/{id}/partner")
    expect tab.texts(css(".finder td:nth-child(2)")) == ["Day 4", "Day 5", "Day 6"]
    expect tab.texts(css(".finder td:nth-child(5)")) == ["cy, di", "cy, di, eve", "cy, eve"]
    tick(tab, ".finder", [2, 3])
    expect tab.texts(css(".finder > .row button"))
      == ["Ask cy for 2 days", "Ask di for 1 day", "Ask eve for 2 days"]
    for button in ["Ask cy for 2 days", "Ask di for 1 day"] { tab.click(button) }
    expect di.waiting_days(id) == ["ann 5"] and tab.texts(css(".stats dd")).last() == "3"

    bos = bo.client.open_tab("/campaigns/{id}/partner")
    tick(bos, ".finder", [3])
    bos.click("Withdraw 1 day from cy")
    expect bos.texts(css(".finder td:nth-child(5)"))
      == ["cy, di", "cy (asked), di (asked), eve", "cy, eve"]
  })
}

test "a pair's roster names its stand-ins, and either partner releases a day to come" {
  play(() => {
    Crew { id, bo, .. } = covered_crew()
    tab = bo.client.open_tab("/campaigns/{id}/partner")
    expect tones(tab, "g.shift") == "theirs theirs mine stand_in stand_in stand_in"
    expect tab.texts(css(".roster td:nth-child(4)"))
      == ["ann", "ann", "You", "cy (stand-in)", "di (stand-in)", "cy (stand-in)"]
    expect tab.texts(css(".stats dt"))[3..] == ["Stand-ins take", "Still open"]
    expect tab.texts(css(".stats dd")) == ["6", "1", "2", "3", "0"]
    expect tab.is_visible("No day to come is open.") and tab.count(css(".finder")) == 0

    for button in ["Release day 5", "Release it"] { tab.click(button) }
    expect tab.texts(css(".open-days li")) == ["Day 5 · Mar 14"]
    expect tab.texts(css(".finder td:nth-child(5)")) == ["cy, di, eve"]

    wait_until(13, "14:00")
    tab.reload()
    tab.click("Show past days")
    expect tab.is_visible("Release day 6") and not tab.is_visible("Release day 4")
  })
}
