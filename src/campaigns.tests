import test_tabs { BrowserTab, css }
import server/scenarios { wait }
import ../share/campaign { Campaign, Timing }
import ./helpers/accounts { signed_in }
import ./helpers/lead { add_jezero }
import ./helpers/member { invited }
import ./helpers/samples { jezero }
import ./helpers/teams { Team, jezero_team }
import ./main { play }
import ./setup

with scenarios

// Each of a day's bars on the chart, as its left edge, its top and its height.
fn bars(tab: BrowserTab, day: Int) -> List<Text> {
  selector = "g.shift:nth-of-type({day}) rect"
  List.filled_by(tab.count(css(selector)), i => {
    bar = css("{selector}:nth-child({i + 1})")
    ["x", "y", "height"].map(name => tab.attribute(bar, name) else "").join(" ")
  })
}

test "the table and the chart show each shift, even across midnight" with test_tabs {
  play(() => {
    _ = add_jezero()
    wait(52h)
    tab = invited("ann").open_tab("/")
    tab.click("Jezero")
    expect tab.texts(css("tbody td:nth-child(2)"))[3..6]
      == ["Fri, Mar 5", "Sat, Mar 6", "Mon, Mar 8"]
    expect tab.texts(css("tbody td:nth-child(3)"))[3..6]
      == ["18:00–00:00", "21:00–03:00 next day", "00:00–06:00"]
    expect tab.texts(css(".dates span")) == ["Mar 2", "Mar 4", "Mar 6", "Mar 8", "Mar 10"]
    expect tab.attribute(css("g.shift:nth-of-type(4)"), "data-tip")
      == "Day 4 · Fri, Mar 5 · 18:00–00:00"
    expect bars(tab, 4) == ["31 1080 360"]
    expect bars(tab, 5) == ["41 1260 180", "51 0 180"]
    expect tab.is_visible("Day 2 of 8") and tab.count(css("g.past")) == 2
  })
}

test "the list of campaigns tells each planner where they stand" with test_tabs {
  play(() => {
    Team { id, ann, bo, cy } = jezero_team()
    expect invited("di").open_tab("/").is_visible("You haven't joined")
    tab = ann.open_tab("/")
    expect tab.is_visible("Mobility, no partner yet") and tab.is_visible("Not started")
    for asker in [bo, cy] { asker.asks_to_pair(id, ann) }
    wait(5s)
    expect tab.is_visible("2 planners have asked you")
    ann.agrees_to_pair(id, cy)
    wait(5s)
    expect tab.is_visible("Mobility, with cy")
  })
}

test "the newest campaign is listed first, unless it has finished" {
  play(() => {
    (lead, older, newer) = (signed_in("admin"), add_jezero(), add_jezero())
    one_day = Campaign { ..jezero(), timing: Timing { ..jezero().timing, day_count: 1 } }
    finished = lead.send(Server.setup.add(one_day))
    wait(25h)
    expect lead.send(Server.campaigns.list()).map(it => it.id) == [newer, older, finished]
  })
}
