import test_tabs { css }
import server/scenarios { wait }
import ../share/campaign { Campaign }
import ../share/hours { Hours }
import ./helpers/lead { add_campaign }
import ./helpers/samples { at, daily, jezero }
import ./helpers/teams { Team, paired_team }
import ./main { play }

with scenarios

test "a planner's next shifts are their own, and include one that's under way" with test_tabs {
  play(() => {
    ann = paired_team().ann
    wait(52h)
    tab = ann.open_tab("/")
    expect tab.texts(css(".duties h3")) == ["Wed, Mar 3", "Thu, Mar 4"]
    expect tab.texts(css(".duties .times")) == ["12:00–18:00", "15:00–21:00"]
    expect tab.texts(css(".duties a")) == ["Jezero, day 2", "Jezero, day 3"]
  })
}

test "a planner's next shifts are on their own clocks" with test_tabs {
  play(() => {
    Team { id, ann, .. } = paired_team()
    ann.saves_hours(id, Hours { ..daily("14:30", "20:30"), zone: "Asia/Kolkata" })
    expect ann.open_tab("/").texts(css(".duties .times")) == ["14:30–20:30"]
  })
}

test "shifts in two campaigns clash if they overlap, but not if they only touch" with test_tabs {
  (first_start, clashes) = each(("14:59", 2), ("15:00", 0))
  var gale = Campaign { ..jezero(), name: "Gale" }
  gale.timing.first_start = at(first_start)
  gale.timing.day_count = 1
  play(() => {
    Team { ann, cy, .. } = paired_team()
    id = add_campaign(gale)
    ann.saves_hours(id, daily("09:00", "21:00"))
    cy.saves_hours(id, daily("06:00", "18:00"))
    ann.pairs_with(id, cy)

    tab = ann.open_tab("/")
    expect tab.texts(css(".duties a"))[..3] == ["Jezero, day 1", "Gale, day 1", "Jezero, day 2"]
    expect tab.count(css(".duties .badge")) == clashes
    expect tab.has_text(css("body"), "2 of your shifts clash") == (clashes > 0)
  })
}

test "a planner downloads their own shifts for their calendar" with test_tabs {
  play(() => {
    Team { id, bo, .. } = paired_team()
    tab = bo.open_tab("/campaigns/{id}/partner")
    tab.click("Download my shifts")
    text = tab.downloads()[0].text()
    expect text.lines().count(line => line == "BEGIN:VEVENT") == 3
    expect text.contains(
      "DTSTART:20270306T210000Z\r\nDTEND:20270307T030000Z\r\nSUMMARY:Jezero: day 5\r\n"
    )
  })
}
