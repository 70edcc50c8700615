import test_tabs { css }
import server/scenarios { wait }
import ./helpers/lead { add_jezero }
import ./helpers/member { entered, invited }
import ./helpers/samples { daily }
import ./helpers/scenes { tones }
import ./helpers/teams { Team, jezero_team }
import ./main { play }

with scenarios

test "partners of the same specialty are ranked by the days that the two could cover"
    with test_tabs {
  play(() => {
    Team { id, ann, .. } = jezero_team()
    _ = entered(id, "di", daily("00:00", "00:00"), "Arm")
    _ = entered(add_jezero(), "ed", daily("00:00", "00:00"))
    tab = ann.open_tab("/campaigns/{id}/partner")
    expect tab.is_visible("Alone, you can work 3 of the 8 days to come.")
    expect tab.texts(css(".matches h3")) == ["bo", "cy"]
    expect tab.texts(css(".place")) == ["1", "2"]
    expect tab.texts(css(".score")) == ["6 of 8 days", "4 of 8 days"]
    expect tab.texts(css(".who small")) == [
      "Adds 3 days · 1 you could swap · 2 left open",
      "Adds 1 day · 2 you could swap · 4 left open",
    ]
    expect tones(tab, ".matches li:first-child rect")
      == "mine mine both theirs theirs theirs open open"
  })
}

test "the ranking changes as days pass" {
  play(() => {
    Team { id, ann, .. } = jezero_team()
    wait(7 * 24h)
    ranked = ann.send(Server.matches.list(id)).map(it => "{it.name} {it.offer.days_together}")
    expect ranked == ["cy 1", "bo 0"]
  })
}

test "someone who hasn't joined sees no planners, and nor does the only one of a specialty"
    with test_tabs {
  play(() => {
    id = jezero_team().id
    stranger = invited("mal")
    expect stranger.send(Server.matches.list(id)).is_empty()
    expect stranger.open_tab("/campaigns/{id}/partner").is_visible("Give your hours")
    tab = entered(id, "di", daily("09:00", "18:00"), "Arm").open_tab("/campaigns/{id}/partner")
    expect tab.has_text(css(".empty"), "Nobody else of your specialty")
  })
}
