import test_tabs { css }
import server/scenarios { kill, start, stored_rows, wait }
import ./helpers/lead { add_jezero, change_campaign, who_covers }
import ./helpers/member { entered, invited }
import ./helpers/samples { daily, day_numbers }
import ./helpers/scenes { wait_until }
import ./helpers/teams { Team, meridiani_team }
import ./main { play }

with scenarios

test "an entry belongs to one planner in one campaign, and outlasts a restart" {
  play(() => {
    (id, other_id) = (add_jezero(), add_jezero())
    ann = entered(id, "ann", daily("18:00", "06:00"))
    kill()
    start([])
    expect day_numbers(ann.send(Server.entries.my_fit(id))?.workable else []) == [4, 5, 6]
    expect ann.send(Server.entries.mine(other_id)) is none
    expect invited("bo").send(Server.entries.mine(id)) is none
  })
}

test "an entry needs a real campaign, specialty and time zone" {
  play(() => {
    (id, ann, hours) = (add_jezero(), invited("ann"), daily("09:00", "18:00"))
    expect ann.saves_hours("nothing", hours) fails e and e.kind is :not_found
    expect ann.saves_hours(id, hours, "Catering") fails e and e.message.contains("specialties")
    expect ann.saves_hours(id, Hours { ..hours, zone: "Mars" }) fails e
      and e.message.contains("time zone")
  })
}

test "hours from a form that's out of date don't overwrite newer ones" {
  play(() => {
    id = add_jezero()
    ann = entered(id, "ann", daily("09:00", "18:00"))
    as_it_was = ann.send(Server.entries.mine(id))
    ann.saves_hours(id, daily("06:00", "18:00"))
    late = Edit.of(as_it_was, some(Entry { specialty: "Arm", hours: daily("09:00", "18:00") }))
    expect ann.send(Server.entries.save(id, late)) fails e and e.code == "changed_elsewhere"
  })
}

test "a planner can leave a campaign that has finished, but nobody joins one" {
  play(() => {
    id = add_jezero()
    ann = entered(id, "ann", daily("09:00", "18:00"))
    wait(9 * 24h)
    ann.send(Server.entries.leave(id))
    expect ann.send(Server.entries.mine(id)) is none
    expect entered(id, "bo", daily("09:00", "18:00")) fails e and e.message.contains("has finished")
  })
}

// ## Through the page

test "a planner sees what their hours cover as they type, and then joins" with test_tabs {
  play(() => {
    (id, ann) = (add_jezero(), invited("ann"))
    tab = ann.open_tab("/campaigns/{id}")
    tab.click("Give your hours")
    expect tab.is_visible("You can work 3 of the 8 days to come")
    tab.type("Specialty", "Mobility")
    tab.type("From", "15:00")
    tab.type("Until", "06:00")
    expect tab.is_visible("You can work 4 of the 8 days to come")

    // Day 6 starts at midnight on Monday, which is in Sunday's night.
    tab.click("Sun")
    tab.click("Add time off")
    tab.type("First day off", "2027-03-04")
    tab.type("Last day off", "2027-03-04")
    tab.click("Join campaign")
    tab.click("Shifts")
    fits = tab.texts(css("tbody td:nth-child(4)")).map(text => text == "You can work it")
    expect day_numbers(fits) == [4, 5] and tab.count(css("g.tone-mine")) == 2

    // Nine dates have a morning and an evening each, less a day off and Sunday's night.
    expect tab.count(css("rect.tone-free")) == 14
  })
}

test "the hours form says that a team lead could work out your hours" with test_tabs {
  play(() => {
    tab = invited("ann").open_tab("/campaigns/{add_jezero()}/hours")
    expect tab.has_text(css("aside"), "A team lead could work out your hours by moving the shifts.")
  })
}

test "shifts are shown on the planner's own clocks, and past ones aren't counted" with test_tabs {
  play(() => {
    id = add_jezero()
    ann = entered(id, "ann", Hours { ..daily("18:00", "06:00"), zone: "Asia/Tokyo" })
    wait(25h)
    tab = ann.open_tab("/campaigns/{id}")
    expect tab.texts(css("tbody tr:nth-child(2) td"))
      == ["2", "Wed, Mar 3", "21:00–03:00 next day", "You can work it"]
    expect tab.is_visible("You can work 2 of the 7 days to come") and tab.is_visible("Tokyo time")
  })
}

test "time off that ends before it begins is explained, and a planner can leave" with test_tabs {
  play(() => {
    id = add_jezero()
    ann = entered(id, "ann", daily("09:00", "18:00"))
    tab = ann.open_tab("/campaigns/{id}/hours")
    tab.click("Add time off")
    tab.type("First day off", "2027-03-04")
    tab.type("Last day off", "2027-03-03")
    tab.click("Save hours")
    expect tab.has_text(css("form"), "Time off can't end before it begins.")
    tab.click("Leave campaign")
    tab.click("Leave")
    expect ann.send(Server.entries.mine(id)) is none and tab.is_visible("Give your hours")
  })
}

test "a planner picks another time zone, and adds a second set of hours" with test_tabs {
  play(() => {
    id = add_jezero()
    ann = entered(id, "ann", daily("21:00", "03:00"))
    tab = ann.open_tab("/campaigns/{id}/hours")
    tab.type("Your time zone", "toky")
    tab.click("Asia/Tokyo")
    tab.click("Add hours")
    tab.click("Save hours")
    expect day_numbers(ann.send(Server.entries.my_fit(id))?.workable else []) == [1, 2, 6, 7, 8]
  })
}

test "a planner leaves a finished campaign from its hours screen, and can change nothing else"
    with test_tabs {
  play(() => {
    Team { id, ann, bo, .. } = meridiani_team()
    wait_until(13, "12:00")
    tab = ann.open_tab("/campaigns/{id}/hours")
    expect not tab.is_visible("Save hours")
    tab.click("Leave campaign")
    tab.click("Leave")
    expect ann.send(Server.entries.mine(id)) is none and stored_rows("hours").size == 2
    tab.click("My hours")
    expect not tab.is_visible("Leave campaign")

    expect who_covers(id) == "bo ann ann bo" and bo.listed_days(id) == [4]
    for planner in [copy ann, copy bo] {
      expect planner.saves_hours(id, daily("09:00", "18:00")) fails e
        and e.message == "This campaign has finished."
    }

    wait_until(13, "19:00")
    expect bo.listed_days(id).is_empty()
    change_campaign(id, campaign => { campaign.timing.day_count = 6 })
    expect who_covers(id) == "bo ann ann bo . ."
  })
}
