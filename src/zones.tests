import test_tabs { css }
import server/scenarios
import ../share/hours { Hours }
import ./account { joined, signed_in }
import ./campaigns { add_jezero }
import ./entries { save_entry }
import ./main { play }
import ./samples { daily, jezero }
import ./setup { change_campaign }

with scenarios

const refusal = "Choose a time zone from the list."

// In summer, EST is an hour behind New York's clocks.
test "a planner can't give their hours in EST" {
  play(() => {
    (id, hours) = (add_jezero(), Hours { ..daily("09:00", "17:00"), zone: "EST" })
    expect save_entry(joined("ann"), id, hours) fails e and e.message == refusal
  })
}

fn is_accepted(save: fn() fails calls.CallError) -> Bool {
  save() catch e {
    expect e.message == refusal
    return false
  }

  true
}

test "every form takes just the time zones that the list offers" {
  set_time_limit(2m)
  play(() => {
    (id, lead) = (add_jezero(), signed_in("admin"))
    for name in tzdata.names() {
      is_on_list = lead.send(Server.zones.search(name)).has(name)
      var campaign = jezero()
      campaign.timing.zone = name
      answers = [
        is_accepted(() => save_entry(lead, id, Hours { ..daily("09:00", "17:00"), zone: name })),
        is_accepted(() => _ = lead.send(Server.setup.add(campaign))),
        is_accepted(() => change_campaign(id, saved => { saved.timing.zone = name })),
      ]

      expect (name, answers) == (name, [is_on_list; 3])
    }
  })
}

test "a form shows no figures, and no error, while its zone is half typed" with test_tabs {
  (screen, label, figure) = each(
    ("hours", "Your time zone", "You can work 3 of the 8 days to come"),
    ("settings", "Time zone", "The last shift is on"),
  )

  play(() => {
    tab = signed_in("admin").open_tab("/campaigns/{add_jezero()}/{screen}")
    expect tab.has_text(css("aside"), figure)
    tab.type(label, "Tok")
    expect not tab.has_text(css("aside"), figure) and not tab.has_text(css("body"), refusal)
  })
}
