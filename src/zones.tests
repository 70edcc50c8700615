import test_server
import test_tabs { BrowserTab, css, role }
import server/scenarios { stored_rows, wait }
import ../share/hours { Hours }
import ./entries
import ./helpers/accounts { signed_in }
import ./helpers/lead { add_jezero, change_campaign }
import ./helpers/member { invited }
import ./helpers/samples { daily, jezero }
import ./helpers/scenes { Refusal, succeeds }
import ./helpers/teams { Team, elysium_team }
import ./main { play }
import ./setup

with scenarios

const refusal = "Choose a time zone from the list."

// In summer, EST is an hour behind New York's clocks.
test "a planner can't give their hours in EST" {
  play(() => {
    (id, hours) = (add_jezero(), Hours { ..daily("09:00", "17:00"), zone: "EST" })
    expect invited("ann").saves_hours(id, hours) fails e and e.message == refusal
  })
}

test "every form takes just the time zones that the list offers" {
  set_time_limit(2m)
  play(() => {
    (id, lead) = (add_jezero(), invited("lead", :lead))
    for name in tzdata.names() {
      is_on_list = lead.send(Server.zones.search(name)).has(name)
      var campaign = jezero()
      campaign.timing.zone = name
      (hours, no) = (Hours { ..daily("09:00", "17:00"), zone: name }, Refusal.saying(refusal))
      answers = [
        succeeds(() => lead.saves_hours(id, hours), allowed: no),
        succeeds(() => _ = lead.send(Server.setup.add(campaign)), allowed: no),
        succeeds(() => change_campaign(id, saved => { saved.timing.zone = name }), allowed: no),
      ]

      expect (name, answers) == (name, [is_on_list; 3])
    }
  })
}

test "a form shows no figures, and no error, while its zone is half typed" with test_tabs {
  (screen, label, figure) = each(
    ("hours", "Your time zone", "You can work 3 of the 8 days to come"),
    ("settings", "Time zone", "The last shift is on"),
  )

  play(() => {
    tab = signed_in("admin").open_tab("/campaigns/{add_jezero()}/{screen}")
    expect tab.has_text(css("aside"), figure)
    tab.type(label, "Tok")
    expect not tab.has_text(css("aside"), figure) and not tab.has_text(css("body"), refusal)
  })
}

// ## On a slow network

type Form = hours | settings | new_campaign

// Opens a form whose zone is UTC. Returns its tab, and the label of that field.
fn open_form(team: Team, form: Form) -> (BrowserTab, Text) {
  match form {
    :hours => (team.ann.open_tab("/campaigns/{team.id}/hours"), "Your time zone")
    :settings => (signed_in("admin").open_tab("/campaigns/{team.id}/settings"), "Time zone")
    :new_campaign => (signed_in("admin").open_tab("/new-campaign"), "Time zone")
  }
}

// No search is answered until the network is :ok again, when the page repeats the last one.
fn hold_searches(tab: BrowserTab) {
  tab.set_network(:lost_reply(test_server.every_time), only: "zones/search", optional: true)
}

test "Enter keeps what was typed, and saves nothing, until a zone is offered" with test_tabs {
  form = each(Form.all)
  (typed, is_emptied) = each(("paris", false), ("paris", true), ("Europe/Paris", false))
  play(() => {
    team = elysium_team()
    (tab, label) = open_form(team, form)
    saved = (stored_rows("hours"), stored_rows("campaigns"))
    if is_emptied { tab.type(label, "") }
    hold_searches(tab)
    tab.type(label, typed)
    tab.press("enter")
    expect tab.value(label) == typed

    tab.set_network(:ok)
    wait(10s)
    expect tab.value(label) == typed
    tab.press("enter")
    expect tab.value(label) == "Europe/Paris"
    expect (stored_rows("hours"), stored_rows("campaigns")) == saved
  })
}

test "the same hours in a zone that's picked from the list keep the same days" with test_tabs {
  play(() => {
    team = elysium_team()
    (tab, label) = open_form(team, :hours)
    tab.type(label, "paris")
    tab.press("enter")
    tab.type("From", "21:00")
    tab.type("Until", "07:00")
    tab.click("Save hours")
    expect team.ann.send(Server.entries.mine(team.id))?.hours.zone == "Europe/Paris"
    expect team.ann.roster(team.id) == "ann ann ann ann bo bo"
  })
}

table Typing | text: Str {
  nothing    | ""
  letter     | "p"
  city       | "paris"
  two_word   | "Los Ang"
  whole      | "Europe/Paris"
  utc        | "UTC"
  nowhere    | "Jezero"
}

// Each round is some typing, whose searches may be held up, and then a way to pick a zone.
type Pick = enter | down_and_enter | click
data Round { typing: Typing, is_held: Bool, pick: Pick }
type Rounds = List<Round> where it.size <= 6

fn is_match(zone: Str, typed: Str) -> Bool {
  zone.lower_ascii().contains(typed.lower_ascii().replace(" ", "_"))
}

test "a zone field offers and takes only zones that match its text" (rounds: Rounds)
    with test_tabs {
  set_time_limit(5m)
  play(() => {
    tab = signed_in("admin").open_tab("/new-campaign")
    for Round { typing, is_held, pick } in rounds {
      if is_held { hold_searches(tab) } else { tab.set_network(:ok) }
      tab.type("Time zone", typing.text)
      if pick is :down_and_enter { tab.press("down") }
      offered = tab.texts(role(:option))
      expect offered.all(zone => is_match(zone, typing.text))
      if pick is not :click {
        tab.press("enter")
      } else if offered.last() is some(zone) {
        tab.click(role(:option, zone))
      }

      taken = tab.value("Time zone")
      expect taken == typing.text or offered.has(taken)

      // With nothing typed, a zone has to be chosen by hand.
      if typing is :nothing and pick is :enter { expect taken == "" }
    }
  })
}
