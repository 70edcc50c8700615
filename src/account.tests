import test_tabs { open_tab }
import server/scenarios { Reply, anonymous, checkpoint, wait }
import ./coverage
import ./helpers/accounts { mailed_code, sign_in_by_form, signed_in }
import ./helpers/lead { add_jezero }
import ./helpers/member { invited }
import ./main { play }
import ./people

fn post_join(name: Str, code: Text?) -> Reply {
  anonymous().post_call(Server.account.join(name, "{name}@example.com", "a-password", code))
}

test "signing in takes the right password, which its owner can change" with scenarios, test_tabs {
  play(() => {
    (_, tab) = (invited("ann"), open_tab("/"))
    sign_in_by_form(tab, "ann", "a-wrong-one")
    expect tab.is_visible("Those details don't match an account.")
    sign_in_by_form(tab, "ann", "a-password")
    tab.visit("/account")
    tab.type("Current password", "a-password")
    tab.type("New password", "another-password")
    tab.click("Change password")
    expect tab.is_visible("Your password has been changed.")
  })
}

test "nobody joins by themselves, even with a code that was mailed to their address"
    with scenarios {
  play(() => {
    since = checkpoint()
    signed_in("admin").send(Server.people.invite("ann", "ann@example.com", :planner))
    code = mailed_code("ann", since)
    for name in ["ann", "bo"] {
      expect post_join(name, code).contains("You need an invitation")
      expect anonymous().send(Server.account.sign_in("{name}@example.com", "a-password")) fails _
    }
  })
}

test "a stranger can't make an account in a colleague's name" with scenarios, test_tabs {
  play(() => {
    since = checkpoint()
    expect post_join("Bo", none).status() == 403
    wait(10m)
    expect since.outgoing_calls("MAIL").is_empty()

    tab = open_tab("/")
    expect not tab.is_visible("Create an account")
    expect tab.is_visible("Need an account? Ask your team lead to invite you.")
  })
}

test "someone whom a lead invites sets a password, signs in and joins a campaign"
    with scenarios, test_tabs {
  play(() => {
    (id, lead) = (add_jezero(), invited("lead", :lead))
    since = checkpoint()
    lead.send(Server.people.invite("Di", "di@example.com", :planner))
    tab = open_tab("/reset#{mailed_code("di", since)}")
    tab.type("Password", "a-password")
    tab.click("Set password")
    tab.click("Sign in with it")
    sign_in_by_form(tab, "di", "a-password")
    tab.click("Give your hours")
    tab.type("Specialty", "Mobility")
    tab.click("Join campaign")
    listed = lead.send(Server.coverage.by_specialty(id))[0].unpaired
    expect listed.map(it => it.planner.name) == ["Di"]
  })
}

test "the first admin can give their real name" with scenarios, test_tabs {
  play(() => {
    admin = signed_in("admin")
    tab = admin.open_tab("/account")
    tab.type("The name that other planners see", "Ada")
    tab.click("Save name")
    expect admin.send(Server.account.my_name()) == "Ada"
  })
}
