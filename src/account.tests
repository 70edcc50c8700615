// Scenes get their users from `joined` and `signed_in`, and from people.tests.
import test_tabs { BrowserTab, open_tab }
import server/scenarios {
  Checkpoint, Reply, TestClient, anonymous, as_user, becomes_true, checkpoint, last_as_reply, wait,
}
import ./campaigns { add_jezero }
import ./coverage
import ./main { play }
import ./people { invited }

// `Server.FILE.NAME(…)` makes the call that the page would. A client's `send` sends it and returns
// the result, or fails as it would on the page. `post_call` returns the whole reply.
pub fn joined(name: Str) -> TestClient { invited(name).0 }

fn post_join(name: Str, code: Text?) -> Reply {
  anonymous().post_call(Server.account.join(name, "{name}@example.com", "a-password", code))
}

// Returns the code in the newest mail to them, which starts with a link that ends in it.
pub fn mailed_code(name: Str, since: Checkpoint) -> Text {
  to_them: Text = "MAIL {name.lower_ascii()}@example.com"
  expect becomes_true(20s, () => not since.outgoing_calls(to_them).is_empty())
  line = copy last_as_reply(since.outgoing_calls(to_them)).body.lines()[0]
  Text(line.cut('#').1 else panic("the mail has no link"))
}

// The settings in `play` add an admin, who is `signed_in("admin")`.
pub fn signed_in(name: Str) -> TestClient {
  signing_in = Server.account.sign_in("{name}@example.com", "a-password")
  as_user(name).with_login(anonymous().post_call(signing_in))
}

pub fn sign_in_by_form(tab: BrowserTab, name: Str, password: Str) {
  tab.type("Email", "{name}@example.com")
  tab.type("Password", password)
  tab.click("Sign in")
}

test "signing in takes the right password, which its owner can change" with scenarios, test_tabs {
  play(() => {
    (_, tab) = (joined("ann"), open_tab("/"))
    sign_in_by_form(tab, "ann", "a-wrong-one")
    expect tab.is_visible("Those details don't match an account.")
    sign_in_by_form(tab, "ann", "a-password")
    tab.visit("/account")
    tab.type("Current password", "a-password")
    tab.type("New password", "another-password")
    tab.click("Change password")
    expect tab.is_visible("Your password has been changed.")
  })
}

test "nobody joins by themselves, even with a code that was mailed to their address"
    with scenarios {
  play(() => {
    since = checkpoint()
    signed_in("admin").send(Server.people.invite("ann", "ann@example.com", :planner))
    code = mailed_code("ann", since)
    for name in ["ann", "bo"] {
      expect post_join(name, code).contains("You need an invitation")
      expect anonymous().send(Server.account.sign_in("{name}@example.com", "a-password")) fails _
    }
  })
}

test "a stranger can't make an account in a colleague's name" with scenarios, test_tabs {
  play(() => {
    since = checkpoint()
    expect post_join("Bo", none).status() == 403
    wait(10m)
    expect since.outgoing_calls("MAIL").is_empty()

    tab = open_tab("/")
    expect not tab.is_visible("Create an account")
    expect tab.is_visible("Need an account? Ask your team lead to invite you.")
  })
}

test "someone whom a lead invites sets a password, signs in and joins a campaign"
    with scenarios, test_tabs {
  play(() => {
    (id, (lead, _)) = (add_jezero(), invited("lead", :lead))
    since = checkpoint()
    lead.send(Server.people.invite("Di", "di@example.com", :planner))
    tab = open_tab("/reset#{mailed_code("di", since)}")
    tab.type("Password", "a-password")
    tab.click("Set password")
    tab.click("Sign in with it")
    sign_in_by_form(tab, "di", "a-password")
    tab.click("Give your hours")
    tab.type("Specialty", "Mobility")
    tab.click("Join campaign")
    listed = lead.send(Server.coverage.by_specialty(id))[0].unpaired
    expect listed.map(it => it.planner.name) == ["Di"]
  })
}

test "the first admin can give their real name" with scenarios, test_tabs {
  play(() => {
    admin = signed_in("admin")
    tab = admin.open_tab("/account")
    tab.type("The name that other planners see", "Ada")
    tab.click("Save name")
    expect admin.send(Server.account.my_name()) == "Ada"
  })
}
