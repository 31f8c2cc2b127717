// Scenes get their users from `joined` and `signed_in`, and from people.tests.
import test_tabs { BrowserTab, open_tab }
import server/scenarios {
  Checkpoint, TestClient, anonymous, as_user, becomes_true, checkpoint, last_as_reply,
}
import ./main { play }
import ./people { invited }

// Returns an agent who has accepted the lead's invitation.
pub fn joined(name: Str) -> TestClient { invited(name).0 }

// Returns the code in the newest mail to them, which starts with that or with a link that ends in
// it.
pub fn mailed_code(name: Str, since: Checkpoint) -> Text {
  to_them: Text = "MAIL {name.lower_ascii()}@example.com"
  expect becomes_true(20s, () => not since.outgoing_calls(to_them).is_empty())
  line = copy last_as_reply(since.outgoing_calls(to_them)).body.lines()[0]
  Text(line.cut('#').1 else line)
}

// The settings in `play` add a lead, who is `signed_in("lead")`.
pub fn signed_in(name: Str) -> TestClient {
  signing_in = Server.account.sign_in("{name}@example.com", "a-password")
  as_user(name).with_login(anonymous().post_call(signing_in))
}

pub fn sign_in_by_form(tab: BrowserTab, name: Str, password: Str) {
  tab.type("Email", "{name}@example.com")
  tab.type("Password", password)
  tab.click("Sign in")
}

test "signing in takes the right password, which its owner can change" with scenarios, test_tabs {
  play(() => {
    (_, tab) = (joined("ann"), open_tab("/"))
    expect not tab.screen().contains("ADMIN_EMAIL")
    sign_in_by_form(tab, "ann", "a-wrong-one")
    expect tab.is_visible("Those details don't match an account.")
    sign_in_by_form(tab, "ann", "a-password")
    tab.visit("/account")
    tab.type("Current password", "a-password")
    tab.type("New password", "another-password")
    tab.click("Change password")
    expect tab.is_visible("Your password has been changed.")
  })
}

test "nobody joins without an invitation" with scenarios {
  play(() => {
    // The server takes a call to an export that it lacks for one from an old page.
    joining = `{"name":"bo","email":"bo@example.com","password":"a-password"}`
    expect anonymous().post("/_calls/account/join", joining).text_at("kind") == "out_of_date"
    expect anonymous().send(Server.account.sign_in("bo@example.com", "a-password")) fails _
  })
}

test "people choose the name that the team sees" with scenarios, test_tabs {
  play(() => {
    lead = signed_in("lead")
    tab = lead.open_tab("/account")
    tab.type("Your name", "Lee Park")
    tab.click("Change name")
    expect lead.send(Server.account.me()) == Me { name: "Lee Park", is_lead: true }
  })
}

test "an agent can't pass their calls off as another's, or as samples, by changing their name"
    with scenarios {
  play(() => {
    (_, bo) = (joined("ann"), joined("bo"))
    names: List<UserName> = ["ann", "Support lead", "Sample"]
    for name in names {
      expect bo.send(Server.account.rename(Edit.of("bo", name))) fails e and e.kind is :invalid
    }

    expect bo.send(Server.account.me()).name == "bo"
  })
}
