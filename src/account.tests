// Scenes get their users from `joined` and `signed_in`, and from people.tests.
import test_tabs { BrowserTab, css, open_tab }
import server/scenarios {
  Checkpoint, TestClient, anonymous, as_user, becomes_true, checkpoint, consistently, last_as_reply,
}
import ./main { play }
import ./people { invited }

// `Server.FILE.NAME(…)` makes the call that the page would. A client's `send` sends it and returns
// the result, or fails as it would on the page. `post_call` returns the whole reply.
pub fn joined(name: Str) -> TestClient { invited(name).0 }

// Returns the code in the newest mail to them, whose first line is a link that ends in it.
pub fn mailed_code(name: Str, since: Checkpoint) -> Text {
  to_them: Text = "MAIL {name.lower_ascii()}@example.com"
  expect becomes_true(20s, () => not since.outgoing_calls(to_them).is_empty())
  line = copy last_as_reply(since.outgoing_calls(to_them)).body.lines()[0]
  Text(line.cut('#').1 else panic("the mail has no link"))
}

// The settings in `play` add an admin, who is `signed_in("admin")`.
pub fn signed_in(name: Str) -> TestClient {
  signing_in = Server.account.sign_in("{name}@example.com", "a-password")
  as_user(name).with_login(anonymous().post_call(signing_in))
}

pub fn sign_in_by_form(tab: BrowserTab, name: Str, password: Str) {
  tab.type("Email", "{name}@example.com")
  tab.type("Password", password)
  tab.click("Sign in")
}

test "signing in takes the right password, which its owner can change" with scenarios, test_tabs {
  play(() => {
    (_, tab) = (joined("ann"), open_tab("/"))
    sign_in_by_form(tab, "ann", "a-wrong-one")
    expect tab.is_visible("Those details don't match an account.")
    sign_in_by_form(tab, "ann", "a-password")
    tab.visit("/account")
    tab.type("Current password", "a-password")
    tab.type("New password", "another-password")
    tab.click("Change password")
    expect tab.is_visible("Your password has been changed.")
  })
}

test "a visitor finds no way to create an account, and is told why" with scenarios, test_tabs {
  play(() => {
    tab = open_tab("/")
    expect tab.texts(css("button, a")) == ["Sign in", "Forgot your password?"]
    expect tab.is_visible("New here? A tutor has to invite you by email.")
  })
}

test "a call to join is refused, mails nothing and adds nobody" with scenarios {
  play(() => {
    (admin, _, earlier) = (signed_in("admin"), joined("ann"), checkpoint())
    admin.send(Server.people.invite("Bo", "bo@example.com", :child))
    codes = [none, some("123456"), some(mailed_code("bo", earlier))]
    (everyone, since) = (admin.send(Server.people.list()), checkpoint())

    // A stranger, a member and an invitee get the same answer, so it doesn't tell who is here.
    for name in ["cy", "ann", "bo"] {
      for code in codes {
        joining = Server.account.join(name, "{name}@example.com", "their-password", code)
        expect anonymous().send(joining) fails e and e.message == "You need an invitation to join."
      }

      signing_in = Server.account.sign_in("{name}@example.com", "their-password")
      expect anonymous().send(signing_in) fails _
    }

    expect consistently(20s, () => since.outgoing_calls("MAIL").is_empty())
    expect admin.send(Server.people.list()) == everyone
  })
}
