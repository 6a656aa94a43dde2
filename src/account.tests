import test_tabs { css, open_tab }
import server/scenarios { anonymous, checkpoint, consistently }
import ./den
import ./main { play }
import ./people
import ./support/accounts { invited, mailed_code, sign_in_by_form, signed_in }

test "signing in takes the right password, which its owner can change" with scenarios, test_tabs {
  play(() => {
    (_, tab) = (invited("ann"), open_tab("/"))
    sign_in_by_form(tab, "ann", "a-wrong-one")
    expect tab.is_visible("Those details don't match an account.")
    sign_in_by_form(tab, "ann", "a-password")
    tab.visit("/account")
    tab.type("Current password", "a-password")
    tab.type("New password", "another-password")
    tab.click("Change password")
    expect tab.is_visible("Your password has been changed.")
  })
}

test "a visitor finds no way to create an account, and is told why" with scenarios, test_tabs {
  play(() => {
    tab = open_tab("/")
    expect tab.texts(css("button, a")) == ["Sign in", "Forgot your password?"]
    expect tab.is_visible("New here? A tutor has to invite you by email.")
  })
}

test "a call to join is refused, mails nothing and adds nobody" with scenarios {
  play(() => {
    (admin, _, earlier) = (signed_in("admin"), invited("ann"), checkpoint())
    admin.send(Server.people.invite("Bo", "bo@example.com", :child))
    codes = [none, some("123456"), some(mailed_code("bo", earlier))]
    (everyone, since) = (admin.send(Server.people.list()), checkpoint())

    // A stranger, a member and an invitee get the same answer, so it doesn't tell who is here.
    for name in ["cy", "ann", "bo"] {
      for code in codes {
        joining = Server.account.join(name, "{name}@example.com", "their-password", code)
        expect anonymous().send(joining) fails e and e.message == "You need an invitation to join."
      }

      signing_in = Server.account.sign_in("{name}@example.com", "their-password")
      expect anonymous().send(signing_in) fails _
    }

    expect consistently(20s, () => since.outgoing_calls("MAIL").is_empty())
    expect admin.send(Server.people.list()) == everyone
  })
}

test "the screens for hatching and teaching name the child, and offer to sign them out"
    with scenarios, test_tabs {
  (has_dragon, path) = each((false, "/"), (true, "/"), (true, "/egg"))
  play(() => {
    ann = invited("ann", called: "Ann")
    if has_dragon { ann.send(Server.den.hatch(:moss, "Pip")) }
    tab = ann.open_tab(path)
    tab.click("Not Ann? Sign out")
    expect tab.texts(css("h1")) == ["Teach the Little Dragon"] and tab.is_visible("Sign in")
    expect ann.send(Server.account.my_name()) fails e and e.kind is :signed_out
  })
}
