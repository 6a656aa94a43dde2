// These need a real layout, so they run in Chromium.
import test_tabs { BrowserTab, css }
import server/scenarios { TestClient, anonymous, checkpoint }
import ./account { mailed_code, signed_in }
import ./den
import ./main { play }
import ./people
import ./reset

with scenarios, test_tabs

// A child whose name and dragon's name are as wide as they can be, and have nowhere to wrap.
fn child_with_longest_names() -> TestClient {
  since = checkpoint()
  signed_in("admin").send(Server.people.invite("W".repeat(100), "ann@example.com", :child))
  anonymous().send(Server.reset.set_password(mailed_code("ann", since), "a-password"))
  ann = signed_in("ann")
  ann.send(Server.den.hatch(:moss, "W".repeat(20)))
  ann
}

test "a long name doesn't push Sign out off the screen" {
  set_time_limit(120s)
  play(() => {
    tab = child_with_longest_names().open_tab("/account")
    tab.resize(1_280, 800)
    button = tab.bounding_box("Sign out")
    expect button.x + button.width <= 1_280.0
  })
}
