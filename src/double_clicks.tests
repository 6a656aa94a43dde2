// A button that removes or changes a row puts another button under the pointer.
import test_tabs { BrowserTab }
import server/scenarios { wait }
import ./main { play }
import ./people
import ./support/accounts { signed_in }
import ./support/class { set_homework }

with scenarios, test_tabs

// Gives the tutor a screen with several rows, and reads it back after a press.
fn screen_after(link: Str, press: fn(BrowserTab)) -> Text {
  var screen = ""
  play(() => {
    admin = signed_in("admin")
    for name in ["ann", "bo"] {
      admin.send(Server.people.invite(name, "{name}@example.com", :tutor))
      _ = set_homework("For {name}", [(9, 4), (52, 17), (80, 3)])
    }

    tab = admin.open_tab(if link == "People" { "/class" } else { "/homework" })
    tab.click(link)
    press(tab)
    wait(5s)
    screen = tab.screen().cut('\n').1 else ""
  })

  screen
}

test "a double click on a row's button does just what one click does" {
  set_time_limit(120s)
  (link, button) = each(
    ("Edit For ann", "Remove problem 1"),
    ("Edit For ann", "Remove problem 2"),
    ("Edit For ann", "Remove problem 3"),
    ("Homework", "Remove For bo"),
    ("People", "Delete ann@example.com"),
    ("People", "Disable ann@example.com"),
    ("People", "Make ann@example.com child"),
    ("People", "Make ann@example.com admin"),
  )

  expect screen_after(link, tab => tab.double_click(button))
    == screen_after(link, tab => tab.click(button))
}
