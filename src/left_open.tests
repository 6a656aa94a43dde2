// A page that's left open shows only the way in once its sign-in ends, whatever the network does.
import test_tabs { BrowserTab }
import server/scenarios { becomes_true, wait }
import ./account { sign_in_by_form, signed_in }
import ./den { dragon_of, with_dragon }
import ./main { play }
import ./shared_devices { expect_only_sign_in, shows_any, wait_until }
import ./teaching { fill_slate, teach_pip }
import ./unsaved { entries }

with scenarios, test_tabs

const time_left = "/_calls/account/time_left"

test "a page that loses a request and then the network hides the work by the end of its sign-in" {
  set_time_limit(120s)
  (name, path, opened_after) =
    each(("admin", "/class", 0m), ("ann", "/", 0m), ("admin", "/class", 110m))
  play(() => {
    _ = with_dragon("ann", "Pip")
    (client, began) = (signed_in(name), Clock.now())
    wait(opened_after)
    tab = client.open_tab(path)
    expect shows_any(tab, ["ann"]) and shows_any(tab, ["Pip"])
    tab.set_network(:lost_request(1), only: time_left)
    tab.visit(path)
    tab.set_network(:offline)
    wait_until(began, 121m)
    expect not shows_any(tab, ["ann", "Pip"]) and tab.is_visible("Sign in")
  })
}

test "a child whose page only loses a request can teach as usual, and signs in again to their slate" {
  set_time_limit(120s)
  play(() => {
    (ann, began) = (with_dragon("ann", "Pip"), Clock.now())
    tab = ann.open_tab("/")
    tab.set_network(:lost_request(1), only: time_left)
    tab.visit("/")
    expect becomes_true(3s, () => tab.is_visible("Teach Pip"))
    teach_pip(tab, 86, 32, "54")
    expect dragon_of(ann).cured == [:adds]
    wait_until(began, 119m)
    fill_slate(tab, 352, 117, "23'5")
    slate = entries(tab)
    wait_until(began, 121m)
    expect_only_sign_in(tab)
    sign_in_by_form(tab, "ann", "a-password")
    expect tab.value("Top number") == "352" and entries(tab) == slate
  })
}
