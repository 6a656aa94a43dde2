// A sign-in ends after two hours, or at a change of password.
import calls { Edit }
import test_tabs { BrowserTab }
import server/scenarios { becomes_true, consistently, served_routes, wait }
import ../account
import ../main { play }
import ../notes
import ../support/accounts { id_of, signed_in }
import ../support/class { with_dragon }
import ../support/way_in { expect_only_sign_in, wait_until }

with scenarios, test_tabs

fn change_password(tab: BrowserTab) {
  tab.type("Current password", "a-password")
  tab.type("New password", "another-password")
  tab.click("Change password")
  expect tab.is_visible("Your password has been changed.")
}

test "a change of password ends every earlier sign-in and copy, and begins a new two hours" {
  set_time_limit(120s)
  (name, link, work) = each(("ann", "Teach", "Teach Pip"), ("admin", "Class", "ann and Pip"))
  play(() => {
    _ = with_dragon("ann", "Pip")
    (elsewhere, copied, began) = (signed_in(name), signed_in(name), Clock.now())
    tab = copied.open_tab("/account")  // Its browser starts with the same cookie.
    wait_until(began, 1h)
    thief = copied.open_tab("/", browser: "thief")
    expect thief.is_visible(work)
    change_password(tab)
    for earlier in [elsewhere, copied] {
      expect earlier.send(Server.account.my_name()) fails e and e.kind is :signed_out
    }

    expect becomes_true(1m, () => not thief.is_visible(work))
    thief.close()
    wait_until(began, 179m)
    tab.click(link)
    expect tab.is_visible(work)
    wait_until(began, 181m)
    expect_only_sign_in(tab)
  })
}

test "after a change of password, no tab in that browser is interrupted when the old two hours end" {
  set_time_limit(120s)
  play(() => {
    (ann, began) = (with_dragon("ann", "Pip"), Clock.now())
    (tab, beside) = (ann.open_tab("/account"), ann.open_tab("/"))
    wait_until(began, 1h)
    change_password(tab)
    wait_until(began, 118m)
    beside.type("Top number", "352")
    wait_until(began, 2h - 5s)
    tab.set_network(:offline)
    expect consistently(
      1m,
      () => not tab.is_visible("Sign in") and not beside.is_visible("Sign in"),
    )
    wait_until(began, 179m)
    expect beside.value("Top number") == "352"
    wait_until(began, 181m)
    expect tab.is_visible("Sign in") and beside.is_visible("Sign in")
  })
}

test "a page that goes offline after a change of password keeps the new time" {
  set_time_limit(120s)
  play(() => {
    (ann, began) = (with_dragon("ann", "Pip"), Clock.now())
    tab = ann.open_tab("/account")
    wait_until(began, 1h)
    change_password(tab)
    tab.click("Teach")
    tab.set_network(:offline)
    wait_until(began, 179m)
    expect tab.is_visible("Teach Pip")
    wait_until(began, 181m)
    expect tab.is_visible("Sign in") and not tab.is_visible("Teach Pip")
  })
}

test "no route answers a sign-in that's over two hours old, or saves anything for it" {
  name = each("ann", "admin")
  play(() => {
    _ = with_dragon("ann", "Pip")
    began = Clock.now()
    client = signed_in(name)
    wait_until(began, 2h - 2s)
    expect client.post_call(Server.account.my_name()).status() == 200
    wait_until(began, 2h + 2s)
    for_visitors = [
      "/_calls/live",  // This follows a page's queries, and the next test tries it.
      "/_calls/account/join", "/_calls/account/sign_in", "/_calls/reset/send_link",
      "/_calls/reset/set_password",
    ]
    paths = served_routes()
      .map(route => route.1)
      .filter(path => path.starts_with("/_calls/") and not for_visitors.has(path))
    expect paths.has("/_calls/den/teach")
    expect paths.filter(path => client.post(path, "\{}").status() != 401) == []
  })
}

test "a page that's following changes is sent none once its sign-in is two hours old" {
  play(() => {
    (tab, began) = (with_dragon("ann", "Pip").open_tab("/"), Clock.now())
    wait_until(began, 2h - 10s)
    tutor = signed_in("admin")
    ann_id = id_of(tutor, "ann")
    _ = tutor.send(Server.notes.write(ann_id, Edit.of("", "In time")))
    wait_until(began, 2h + 100ms)
    _ = tutor.send(Server.notes.write(ann_id, Edit.of("In time", "Too late")))
    wait(1m)
    expect tab.received_text().contains("In time") and not tab.received_text().contains("Too late")
  })
}

test "each of an account's sign-ins has its own time left" {
  play(() => {
    first = with_dragon("ann", "Pip")
    wait(30m)
    second = signed_in("ann")
    wait(10m)
    expect 79m < first.send(Server.account.time_left()) <= 80m
    expect 109m < second.send(Server.account.time_left()) <= 110m
  })
}
