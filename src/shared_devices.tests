// A sign-in ends after two hours, and the next person at the device sees nothing of it.
import calls { Edit }
import test_tabs { BrowserTab, css, open_tab }
import server/scenarios { TestClient, becomes_true, consistently, kill, served_routes, start, wait }
import ../share/subtraction { solved }
import ./account
import ./den
import ./main { play }
import ./notes
import ./support/accounts { id_of, invited, sign_in_by_form, signed_in }
import ./support/class { dragon_of, with_dragon }
import ./support/forms { Form, entries, fill_in, is_stored }
import ./support/pages { fill_slate, says, shows_any, teach_pip }

with scenarios, test_tabs

pub fn wait_until(began: Moment, after: Duration) { wait(began + after - Clock.now()) }

pub fn expect_only_sign_in(tab: BrowserTab) {
  expect tab.title() == "Sign in again"
  expect tab.screen().lines()[1..] == [
    "(dialog: Sign in again)",
    "Welcome back",
    "Email <Email: \"\">",
    "Password <Password: \"\">",
    "[Sign in] [Forgot your password?]",
    "New here? A tutor has to invite you by email.",
    "Your session has ended.",
    "[Continue as a visitor]",
  ]
}

// Ann signs in at 9:00, teaches at 10:59 and writes on the slate. This returns at 11:01.
fn left_by_ann() -> (TestClient, BrowserTab) {
  (ann, began) = (with_dragon("ann", "Pip"), Clock.now())
  tab = ann.open_tab("/")
  wait_until(began, 119m)
  teach_pip(tab, 86, 32, "54")
  expect says(tab, "take away, not add")
  fill_slate(tab, 352, 117, "23'5")
  wait_until(began, 121m)
  expect_only_sign_in(tab)
  (ann, tab)
}

test "a sign-in that's in use ends after two hours, and the child signs in again to their slate" {
  set_time_limit(120s)
  play(() => {
    (old_sign_in, tab) = left_by_ann()
    expect old_sign_in.send(Server.den.teach(1, solved(52, 17))) fails e and e.kind is :signed_out
    pip = dragon_of(signed_in("ann"))
    expect pip.cured == [:adds] and pip.lesson_count == 1 and pip.slip_count == 0

    sign_in_by_form(tab, "ann", "a-password")
    expect tab.value("Top number") == "352" and tab.value("Bottom number") == "117"
    tab.click("Teach Pip")
    expect dragon_of(signed_in("ann")).cured == [:adds, :flips]
  })
}

test "the next child at the page gets their own dragon and an empty slate" {
  set_time_limit(120s)
  play(() => {
    _ = with_dragon("bo", "Zog")
    (_, tab) = left_by_ann()
    sign_in_by_form(tab, "bo", "a-password")
    expect tab.texts(css("h1")) == ["Zog"]
    expect tab.value("Top number") == "" and tab.value("Bottom number") == ""
    expect not shows_any(tab, ["ann", "Pip", "352", "117"])
    expect not is_stored(tab, "352")
  })
}

test "a restart gives a tutor no longer, and a child sees nothing of the notebook or the note" {
  set_time_limit(120s)
  play(() => {
    _ = (with_dragon("ann", "Pip"), with_dragon("bo", "Zog"))
    (bo_id, tab) = (id_of(signed_in("admin"), "bo"), open_tab("/"))
    sign_in_by_form(tab, "admin", "a-password")
    began = Clock.now()
    tab.click("bo and Zog")
    tab.type("A note for bo", "Look at the")
    wait_until(began, 1h)
    kill()
    start([])
    wait_until(began, 119m)
    expect tab.value("A note for bo") == "Look at the"
    wait_until(began, 121m)
    expect_only_sign_in(tab)

    sign_in_by_form(tab, "ann", "a-password")
    expect tab.address() == "/class/{bo_id}" and tab.is_visible("This page is only for tutors.")
    secrets: [Str] = ["Zog", "for bo", "Look at the"]
    expect not shows_any(tab, secrets)
    tab.back()
    expect not shows_any(tab, secrets)
    tab.visit("/")
    expect tab.texts(css("h1")) == ["Pip"] and not shows_any(tab, secrets)
  })
}

test "every form is as it was left when the same person signs in again" {
  set_time_limit(120s)
  form = each(Form.all)
  play(() => {
    tab = fill_in(form)
    made = entries(tab)
    wait(119m)  // The clock jumps in a long wait, so the sign-in ends in a short one.
    wait(2m)
    expect_only_sign_in(tab)
    sign_in_by_form(tab, if form is :egg | :slate { "ann" } else { "admin" }, "a-password")
    wait(2s)
    expect not made.is_empty() and entries(tab) == made
  })
}

fn change_password(tab: BrowserTab) {
  tab.type("Current password", "a-password")
  tab.type("New password", "another-password")
  tab.click("Change password")
  expect tab.is_visible("Your password has been changed.")
}

test "a change of password ends every earlier sign-in and copy, and begins a new two hours" {
  set_time_limit(120s)
  (name, link, work) = each(("ann", "Teach", "Teach Pip"), ("admin", "Class", "ann and Pip"))
  play(() => {
    _ = with_dragon("ann", "Pip")
    (elsewhere, copied, began) = (signed_in(name), signed_in(name), Clock.now())
    tab = copied.open_tab("/account")  // Its browser starts with the same cookie.
    wait_until(began, 1h)
    thief = copied.open_tab("/", browser: "thief")
    expect thief.is_visible(work)
    change_password(tab)
    for earlier in [elsewhere, copied] {
      expect earlier.send(Server.account.my_name()) fails e and e.kind is :signed_out
    }

    expect becomes_true(1m, () => not thief.is_visible(work))
    thief.close()
    wait_until(began, 179m)
    tab.click(link)
    expect tab.is_visible(work)
    wait_until(began, 181m)
    expect_only_sign_in(tab)
  })
}

test "after a change of password, no tab in that browser is interrupted when the old two hours end" {
  set_time_limit(120s)
  play(() => {
    (ann, began) = (with_dragon("ann", "Pip"), Clock.now())
    (tab, beside) = (ann.open_tab("/account"), ann.open_tab("/"))
    wait_until(began, 1h)
    change_password(tab)
    wait_until(began, 118m)
    beside.type("Top number", "352")
    wait_until(began, 2h - 5s)
    tab.set_network(:offline)
    expect consistently(
      1m,
      () => not tab.is_visible("Sign in") and not beside.is_visible("Sign in"),
    )
    wait_until(began, 179m)
    expect beside.value("Top number") == "352"
    wait_until(began, 181m)
    expect tab.is_visible("Sign in") and beside.is_visible("Sign in")
  })
}

test "a page that goes offline after a change of password keeps the new time" {
  set_time_limit(120s)
  play(() => {
    (ann, began) = (with_dragon("ann", "Pip"), Clock.now())
    tab = ann.open_tab("/account")
    wait_until(began, 1h)
    change_password(tab)
    tab.click("Teach")
    tab.set_network(:offline)
    wait_until(began, 179m)
    expect tab.is_visible("Teach Pip")
    wait_until(began, 181m)
    expect tab.is_visible("Sign in") and not tab.is_visible("Teach Pip")
  })
}

test "no route answers a sign-in that's over two hours old, or saves anything for it" {
  name = each("ann", "admin")
  play(() => {
    _ = with_dragon("ann", "Pip")
    began = Clock.now()
    client = signed_in(name)
    wait_until(began, 2h - 2s)
    expect client.post_call(Server.account.my_name()).status() == 200
    wait_until(began, 2h + 2s)
    for_visitors = [
      "/_calls/live",  // This follows a page's queries, and the next test tries it.
      "/_calls/account/join", "/_calls/account/sign_in", "/_calls/reset/send_link",
      "/_calls/reset/set_password",
    ]
    paths = served_routes()
      .map(route => route.1)
      .filter(path => path.starts_with("/_calls/") and not for_visitors.has(path))
    expect paths.has("/_calls/den/teach")
    expect paths.filter(path => client.post(path, "\{}").status() != 401) == []
  })
}

test "a page that's following changes is sent none once its sign-in is two hours old" {
  play(() => {
    (tab, began) = (with_dragon("ann", "Pip").open_tab("/"), Clock.now())
    wait_until(began, 2h - 10s)
    tutor = signed_in("admin")
    ann_id = id_of(tutor, "ann")
    _ = tutor.send(Server.notes.write(ann_id, Edit.of("", "In time")))
    wait_until(began, 2h + 100ms)
    _ = tutor.send(Server.notes.write(ann_id, Edit.of("In time", "Too late")))
    wait(1m)
    expect tab.received_text().contains("In time") and not tab.received_text().contains("Too late")
  })
}

test "another tab that was left open shows the next child nothing, and nor does Back" {
  set_time_limit(120s)
  play(() => {
    _ = with_dragon("bo", "Zog")
    ann = with_dragon("ann", "Pip")
    wait(119m)
    (tab, behind) = (ann.open_tab("/"), ann.open_tab("/notebook"))
    behind.hide()
    fill_slate(tab, 352, 117, "23'5")
    tab.click("Notebook")
    wait(2m)
    tab.back()
    expect not shows_any(tab, ["Pip", "352"])
    sign_in_by_form(tab, "bo", "a-password")
    expect tab.texts(css("h1")) == ["Zog"] and tab.value("Top number") == ""
    tab.forward()
    behind.show()
    expect consistently(10s, () => not shows_any(tab, ["Pip"]) and not shows_any(behind, ["Pip"]))
  })
}

type Trouble = hidden_tab | no_network | no_server

test "a page hides the work on time even if it can't hear from the server" {
  set_time_limit(120s)
  (trouble, name) = (each(Trouble.all), each("ann", "bo"))
  play(() => {
    _ = (with_dragon("ann", "Pip"), with_dragon("bo", "Zog"))
    (ann, began) = (signed_in("ann"), Clock.now())

    // The two hours count from the sign-in, and not from when the page was opened.
    wait_until(began, 118m)
    tab = ann.open_tab("/")
    fill_slate(tab, 352, 117, "23'5")
    match trouble {
      :hidden_tab => tab.hide()
      :no_network => tab.set_network(:offline)
      :no_server => kill()
    }

    wait_until(began, 2h - 5s)
    expect tab.is_visible("Teach Pip")
    wait_until(began, 121m)
    expect tab.is_visible("Sign in") and not shows_any(tab, ["ann", "Pip", "352"])

    match trouble {
      :hidden_tab => tab.show()
      :no_network => tab.set_network(:ok)
      :no_server => start([])
    }

    sign_in_by_form(tab, name, "a-password")
    expect becomes_true(10s, () => not tab.is_visible("Sign in"))
    expect tab.value("Top number") == if name == "ann" { "352" } else { "" }
    expect becomes_true(30s, () => not tab.is_visible("Dismiss"))
  })
}

test "a second sign-in at the same page is timed too" {
  set_time_limit(120s)
  play(() => {
    tab = with_dragon("ann", "Pip").open_tab("/")
    for _ in 0..2 {
      tab.hide()
      wait(119m)
      expect tab.is_visible("Teach Pip")
      wait(2m)
      expect not tab.is_visible("Teach Pip")
      tab.show()
      sign_in_by_form(tab, "ann", "a-password")
      expect tab.is_visible("Teach Pip")
    }
  })
}

test "each of an account's sign-ins has its own time left" {
  play(() => {
    first = with_dragon("ann", "Pip")
    wait(30m)
    second = signed_in("ann")
    wait(10m)
    expect 79m < first.send(Server.account.time_left()) <= 80m
    expect 109m < second.send(Server.account.time_left()) <= 110m
  })
}

test "the screens for hatching and teaching name the child, and offer to sign them out" {
  (has_dragon, path) = each((false, "/"), (true, "/"), (true, "/egg"))
  play(() => {
    ann = invited("ann", called: "Ann")
    if has_dragon { ann.send(Server.den.hatch(:moss, "Pip")) }
    tab = ann.open_tab(path)
    tab.click("Not Ann? Sign out")
    expect tab.texts(css("h1")) == ["Teach the Little Dragon"] and tab.is_visible("Sign in")
    expect ann.send(Server.account.my_name()) fails e and e.kind is :signed_out
  })
}
