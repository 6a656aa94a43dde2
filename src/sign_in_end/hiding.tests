// A page that's left open shows only the way in once its sign-in ends, whatever the network does.
import test_server { NetworkMode, every_time }
import test_tabs { css, open_tab }
import server/scenarios { becomes_true, kill, start, wait }
import ../account
import ../main { play }
import ../support/accounts { invited, sign_in_by_form, signed_in }
import ../support/class { dragon_of, set_up_class, with_dragon }
import ../support/forms { Form, entries, fill_in }
import ../support/pages { fill_slate, shows_any, teach_pip }
import ../support/way_in { expect_only_sign_in, left_showing, wait_until }

with scenarios, test_tabs

const time_left = "/_calls/account/time_left"

type Trouble = hidden_tab | no_network | no_server

test "a page hides the work on time even if it can't hear from the server" {
  set_time_limit(120s)
  (trouble, name) = (each(Trouble.all), each("ann", "bo"))
  play(() => {
    _ = (with_dragon("ann", "Pip"), with_dragon("bo", "Zog"))
    (ann, began) = (signed_in("ann"), Clock.now())

    // The two hours count from the sign-in, and not from when the page was opened.
    wait_until(began, 118m)
    tab = ann.open_tab("/")
    fill_slate(tab, 352, 117, "23'5")
    match trouble {
      :hidden_tab => tab.hide()
      :no_network => tab.set_network(:offline)
      :no_server => kill()
    }

    wait_until(began, 2h - 5s)
    expect tab.is_visible("Teach Pip")
    wait_until(began, 121m)
    expect tab.is_visible("Sign in") and not shows_any(tab, ["ann", "Pip", "352"])

    match trouble {
      :hidden_tab => tab.show()
      :no_network => tab.set_network(:ok)
      :no_server => start([])
    }

    sign_in_by_form(tab, name, "a-password")
    expect becomes_true(10s, () => not tab.is_visible("Sign in"))
    expect tab.value("Top number") == if name == "ann" { "352" } else { "" }
    expect becomes_true(30s, () => not tab.is_visible("Dismiss"))
  })
}

test "a page that loses a request and then the network hides the work by the end of its sign-in" {
  set_time_limit(120s)
  (name, path, opened_after) =
    each(("admin", "/class", 0m), ("ann", "/", 0m), ("admin", "/class", 110m))
  play(() => {
    _ = with_dragon("ann", "Pip")
    (client, began) = (signed_in(name), Clock.now())
    wait(opened_after)
    tab = client.open_tab(path)
    expect shows_any(tab, ["ann"]) and shows_any(tab, ["Pip"])
    tab.set_network(:lost_request(1), only: time_left)
    tab.visit(path)
    tab.set_network(:offline)
    wait_until(began, 121m)
    expect not shows_any(tab, ["ann", "Pip"]) and tab.is_visible("Sign in")
  })
}

test "a child whose page only loses a request can teach as usual, and signs in again to their slate" {
  set_time_limit(120s)
  play(() => {
    (ann, began) = (with_dragon("ann", "Pip"), Clock.now())
    tab = ann.open_tab("/")
    tab.set_network(:lost_request(1), only: time_left)
    tab.visit("/")
    expect becomes_true(3s, () => tab.is_visible("Teach Pip"))
    teach_pip(tab, 86, 32, "54")
    expect dragon_of(ann).cured == [:adds]
    wait_until(began, 119m)
    fill_slate(tab, 352, 117, "23'5")
    slate = entries(tab)
    wait_until(began, 121m)
    expect_only_sign_in(tab)
    sign_in_by_form(tab, "ann", "a-password")
    expect tab.value("Top number") == "352" and entries(tab) == slate
  })
}

test "a page that's cut off as it opens says so, and carries on once the server answers" {
  set_time_limit(120s)
  (has_ended, is_prompt) = (each(false, true), each(false, true))
  play(() => {
    ann = with_dragon("ann", "Pip")
    wait(118m)
    tab = ann.open_tab("/")
    fill_slate(tab, 352, 117, "23'5")
    tab.set_network(:lost_request(1), only: time_left)
    tab.reload()
    expect not shows_any(tab, ["ann", "Pip", "352"]) and tab.title() == "Teach the Little Dragon"
    tab.set_network(:offline)
    wait(if has_ended { 3m } else { 10s })
    expect tab.is_visible("This page can't reach the server.")

    tab.set_network(:ok)
    if not is_prompt {
      wait(15s)
      if has_ended { expect_only_sign_in(tab) }
    }

    if has_ended or is_prompt { sign_in_by_form(tab, "ann", "a-password") }
    expect becomes_true(10s, () => tab.is_visible("Teach Pip") and not tab.is_visible("Sign in"))
    expect tab.value("Top number") == "352"
  })
}

test "a visitor who's cut off as a page opens gets it once the server answers, and keeps it" {
  (path, heading) =
    each(("/", "Teach the Little Dragon"), ("/nowhere", "There's nothing at this address."))
  play(() => {
    tab = open_tab(path)
    tab.set_network(:lost_request(1), only: "/_calls/")
    tab.reload()
    tab.set_network(:offline)
    wait(1m)
    tab.set_network(:ok)
    wait(15s)
    tab.set_network(:offline)
    wait(1m)
    expect tab.texts(css("h1")) == [heading] and not tab.is_visible(css("dialog"))
  })
}

test "a visitor's first screen doesn't need to hear how long is left" {
  play(() => {
    tab = open_tab("/")
    tab.set_network(:lost_request(every_time), only: time_left, optional: true)
    tab.reload()
    wait(1m)
    expect tab.is_visible(css(".welcome")) and not tab.is_visible(css("dialog"))
  })
}

test "a visitor's page is timed once someone has signed in from another tab" {
  set_time_limit(120s)
  play(() => {
    _ = with_dragon("ann", "Pip")
    (tab, other) = (open_tab("/nowhere"), open_tab("/"))
    tab.click("Go home")
    sign_in_by_form(other, "ann", "a-password")
    began = Clock.now()
    tab.back()
    tab.click("Go home")
    expect becomes_true(15s, () => tab.is_visible("Teach Pip"))
    tab.set_network(:offline)
    wait_until(began, 121m)
    expect_only_sign_in(tab)
  })
}

test "an error page that's offline shows only the way in once its sign-in ends" {
  set_time_limit(120s)
  play(() => {
    (ann, began) = (invited("ann"), Clock.now())
    wait_until(began, 119m)
    (refused, lost) = (ann.open_tab("/class"), ann.open_tab("/nowhere", browser: "phone"))
    expect refused.is_visible("This page is only for tutors.")
    expect lost.is_visible("There's nothing at this address.")
    for tab in [refused, lost] { tab.set_network(:offline) }
    wait_until(began, 121m)
    for tab in [refused, lost] { expect_only_sign_in(tab) }
  })
}

// Every screen that needs a sign-in, with who can open it and the calls that it makes as it opens.
pub const screens: [(Str, Str, Str)] = [
  ("ann", "/", "account/my_name account/is_tutor den/mine den/my_level homework/list notes/mine"),
  ("ann", "/egg", "account/my_name"),
  ("ann", "/notebook", "notebook/read"),
  ("ann", "/account", "account/my_name"),
  ("admin", "/class", "account/my_name account/is_tutor check_is_tutor pupils homework/list"),
  ("admin", "/class/ANN", "notebook/read notes/for_child namesake_email"),
  ("admin", "/homework", "homework/list"),
  ("admin", "/homework/new", "check_is_tutor"),
  ("admin", "/homework/SHEET", "homework/one"),
  ("admin", "/muddles", "check_is_tutor"),
  ("admin", "/people", "people/list account/is_admin"),
]

test "every screen shows only the way in a minute after its sign-in ends, whichever call went astray" {
  set_time_limit(300s)
  (name, pattern, own_calls) = each(screens)
  play(() => {
    path = set_up_class(pattern)
    (client, began) = (signed_in(name), Clock.now())
    wait_until(began, 119m)

    var mishaps: List<(NetworkMode, Text)> = [
      (:lost_request(1), time_left),
      (:lost_reply(1), time_left),
      (:late_reply(5m), time_left),
      (:lost_request(1), "/_calls/live"),
    ]
    for call in own_calls.words() { mishaps.push((:lost_request(1), call)) }

    // Each has a device of its own, whose network drops once the page has opened.
    tabs = mishaps.map(((mode, call)) => {
      tab = client.open_tab("/account", browser: "{mode} {call}")
      tab.set_network(mode, only: call)
      tab.visit(path)
      tab.set_network(:offline)
      wait(1s)
      tab
    })

    wait_until(began, 121m)
    for i, tab in tabs {
      expect (mishaps[i], left_showing(tab)) == (mishaps[i], [])
      expect tab.is_visible("Sign in") and tab.title() == "Sign in again"
    }
  })
}

test "an invitation that's quoted after a reload isn't left under the sign-in form" {
  set_time_limit(120s)
  (goes_on, is_server_down) = (each(false, true), each(false, true))
  play(() => {
    (tab, began) = (signed_in("admin").open_tab("/people"), Clock.now())
    tab.type("Their name", "Annabel Smith")
    tab.type("Their email", "annabel@example.com")
    tab.reload()
    if goes_on { tab.click("Class") }
    expect shows_any(tab, ["You had typed: “Annabel Smith”"])
    if is_server_down { kill() } else { tab.set_network(:offline) }
    wait_until(began, 121m)
    expect not shows_any(tab, ["Annabel", "annabel@"]) and tab.is_visible("Sign in")

    // It's still theirs to read.
    if is_server_down { start([]) } else { tab.set_network(:ok) }
    sign_in_by_form(tab, "admin", "a-password")
    expect becomes_true(10s, () => shows_any(tab, ["You had typed: “Annabel Smith”"]))
  })
}

// What came between the typing and the loss of the network. Stet has a notice for most of these.
type Sequel =
  | nothing
  | reload
  | reload_cut_short
  | away_and_back
  | lost_save
  | lost_save_and_reload
  | save

test "nothing that was typed in any form is left showing, whatever became of it" {
  set_time_limit(300s)
  form = each(Form.all)
  play(() => {
    path = set_up_class(form.address)
    (client, began) = (signed_in(form.person), Clock.now())
    wait_until(began, 119m)

    // The last one's save is news to the others, which may take their form away.
    tabs = Sequel.all.map(sequel => {
      tab = client.open_tab(path, browser: sequel.name)
      fill_in(tab, form)
      wait(1s)
      if sequel is :lost_save | :lost_save_and_reload { tab.set_network(:lost_request(every_time)) }
      if sequel is :lost_save | :lost_save_and_reload | :save { tab.click(form.button) }
      if sequel is :reload_cut_short {
        tab.set_network(:lost_request(every_time), only: "/_calls/")
      }

      if sequel is :reload | :reload_cut_short | :lost_save_and_reload { tab.reload() }
      if sequel is :away_and_back {
        tab.visit("/nowhere")
        tab.visit(path)
      }

      tab
    })

    wait(10s)
    for tab in tabs { tab.set_network(:offline) }
    wait_until(began, 121m)
    for i, tab in tabs {
      expect (Sequel.all[i], left_showing(tab)) == (Sequel.all[i], [])
      expect tab.is_visible("Sign in") and tab.title() == "Sign in again"
    }
  })
}

test "a sign-in that's ended from elsewhere is hidden in time, even if the page's live line is dead" {
  set_time_limit(120s)
  mode = each(NetworkMode.lost_request(every_time), :lost_reply(every_time), :late_reply(5m))
  play(() => {
    tab = with_dragon("ann", "Pip").open_tab("/")
    tab.set_network(mode, only: "/_calls/live")
    wait(1m)
    expect tab.is_visible("Teach Pip")
    signed_in("ann").send(Server.account.change_password("a-password", "another-password"))
    wait(1m)
    expect_only_sign_in(tab)
  })
}

// ## Open dialogs and notices, in Chromium

test "a dialog that's open when a sign-in ends is hidden with the rest, and Escape doesn't show it" {
  set_time_limit(120s)
  play(() => {
    ann = with_dragon("ann", "Pip")
    wait(119m)
    tab = ann.open_tab("/")
    tab.resize(320, 568)
    fill_slate(tab, 352, 117, "23'5")
    tab.click("Let Pip try it")
    wait(2m)
    expect not tab.overflows_horizontally(css(".sign-in-again"))
    for _ in 0..4 {
      expect tab.is_visible("Sign in") and not tab.screen().contains("Pip")
      tab.press("escape")
    }

    sign_in_by_form(tab, "ann", "a-password")
    expect tab.value("Top number") == "352"
  })
}

test "a question that's open when a sign-in ends is hidden, and rubs nothing out" {
  set_time_limit(120s)
  play(() => {
    ann = with_dragon("ann", "Pip", [(6, 2), (9, 4)])
    wait(119m)
    tab = ann.open_tab("/notebook")
    tab.click("Rub out 9 − 4")
    wait(2m)
    expect not tab.overflows_horizontally(css(".sign-in-again"))
    expect tab.is_visible("Sign in") and not tab.screen().contains("9 − 4")
    sign_in_by_form(tab, "ann", "a-password")
    expect dragon_of(signed_in("ann")).lesson_count == 2
  })
}

test "a notice that quotes typing is hidden when a sign-in ends, with or without a dialog open" {
  set_time_limit(120s)
  is_asking = each(false, true)
  play(() => {
    _ = invited("ann")
    tutor = signed_in("admin")
    wait(119m)
    tab = tutor.open_tab("/people")
    tab.type("Their name", "Annabel Smith")
    tab.type("Their email", "annabel@example.com")
    tab.reload()
    if is_asking { tab.click("Make ann@example.com tutor") }
    expect tab.screen().contains("Annabel")
    tab.set_network(:offline)
    wait(2m)
    expect not tab.overflows_horizontally(css(".sign-in-again"))
    expect tab.is_visible("Sign in") and not tab.screen().contains("Annabel")
  })
}
