// Whatever became of a tab between two sign-ins, it then shows just what a new tab would at its
// address, for the new sign-in's two hours.
import sim
import test_server { every_time }
import test_tabs { BrowserTab, css, open_tab }
import server/scenarios { consistently, wait }
import ../account
import ../main { play }
import ../support/accounts { sign_in_by_form, signed_in }
import ../support/class { set_up_class, with_dragon }
import ../support/forms { Form, entries, fill_in }
import ../support/way_in { expect_only_sign_in, left_showing, wait_until }
import ./hiding { screens }

with scenarios, test_tabs

// These refuse whoever opens them, or need no sign-in.
const other_screens: List<(Str, Str)> = [
  ("bo", "/notebook"),
  ("ann", "/class"),
  ("admin", "/class/nobody"),
  ("ann", "/nowhere"),
  ("ann", "/forgot-password"),
]

const every_screen = screens.map(((name, address, _)) => (name, address)) + other_screens

type Ending = two_hours | new_password
type Move = back | forward | go_offline | go_online | pause
type Moves = List<Move> where it.size <= 5
type LinkCount = Int where 0 <= it <= 2

data Detour {
  links: LinkCount = 0,          // followed before the sign-in ends
  moves: Moves = [],             // made after that
  is_timed: Bool = true,         // whether the page ever heard when its first sign-in would end
  uses_other_tab: Bool = false,  // to sign in again
}

// Leaves any screen by a link, so that Back returns to it without loading the page afresh.
fn follow_a_link(tab: BrowserTab) {
  links: [Str] = ["Your account", "Go home", "Back", "Get a new link"]
  link = links.first_where(it => tab.is_visible(it)) else panic("there's no link")
  tab.click(if tab.address() == "/account" { "Little Dragon" } else { link })
}

// Back and Forward go no further than the links that were followed.
fn make_moves(tab: BrowserTab, detour: Detour) {
  var position: Int = detour.links
  for move in detour.moves {
    match move {
      :back => if position > 0 {
        tab.back()
        position -= 1
      }
      :forward => if position < detour.links {
        tab.forward()
        position += 1
      }
      :go_offline => tab.set_network(:offline)
      :go_online => tab.set_network(:ok)
      :pause => wait(1m)
    }
  }
}

// `name` has the screen open on a device for each detour, and `next` signs in there after the end.
// Checks each tab against a new one, and returns it with the time of that sign-in.
fn come_back(
  name: Str,
  pattern: Str,
  ending: Ending,
  detours: [Detour],
  next: Str,
) -> List<(BrowserTab, Moment)> {
  path = set_up_class(pattern)
  (client, began) = (signed_in(name), Clock.now())
  wait_until(began, 119m)
  tabs = List.filled_by(detours.size, i => {
    tab = client.open_tab(path, browser: "device {i}")
    for _ in 0..detours[i].links { follow_a_link(tab) }
    if not detours[i].is_timed {
      tab.set_network(:lost_request(every_time), only: "account/time_left")
      tab.reload()
    }

    wait(2s)  // to keep within the limit in routes.stet
    tab
  })

  match ending {
    :two_hours => wait_until(began, 121m)
    :new_password => {
      // It's changed to itself, which ends the other sign-ins all the same.
      signed_in(name).send(Server.account.change_password("a-password", "a-password"))
      wait(1m)
    }
  }

  witness = signed_in(next)
  List.filled_by(detours.size, i => {
    (tab, detour) = (tabs[i], detours[i])
    make_moves(tab, detour)

    // A screen that asks the server nothing doesn't hear of a change of password.
    knows_of_end = ending is :two_hours or tab.is_visible("Sign in")
    if knows_of_end { expect (detour, left_showing(tab)) == (detour, []) }

    tab.set_network(:ok)
    is_here = knows_of_end and not detour.uses_other_tab
    way_in = if is_here { copy tab } else { open_tab("/", browser: "device {i}") }
    address = tab.address()
    sign_in_by_form(way_in, next, "a-password")
    signed_in_at = Clock.now()
    if not is_here { way_in.close() }
    wait(15s)

    fresh = witness.open_tab(address, browser: "witness")
    expect fresh.is_visible(css("h1")) and not fresh.is_visible("Sign in")
    expect (detour, tab.screen(), tab.title()) == (detour, fresh.screen(), fresh.title())
    fresh.close()
    (copy tab, signed_in_at)
  })
}

fn expect_two_hours_offline(tab: BrowserTab, began: Moment) {
  tab.set_network(:offline)
  wait_until(began, 119m)
  expect tab.is_visible(css("h1")) and not tab.is_visible("Sign in")
  wait_until(began, 121m)
  expect_only_sign_in(tab)
}

const plain_detours: List<Detour> = [
  Detour {},
  Detour { uses_other_tab: true },
  Detour { is_timed: false },
  Detour { links: 1, moves: [:back] },
  Detour { links: 1, moves: [:back], uses_other_tab: true },
  Detour { links: 1, moves: [:go_offline, :back, :pause] },
  Detour { links: 2, moves: [:back, :back, :forward] },
]

test "every screen comes back, however its sign-in ended and wherever the next began" {
  set_time_limit(300s)
  ((name, pattern), ending) = (each(every_screen), each(Ending.all))
  play(() => { _ = come_back(name, pattern, ending, plain_detours, name) })
}

test "the next sign-in has its own two hours, however the last ended and wherever it began" {
  set_time_limit(120s)
  (detour, ending) = (each(plain_detours), each(Ending.all))
  play(() => {
    for (tab, began) in come_back("ann", "/notebook", ending, [detour], "ann") {
      expect_two_hours_offline(tab, began)
    }
  })
}

test "after any detour, whoever signs in gets their own page for two hours" (
  ending: Ending,
  detour: Detour,
) {
  set_time_limit(300s)
  (name, pattern) = sim.one_of(every_screen)
  next = sim.one_of([name, name, "ann", "bo"])
  play(() => {
    for (tab, began) in come_back(name, pattern, ending, [detour], next) {
      expect_two_hours_offline(tab, began)
    }
  })
}

test "a page that's waiting for its screen after a sign-in isn't blank, or taken for a visitor's" {
  set_time_limit(120s)
  play(() => {
    (ann, began) = (with_dragon("ann", "Pip"), Clock.now())
    wait_until(began, 119m)
    tab = ann.open_tab("/notebook")
    tab.click("Teach")
    wait_until(began, 121m)
    tab.back()
    tab.set_network(:late_reply(3s), only: "notebook/read")
    sign_in_by_form(tab, "ann", "a-password")
    expect consistently(5s, () => tab.is_visible("Sign out") and not tab.is_visible("Sign in"))
    expect tab.is_visible("Pip's notebook")
  })
}

test "a form that's kept is as it was left, whether Back or Forward came before the sign-in" {
  set_time_limit(120s)
  (form, is_open) = (each(Form.all.filter(it => it.is_kept)), each(false, true))
  play(() => {
    path = set_up_class(form.address)
    (client, began) = (signed_in(form.person), Clock.now())
    wait_until(began, 119m)
    tab = client.open_tab(path)
    fill_in(tab, form)
    made = entries(tab)
    follow_a_link(tab)
    tab.back()
    wait_until(began, 121m)
    tab.forward()
    if is_open { tab.back() }
    expect_only_sign_in(tab)
    sign_in_by_form(tab, form.person, "a-password")
    if not is_open { tab.back() }
    wait(2s)
    expect not made.is_empty() and entries(tab) == made
  })
}
