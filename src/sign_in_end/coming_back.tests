// Whoever signs in again gets what belongs at the page's address, wherever the page was meanwhile.
import test_tabs { BrowserTab, css, open_tab }
import server/scenarios { wait }
import ../account
import ../main { play }
import ../notes
import ../support/accounts { id_of, invited, sign_in_by_form, signed_in }
import ../support/class { with_dragon }
import ../support/forms { is_stored }
import ../support/pages { shows_any }
import ../support/way_in { expect_only_sign_in, wait_until }

with scenarios, test_tabs

// Ann signs in at 9:00. At 10:59 she goes from Notebook to Teach and types, and at 11:01 goes Back.
fn gone_back_by_ann() -> BrowserTab {
  (ann, began) = (with_dragon("ann", "Pip"), Clock.now())
  tab = ann.open_tab("/notebook")
  wait_until(began, 119m)
  tab.click("Teach")
  tab.type("Top number", "352")
  tab.type("Bottom number", "117")
  wait_until(began, 121m)
  tab.back()
  expect_only_sign_in(tab)
  tab
}

test "a child who goes Back before signing in again gets that screen, and Forward has their slate" {
  set_time_limit(120s)
  play(() => {
    tab = gone_back_by_ann()
    sign_in_by_form(tab, "ann", "a-password")
    expect tab.is_visible("Pip's notebook") and tab.is_visible("Sign out")
    tab.forward()
    expect tab.value("Top number") == "352" and tab.value("Bottom number") == "117"
  })
}

test "a child with no dragon who signs in again at their notebook is told to hatch one" {
  set_time_limit(120s)
  play(() => {
    (ann, began) = (invited("ann"), Clock.now())
    tab = ann.open_tab("/")
    wait_until(began, 119m)
    tab.click("Notebook")
    expect tab.is_visible("Hatch your egg first.")
    wait_until(began, 121m)
    sign_in_by_form(tab, "ann", "a-password")
    expect tab.is_visible("Hatch your egg first.")
    tab.click("Go home")
    expect tab.is_visible("Choose your egg")
  })
}

test "a tutor who goes Back before signing in again gets the class, and still has their note" {
  set_time_limit(120s)
  play(() => {
    _ = with_dragon("ann", "Pip")
    (tutor, began) = (signed_in("admin"), Clock.now())
    (ann_id, tab) = (id_of(tutor, "ann"), tutor.open_tab("/class"))
    wait_until(began, 119m)
    tab.click("ann and Pip")
    tab.type("A note for ann", "Look at the ones.")
    wait_until(began, 121m)
    tab.back()
    sign_in_by_form(tab, "admin", "a-password")
    expect tab.is_visible("Your class")
    tab.click("ann and Pip")
    expect tab.value("A note for ann") == "Look at the ones."
    expect signed_in("admin").send(Server.notes.for_child(ann_id)) == ""
  })
}

test "a child who goes Back after changing their password elsewhere signs in with the new one" {
  play(() => {
    tab = with_dragon("ann", "Pip").open_tab("/notebook")
    tab.click("Teach")
    signed_in("ann").send(Server.account.change_password("a-password", "another-password"))
    wait(1m)
    tab.back()
    sign_in_by_form(tab, "ann", "another-password")
    expect tab.is_visible("Pip's notebook")
  })
}

test "a screen that was refused comes back when its child signs in from another tab" {
  set_time_limit(120s)
  play(() => {
    (ann, began) = (with_dragon("ann", "Pip"), Clock.now())
    wait_until(began, 119m)
    tab = ann.open_tab("/class")
    expect tab.is_visible("This page is only for tutors.")
    wait_until(began, 121m)
    tab.hide()
    sign_in_by_form(open_tab("/", browser: "ann"), "ann", "a-password")
    wait(1m)
    tab.show()
    expect tab.is_visible("Sign out") and tab.is_visible("This page is only for tutors.")
    expect tab.is_visible("Go home")
  })
}

test "a sign-in that follows Back has its own two hours, even offline" {
  set_time_limit(120s)
  play(() => {
    tab = gone_back_by_ann()
    sign_in_by_form(tab, "ann", "a-password")
    began = Clock.now()
    tab.set_network(:offline)
    wait_until(began, 119m)
    expect tab.is_visible("Pip's notebook")
    wait_until(began, 121m)
    expect_only_sign_in(tab)
  })
}

test "the next child who signs in after Back gets their own dragon and an empty slate" {
  set_time_limit(120s)
  play(() => {
    _ = with_dragon("bo", "Zog")
    tab = gone_back_by_ann()
    sign_in_by_form(tab, "bo", "a-password")
    expect tab.is_visible("Zog's notebook") and not shows_any(tab, ["ann", "Pip"])
    tab.click("Teach")
    expect tab.texts(css("h1")) == ["Zog"]
    expect tab.value("Top number") == "" and tab.value("Bottom number") == ""
    expect not shows_any(tab, ["ann", "Pip", "352", "117"]) and not is_stored(tab, "352")
  })
}

test "a visitor who goes offline keeps the welcome screen, and what they typed in it" {
  set_time_limit(120s)
  play(() => {
    tab = open_tab("/notebook")
    tab.type("Email", "ann@example.com")
    tab.set_network(:offline)
    wait(3h)
    expect tab.is_visible(css(".welcome")) and not tab.is_visible(css("dialog"))
    expect tab.value("Email") == "ann@example.com"
  })
}
