// Whoever's sign-in ended gets their work back by signing in there. Anyone else sees none of it.
import test_tabs { BrowserTab, css, open_tab }
import server/scenarios { TestClient, consistently, kill, start, wait }
import ../../share/subtraction { solved }
import ../den
import ../main { play }
import ../support/accounts { id_of, sign_in_by_form, signed_in }
import ../support/class { dragon_of, with_dragon }
import ../support/forms { Form, entries, is_stored, tab_with_unsaved }
import ../support/pages { fill_slate, says, shows_any, teach_pip }
import ../support/way_in { expect_only_sign_in, wait_until }

with scenarios, test_tabs

// Ann signs in at 9:00, teaches at 10:59 and writes on the slate. This returns at 11:01.
fn left_by_ann() -> (TestClient, BrowserTab) {
  (ann, began) = (with_dragon("ann", "Pip"), Clock.now())
  tab = ann.open_tab("/")
  wait_until(began, 119m)
  teach_pip(tab, 86, 32, "54")
  expect says(tab, "take away, not add")
  fill_slate(tab, 352, 117, "23'5")
  wait_until(began, 121m)
  expect_only_sign_in(tab)
  (ann, tab)
}

test "a sign-in that's in use ends after two hours, and the child signs in again to their slate" {
  set_time_limit(120s)
  play(() => {
    (old_sign_in, tab) = left_by_ann()
    expect old_sign_in.send(Server.den.teach(1, solved(52, 17))) fails e and e.kind is :signed_out
    pip = dragon_of(signed_in("ann"))
    expect pip.cured == [:adds] and pip.lesson_count == 1 and pip.slip_count == 0

    sign_in_by_form(tab, "ann", "a-password")
    expect tab.value("Top number") == "352" and tab.value("Bottom number") == "117"
    tab.click("Teach Pip")
    expect dragon_of(signed_in("ann")).cured == [:adds, :flips]
  })
}

test "the next child at the page gets their own dragon and an empty slate" {
  set_time_limit(120s)
  play(() => {
    _ = with_dragon("bo", "Zog")
    (_, tab) = left_by_ann()
    sign_in_by_form(tab, "bo", "a-password")
    expect tab.texts(css("h1")) == ["Zog"]
    expect tab.value("Top number") == "" and tab.value("Bottom number") == ""
    expect not shows_any(tab, ["ann", "Pip", "352", "117"])
    expect not is_stored(tab, "352")
  })
}

test "a restart gives a tutor no longer, and a child sees nothing of the notebook or the note" {
  set_time_limit(120s)
  play(() => {
    _ = (with_dragon("ann", "Pip"), with_dragon("bo", "Zog"))
    (bo_id, tab) = (id_of(signed_in("admin"), "bo"), open_tab("/"))
    sign_in_by_form(tab, "admin", "a-password")
    began = Clock.now()
    tab.click("bo and Zog")
    tab.type("A note for bo", "Look at the")
    wait_until(began, 1h)
    kill()
    start([])
    wait_until(began, 119m)
    expect tab.value("A note for bo") == "Look at the"
    wait_until(began, 121m)
    expect_only_sign_in(tab)

    sign_in_by_form(tab, "ann", "a-password")
    expect tab.address() == "/class/{bo_id}" and tab.is_visible("This page is only for tutors.")
    secrets: [Str] = ["Zog", "for bo", "Look at the"]
    expect not shows_any(tab, secrets)
    tab.back()
    expect not shows_any(tab, secrets)
    tab.visit("/")
    expect tab.texts(css("h1")) == ["Pip"] and not shows_any(tab, secrets)
  })
}

test "every form is as it was left when the same person signs in again" {
  set_time_limit(120s)
  form = each(Form.all)
  play(() => {
    tab = tab_with_unsaved(form)
    made = entries(tab)
    wait(119m)  // The clock jumps in a long wait, so the sign-in ends in a short one.
    wait(2m)
    expect_only_sign_in(tab)
    sign_in_by_form(tab, form.person, "a-password")
    wait(2s)
    expect not made.is_empty() and entries(tab) == made
  })
}

test "another tab that was left open shows the next child nothing, and nor does Back" {
  set_time_limit(120s)
  play(() => {
    _ = with_dragon("bo", "Zog")
    ann = with_dragon("ann", "Pip")
    wait(119m)
    (tab, behind) = (ann.open_tab("/"), ann.open_tab("/notebook"))
    behind.hide()
    fill_slate(tab, 352, 117, "23'5")
    tab.click("Notebook")
    wait(2m)
    tab.back()
    expect not shows_any(tab, ["Pip", "352"])
    sign_in_by_form(tab, "bo", "a-password")
    expect tab.texts(css("h1")) == ["Zog"] and tab.value("Top number") == ""
    tab.forward()
    behind.show()
    expect consistently(10s, () => not shows_any(tab, ["Pip"]) and not shows_any(behind, ["Pip"]))
  })
}

test "a second sign-in at the same page is timed too" {
  set_time_limit(120s)
  play(() => {
    tab = with_dragon("ann", "Pip").open_tab("/")
    for _ in 0..2 {
      tab.hide()
      wait(119m)
      expect tab.is_visible("Teach Pip")
      wait(2m)
      expect not tab.is_visible("Teach Pip")
      tab.show()
      sign_in_by_form(tab, "ann", "a-password")
      expect tab.is_visible("Teach Pip")
    }
  })
}

test "the way in still says why a sign-in failed, and leads to a forgotten password's form" {
  set_time_limit(120s)
  play(() => {
    ann = with_dragon("ann", "Pip")
    wait(119m)
    tab = ann.open_tab("/")
    tab.set_network(:offline)
    wait(2m)
    sign_in_by_form(tab, "ann", "a-password")
    wait(1m)
    expect tab.is_visible("The server can't be reached. Please try again.")
    tab.set_network(:ok)
    sign_in_by_form(tab, "ann", "a-wrong-one")
    expect tab.is_visible("Those details don't match an account.")

    tab.click("Forgot your password?")
    wait(1m)
    expect tab.is_visible("Send a link") and not tab.is_visible(css("dialog"))
  })
}
