// What someone has made on a screen, and not yet saved, is still there when they come back to it.
import test_tabs { css }
import server/scenarios { wait }
import ./main { play }
import ./support/accounts { sign_in_by_form, signed_in }
import ./support/class { dragon_of, with_dragon }
import ./support/forms { Form, entries, is_stored, tab_with_unsaved }
import ./support/pages { fill_slate }

with scenarios, test_tabs

test "a child can look in the notebook, and then teach the example that they had written" {
  play(() => {
    ann = with_dragon("ann", "Pip")
    tab = ann.open_tab("/")
    fill_slate(tab, 5_403, 107, "52'9'6")
    for link in ["Notebook", "Teach", "Teach Pip"] { tab.click(link) }
    expect dragon_of(ann).method is :correct
  })
}

test "a tutor can look up a muddle, and then save the sheet that they had written" {
  play(() => {
    tab = signed_in("admin").open_tab("/homework/new")
    tab.type("Title", "Week 1")
    tab.click("Suggest problems")
    tab.click("Muddles")
    tab.back()
    tab.click("Save")
    expect tab.texts(css("article h2")) == ["Week 1"] and tab.count(css(".problems li")) == 6
  })
}

type Detour = link_and_back | link_and_address | reload

test "every form is as it was left, however someone goes away and comes back" {
  set_time_limit(120s)
  (form, detour) = (each(Form.all.filter(it => it.is_kept)), each(Detour.all))
  play(() => {
    tab = tab_with_unsaved(form)
    (address, made) = (tab.address(), entries(tab))
    match detour {
      :link_and_back => {
        tab.click("Your account")
        tab.back()
      }
      :link_and_address => {
        tab.click("Your account")
        tab.visit(address)
      }
      :reload => tab.reload()
    }

    wait(2s)
    expect not made.is_empty() and entries(tab) == made
    expect not tab.screen().contains("may not have been saved")
  })
}

test "what has been saved or canceled doesn't come back" {
  (form, button) = each(
    (Form.slate, "Teach Pip"),
    (:new_sheet, "Save"),
    (:new_sheet, "Cancel"),
    (:edited_sheet, "Cancel"),
  )
  play(() => {
    tab = tab_with_unsaved(form)
    address = tab.address()
    tab.click(button)
    wait(2s)
    tab.visit(address)
    wait(2s)
    if form is :slate {
      expect tab.value("Top number") == ""
    } else {
      expect tab.value("Title") == if form is :new_sheet { "" } else { "Week 1" }
    }
  })
}

test "a slate and a note aren't left on a shared device after a sign-out" {
  (form, words) = each((Form.slate, "5403"), (:note, "Look at the ones."))
  play(() => {
    tab = tab_with_unsaved(form)
    wait(2s)
    expect is_stored(tab, words)
    tab.set_allowed(:dialogs, true)
    tab.click("Sign out")
    wait(2s)

    // A test can only read the keys of the account that's signed in.
    sign_in_by_form(tab, form.person, "a-password")
    expect tab.is_visible("Sign out") and not is_stored(tab, words)
  })
}

test "the slate works on a device that can't store it" {
  play(() => {
    ann = with_dragon("ann", "Pip")
    tab = ann.open_tab("/")
    tab.set_storage_full(true)
    fill_slate(tab, 5_403, 107, "52'9'6")
    tab.click("Teach Pip")
    expect dragon_of(ann).method is :correct
  })
}

test "an example that's accepted as the child leaves is gone from the slate" {
  play(() => {
    tab = tab_with_unsaved(:slate)
    tab.set_network(:late_reply(1500ms))
    tab.click("Teach Pip")
    wait(600ms)
    tab.click("Notebook")
    wait(5s)
    expect tab.count(css(".entry")) == 1
    tab.click("Teach")
    expect tab.value("Top number") == ""
  })
}
