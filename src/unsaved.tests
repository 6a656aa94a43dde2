// What someone has made on a screen, and not yet saved, is still there when they come back to it.
import calls { Edit }
import test_tabs { BrowserTab, TabStorageArea, css }
import server/scenarios { wait }
import ./account { joined, sign_in_by_form, signed_in }
import ./den { dragon_of, with_dragon }
import ./homework { set_homework }
import ./main { play }
import ./notes
import ./people { id_of }
import ./teaching { fill_slate }

with scenarios, test_tabs

test "a child can look in the notebook, and then teach the example that they had written" {
  play(() => {
    ann = with_dragon("ann", "Pip")
    tab = ann.open_tab("/")
    fill_slate(tab, 5_403, 107, "52'9'6")
    for link in ["Notebook", "Teach", "Teach Pip"] { tab.click(link) }
    expect dragon_of(ann).method is :correct
  })
}

test "a tutor can look up a muddle, and then save the sheet that they had written" {
  play(() => {
    tab = signed_in("admin").open_tab("/homework/new")
    tab.type("Title", "Week 1")
    tab.click("Suggest problems")
    tab.click("Muddles")
    tab.back()
    tab.click("Save")
    expect tab.texts(css("article h2")) == ["Week 1"] and tab.count(css(".problems li")) == 6
  })
}

pub type Form = egg | slate | new_sheet | edited_sheet | note
type Detour = link_and_back | link_and_address | reload

// Returns a tab in which someone has filled in the form, and not saved it.
pub fn fill_in(form: Form) -> BrowserTab {
  tutor = signed_in("admin")
  match form {
    :egg => {
      tab = joined("ann").open_tab("/")
      tab.click("Purple")
      tab.type("Your dragon's name", "Pip")
      tab
    }
    :slate => {
      tab = with_dragon("ann", "Pip").open_tab("/")
      fill_slate(tab, 5_403, 107, "52'9'6")
      tab
    }
    :new_sheet | :edited_sheet => {
      id = if form is :new_sheet { "new" } else { set_homework("Week 1", [(9, 4)]).id }
      tab = tutor.open_tab("/homework/{id}")
      tab.type("Title", "Week 2")
      tab.click("Suggest problems")
      tab.type("Top number 2", "99")
      tab
    }
    :note => {
      _ = with_dragon("ann", "Pip")
      id = id_of(tutor, "ann")
      _ = tutor.send(Server.notes.write(id, Edit.of("", "Well done!")))
      tab = tutor.open_tab("/class/{id}")
      tab.type("A note for ann", "Look at the ones.")
      tab
    }
  }
}

// The lines of the screen that have a field or a choice, with what's in each.
pub fn entries(tab: BrowserTab) -> List<Text> {
  tab.screen().lines().filter(line => line.has('<') or line.contains(", on]")).map(it => Text(it))
}

test "every form is as it was left, however someone goes away and comes back" {
  set_time_limit(120s)
  (form, detour) = (each(Form.all), each(Detour.all))
  play(() => {
    tab = fill_in(form)
    (address, made) = (tab.address(), entries(tab))
    match detour {
      :link_and_back => {
        tab.click("Your account")
        tab.back()
      }
      :link_and_address => {
        tab.click("Your account")
        tab.visit(address)
      }
      :reload => tab.reload()
    }

    wait(2s)
    expect not made.is_empty() and entries(tab) == made
    expect not tab.screen().contains("may not have been saved")
  })
}

test "what has been saved or canceled doesn't come back" {
  (form, button) = each(
    (Form.slate, "Teach Pip"),
    (:new_sheet, "Save"),
    (:new_sheet, "Cancel"),
    (:edited_sheet, "Cancel"),
  )
  play(() => {
    tab = fill_in(form)
    address = tab.address()
    tab.click(button)
    wait(2s)
    tab.visit(address)
    wait(2s)
    if form is :slate {
      expect tab.value("Top number") == ""
    } else {
      expect tab.value("Title") == if form is :new_sheet { "" } else { "Week 1" }
    }
  })
}

test "a slate and a note aren't left on a shared device after a sign-out" {
  (form, name, words) = each((Form.slate, "ann", "5403"), (:note, "admin", "Look at the ones."))
  play(() => {
    tab = fill_in(form)
    wait(2s)
    expect is_stored(tab, words)
    tab.set_allowed(:dialogs, true)
    tab.click("Sign out")
    wait(2s)

    // A test can only read the keys of the account that's signed in.
    sign_in_by_form(tab, name, "a-password")
    expect tab.is_visible("Sign out") and not is_stored(tab, words)
  })
}

pub fn is_stored(tab: BrowserTab, words: Str) -> Bool {
  TabStorageArea.all.any(area => {
    tab.stored_keys(area).any(key => tab.stored(area, key)?.contains(words) == true)
  })
}

test "the slate works on a device that can't store it" {
  play(() => {
    ann = with_dragon("ann", "Pip")
    tab = ann.open_tab("/")
    tab.set_storage_full(true)
    fill_slate(tab, 5_403, 107, "52'9'6")
    tab.click("Teach Pip")
    expect dragon_of(ann).method is :correct
  })
}

test "an example that's accepted as the child leaves is gone from the slate" {
  play(() => {
    tab = fill_in(:slate)
    tab.set_network(:late_reply(1500ms))
    tab.click("Teach Pip")
    wait(600ms)
    tab.click("Notebook")
    wait(5s)
    expect tab.count(css(".entry")) == 1
    tab.click("Teach")
    expect tab.value("Top number") == ""
  })
}
