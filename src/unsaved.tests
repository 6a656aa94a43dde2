// What someone has made on a screen, and not yet saved, is still there when they come back to it.
import calls { Edit }
import test_tabs { BrowserTab, css }
import server/scenarios { wait }
import ./account { joined, signed_in }
import ./den { dragon_of, with_dragon }
import ./homework { set_homework }
import ./main { play }
import ./notes
import ./people { id_of }
import ./teaching { fill_slate, says }

with scenarios, test_tabs

test "a child can look in the notebook, and then teach the example that they had written" {
  play(() => {
    ann = with_dragon("ann", "Pip")
    tab = ann.open_tab("/")
    fill_slate(tab, 5_403, 107, "52'9'6")
    for link in ["Notebook", "Teach", "Teach Pip"] { tab.click(link) }
    expect dragon_of(ann).method is :correct
  })
}

test "a tutor can look up a muddle, and then save the sheet that they had written" {
  play(() => {
    tab = signed_in("admin").open_tab("/homework/new")
    tab.type("Title", "Week 1")
    tab.click("Suggest problems")
    tab.click("Muddles")
    tab.back()
    tab.click("Save")
    expect tab.texts(css("article h2")) == ["Week 1"] and tab.count(css(".problems li")) == 6
  })
}

type Form = egg | slate | new_sheet | edited_sheet | note
type Detour = link_and_back | link_and_address | reload

// Returns a tab in which someone has filled in the form, and not saved it.
fn fill_in(form: Form) -> BrowserTab {
  tutor = signed_in("admin")
  match form {
    :egg => {
      tab = joined("ann").open_tab("/")
      tab.click("Purple")
      tab.type("Your dragon's name", "Pip")
      tab
    }
    :slate => {
      tab = with_dragon("ann", "Pip").open_tab("/")
      fill_slate(tab, 5_403, 107, "52'9'6")
      tab
    }
    :new_sheet | :edited_sheet => {
      id = if form is :new_sheet { "new" } else { set_homework("Week 1", [(9, 4)]).id }
      tab = tutor.open_tab("/homework/{id}")
      tab.type("Title", "Week 2")
      tab.click("Suggest problems")
      tab.type("Top number 2", "99")
      tab
    }
    :note => {
      _ = with_dragon("ann", "Pip")
      id = id_of(tutor, "ann")
      _ = tutor.send(Server.notes.write(id, Edit.of("", "Well done!")))
      tab = tutor.open_tab("/class/{id}")
      tab.type("A note for ann", "Look at the ones.")
      tab
    }
  }
}

// The lines of the screen that have a field or a choice, with what's in each.
fn entries(tab: BrowserTab) -> List<Text> {
  tab.screen().lines().filter(line => line.has('<') or line.contains(", on]")).map(it => Text(it))
}

test "every form is as it was left, however someone goes away and comes back" {
  set_time_limit(120s)
  (form, detour) = (each(Form.all), each(Detour.all))
  play(() => {
    tab = fill_in(form)
    (address, made) = (tab.address(), entries(tab))
    match detour {
      :link_and_back => {
        tab.click("Your account")
        tab.back()
      }
      :link_and_address => {
        tab.click("Your account")
        tab.visit(address)
      }
      :reload => tab.reload()
    }

    wait(2s)
    expect not made.is_empty() and entries(tab) == made
    expect not tab.screen().contains("may not have been saved")
  })
}
