// Fills in the page's forms, and reads back what's in them.
import calls { Edit }
import test_tabs { BrowserTab, TabStorageArea }
import ../notes
import ./accounts { id_of, invited, signed_in }
import ./class { set_homework, with_dragon }
import ./pages { fill_slate }

pub type Form = egg | slate | new_sheet | edited_sheet | note

// Returns a tab in which someone has filled in the form, and not saved it.
pub fn fill_in(form: Form) -> BrowserTab {
  tutor = signed_in("admin")
  match form {
    :egg => {
      tab = invited("ann").open_tab("/")
      tab.click("Purple")
      tab.type("Your dragon's name", "Pip")
      tab
    }
    :slate => {
      tab = with_dragon("ann", "Pip").open_tab("/")
      fill_slate(tab, 5_403, 107, "52'9'6")
      tab
    }
    :new_sheet | :edited_sheet => {
      id = if form is :new_sheet { "new" } else { set_homework("Week 1", [(9, 4)]).id }
      tab = tutor.open_tab("/homework/{id}")
      tab.type("Title", "Week 2")
      tab.click("Suggest problems")
      tab.type("Top number 2", "99")
      tab
    }
    :note => {
      _ = with_dragon("ann", "Pip")
      id = id_of(tutor, "ann")
      _ = tutor.send(Server.notes.write(id, Edit.of("", "Well done!")))
      tab = tutor.open_tab("/class/{id}")
      tab.type("A note for ann", "Look at the ones.")
      tab
    }
  }
}

// The lines of the screen that have a field or a choice, with what's in each.
pub fn entries(tab: BrowserTab) -> List<Text> {
  tab.screen().lines().filter(line => line.has('<') or line.contains(", on]")).map(it => Text(it))
}

pub fn is_stored(tab: BrowserTab, words: Str) -> Bool {
  TabStorageArea.all.any(area => {
    tab.stored_keys(area).any(key => tab.stored(area, key)?.contains(words) == true)
  })
}
