// Fills in the page's forms, and reads back what's in them.
import test_tabs { BrowserTab, TabStorageArea }
import ./accounts { signed_in }
import ./class { set_up_class }
import ./pages { fill_slate }

// Every form but the way in, with who fills it in and where, in the class that `set_up_class`
// makes. `is_kept` says whether all of its typing comes back after a link or a reload.
pub table Form | person: Str | address: Str       | button: Str       | is_kept: Bool {
  egg          | "bo"        | "/"                | "Hatch my egg"    | true
  slate        | "ann"       | "/"                | "Teach Pip"       | true
  new_password | "ann"       | "/account"         | "Change password" | false
  reset_link   | "ann"       | "/forgot-password" | "Send a link"     | false
  reset        | "ann"       | "/reset#a-code"    | "Set password"    | false
  note         | "admin"     | "/class/ANN"       | "Save note"       | true
  new_sheet    | "admin"     | "/homework/new"    | "Save"            | true
  edited_sheet | "admin"     | "/homework/SHEET"  | "Save"            | true
  invitation   | "admin"     | "/people"          | "Invite"          | false
}

pub fn fill_in(tab: BrowserTab, form: Form) {
  match form {
    :egg => {
      tab.click("Purple")
      tab.type("Your dragon's name", "Zog")
    }
    :slate => fill_slate(tab, 5_403, 107, "52'9'6")
    :new_password => {
      tab.type("Current password", "a-wrong-one")
      tab.type("New password", "a-better-one")
    }
    :reset_link => tab.type("Email", "ann@example.com")
    :reset => tab.type("Password", "a-better-one")
    :note => tab.type("A note for ann", "Look at the ones.")
    :new_sheet | :edited_sheet => {
      tab.type("Title", "For Ann")
      tab.click("Suggest problems")
      tab.type("Top number 2", "99")
    }
    :invitation => {
      tab.type("Their name", "Annabel")
      tab.type("Their email", "annabel@example.com")
    }
  }
}

// Sets up a class, and returns a tab in which someone has filled in the form, and not saved it.
pub fn tab_with_unsaved(form: Form) -> BrowserTab {
  address = set_up_class(form.address)
  tab = signed_in(form.person).open_tab(address)
  fill_in(tab, form)
  tab
}

// The lines of the screen that have a field or a choice, with what's in each.
pub fn entries(tab: BrowserTab) -> List<Text> {
  tab.screen().lines().filter(line => line.has('<') or line.contains(", on]")).map(it => Text(it))
}

pub fn is_stored(tab: BrowserTab, words: Str) -> Bool {
  TabStorageArea.all.any(area => {
    tab.stored_keys(area).any(key => tab.stored(area, key)?.contains(words) == true)
  })
}
