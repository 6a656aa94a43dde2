// A sheet is set for the whole class, and each dragon does the part that's within its level.
import test_tabs { BrowserTab, css, role }
import server/scenarios { becomes_true }
import ../share/levels { Level }
import ../share/subtraction { Number }
import ./den
import ./homework
import ./main { play }
import ./support/accounts { id_of, signed_in }
import ./support/class { five_cures, set_homework, set_level, with_dragon }
import ./support/pages { sums }

with scenarios, test_tabs

const mixed: List<(Number, Number)> = [(86, 32), (73, 28), (468, 35), (5_003, 1_276)]

fn set_mixed_and_big() {
  _ = (set_homework("Mixed", mixed), set_homework("Big", [(621, 347)]))
}

fn scores(tab: BrowserTab) -> List<Text> { tab.texts(css(".sheet summary")) }

test "a child and a tutor see a dragon scored on just the problems within its level" {
  (level, sheets, total) = each(
    (Level.two_digits, "Mixed 1 of 2 right", "1 of 2"),
    (:three_digits, "Big 0 of 1 right, Mixed 2 of 3 right", "2 of 4"),
    (:four_digits, "Big 0 of 1 right, Mixed 2 of 4 right", "2 of 5"),
  )
  play(() => {
    set_mixed_and_big()
    (ann, tutor) = (with_dragon("ann", "Pip", [(6, 2)], level), signed_in("admin"))
    set_level("ann", each(Level.two_digits, :four_digits))  // It's the dragon's level that counts.
    tab = ann.open_tab("/")
    expect scores(tab).join(", ") == sheets and tab.count(css(".sheet[open]")) == 1

    office = tutor.open_tab("/class")
    expect office.texts(css("tbody td")).has(total)
    office.visit("/class/{id_of(tutor, "ann")}")
    tab.click("Notebook")
    for book in [tab, office] {
      book.click(role(:tab, "Homework"))
      expect book.texts(css(".stats dd"))[1] == total and scores(book).join(", ") == sheets
    }
  })
}

fn homework_cells(office: BrowserTab) -> List<Text> { office.texts(css("tbody td:nth-child(5)")) }

fn homework_right(book: BrowserTab) -> Text { copy book.texts(css(".stats dd"))[1] }

test "the notebook and the class table agree on a total, and the table sorts by the count" {
  play(() => {
    ann = with_dragon("ann", "Pip", five_cures, :two_digits)
    books = [ann, with_dragon("bo", "Zog", [(6, 2)])].map(child => child.open_tab("/notebook"))
    office = signed_in("admin").open_tab("/class")
    expect books.map(homework_right) == ["0 of 0", "0 of 0"]
    expect homework_cells(office) == ["", ""]

    _ = set_homework("Week 1", [(86, 32), (73, 28), (468, 35), (621, 347), (784, 250), (602, 238)])
    expect becomes_true(15s, () => books.map(homework_right) == ["2 of 2", "3 of 6"])
    expect becomes_true(15s, () => homework_cells(office) == ["2 of 2", "3 of 6"])
    for order in ["ann bo", "bo ann"] {
      office.click(css("th button", showing: "Homework"))
      expect office.texts(css("tbody .row-link")).join(" ") == order
    }
  })
}

test "a 2-digit dragon is watched through its own problems, in their order, and no others" {
  play(() => {
    _ = set_homework("Mixed", [(621, 347), (86, 32), (468, 35), (73, 28), (5_003, 1_276)])
    tab = with_dragon("ann", "Pip", [(6, 2)], :two_digits).open_tab("/")
    expect sums(tab, ".tile") == ["86 − 32 = 54", "73 − 28 = 55, wrong in the ones"]
    tab.click("Watch 86 − 32, marked right")
    for button in ["Next column", "Is it right?", "Next problem"] { tab.click(button) }
    expect tab.is_visible("Pip works out 73 − 28")
    for button in ["Next column", "Is it right?", "Done"] { tab.click(button) }
    expect tab.count(css("dialog")) == 0
  })
}

test "a dragon has no homework and no score if every problem is above its level" {
  play(() => {
    _ = set_homework("Big", [(621, 347)])
    tab = with_dragon("ann", "Pip", level: :two_digits).open_tab("/")
    expect tab.is_visible("The tutor hasn't set any homework for Pip's level yet.")
    expect not tab.screen().contains("Big")
    expect not signed_in("admin").open_tab("/class").has_text(css("tbody"), " of ")
  })
}

test "a new dragon doesn't carry on with the problem that the last one was being watched at" {
  path = each("/", "/notebook")
  play(() => {
    _ = set_homework("Big", [(621, 347)])
    ann = with_dragon("ann", "Pip")
    tab = ann.open_tab(path)
    if path == "/notebook" { tab.click(role(:tab, "Homework")) }
    tab.click("Watch 621 − 347, marked wrong")
    set_level("ann", :two_digits)
    ann.send(Server.den.hatch(:sky, "Zog"))
    expect becomes_true(15s, () => tab.screen().contains("Zog"))
    expect not tab.screen().contains("621")
  })
}

fn coverage(tab: BrowserTab) -> List<Text> { tab.texts(css(".coverage li")) }

test "the editor says how many problems each level gets, and which of its muddles they miss" {
  play(() => {
    set_mixed_and_big()
    tab = signed_in("admin").open_tab("/homework")
    (listed, warning) = (coverage(tab), "These muddles would still get full marks:")
    tab.click("Edit Mixed")
    expect coverage(tab) == [
      "2 digits gets 2 problems. {warning} Early Nap, Hungry Zero.",
      "3 digits gets 3 problems. {warning} One and Done, Hungry Zero, Magic Nine.",
      "4 digits gets 4 problems. {warning} Hungry Zero.",
    ]
    expect listed[3..] == coverage(tab)[..]

    tab.back()
    tab.click("Edit Big")
    expect coverage(tab)[0] == "2 digits gets none. Its dragons leave this sheet out."
    expect coverage(tab)[1].starts_with("3 digits gets 1 problem. ")
  })
}

test "the problems suggested for a level are within it, and catch all of its muddles" {
  (level, most, count) =
    each((Level.two_digits, 99, 4), (:three_digits, 999, 6), (:four_digits, 9_999, 6))
  play(() => {
    tutor = signed_in("admin")
    tab = tutor.open_tab("/homework/new")
    tab.type("Title", "Week 1")
    tab.type("Level for suggestions", level.label)
    tab.click("Suggest problems")
    expect coverage(tab)[Int(level)]
      == "{level.label} gets {count} problems. Only a fully grown dragon can get full marks."
    tab.click("Save")
    problems = tutor.send(Server.homework.list())[0].sheet.problems
    expect problems.size == count and problems.all(problem => problem.top <= most)
    expect not tab.screen().contains("may not have been saved")
  })
}
