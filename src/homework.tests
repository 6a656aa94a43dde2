import test_tabs { BrowserTab, css }
import server/scenarios { anonymous, becomes_true }
import ../share/sheets { Problems }
import ../share/subtraction { Problem }
import ./main { play }
import ./support/accounts { invited, signed_in }
import ./support/class { newest_sheet, set_homework, sheet_of, with_dragon }
import ./support/pages { sums, teach_pip }

with scenarios

fn type_problem(tab: BrowserTab, row: Int, top: Str, bottom: Str) {
  tab.type("Top number {row}", top)
  tab.type("Bottom number {row}", bottom)
}

test "a tutor sets homework, and is told which muddles it would miss" with test_tabs {
  play(() => {
    tab = signed_in("admin").open_tab("/homework")
    expect tab.has_text(css(".empty"), "There's no homework yet.")
    tab.click("Set homework")
    tab.type("Title", "Week 1")
    type_problem(tab, 1, "52", "17")
    tab.click("Add a problem")
    type_problem(tab, 2, "345", "21")
    expect tab.texts(css(".catches .badge"))
      == ["Plus Muddle", "Flip-Flop", "Plus Muddle", "Greedy Borrower", "Early Nap"]
    tab.click("Save")
    expect tab.texts(css(".problems li")) == ["52 − 17", "345 − 21"]
    expect tab.is_visible(
      "These muddles would still get full marks: One and Done, Hungry Zero, Magic Nine."
    )
  })
}

test "suggestions fill out a sheet, and aren't added twice" with test_tabs {
  play(() => {
    _ = set_homework("Week 1", [(9, 4), (73, 28)])
    tab = signed_in("admin").open_tab("/homework")
    tab.click("Edit Week 1")
    tab.click("Remove problem 1")
    tab.click("Add a problem")
    tab.click("Suggest problems")
    tab.click("Save")
    expect tab.texts(css(".problems li"))
      == ["73 − 28", "86 − 32", "468 − 35", "621 − 347", "784 − 250", "602 − 238"]
    expect tab.is_visible("Only a fully grown dragon can get full marks.")
  })
}

test "suggestions go in a fixed order until the sheet is full, and what's still missed is named"
    with test_tabs {
  play(() => {
    _ = set_homework("Week 1", [
      (95, 41), (52, 17), (58, 23), (345, 21), (432, 156), (57, 20), (64, 38), (81, 46), (97, 52),
      (756, 42), (843, 267), (915, 478), (689, 340), (72, 35), (534, 129),
    ])
    tab = signed_in("admin").open_tab("/homework")
    tab.click("Edit Week 1")
    tab.click("Suggest problems")
    expect tab.texts(css(".coverage li")).last()
      == "4 digits gets 20 problems. These muddles would still get full marks: Magic Nine."
    tab.click("Save")
    expect tab.texts(css(".problems li"))[15..]
      == ["86 − 32", "73 − 28", "468 − 35", "621 − 347", "784 − 250"]
  })
}

test "a sheet that can't be done is refused, with the reason" with test_tabs {
  play(() => {
    tab = signed_in("admin").open_tab("/homework/new")
    tab.type("Title", "Week 1")
    type_problem(tab, 1, "17", "52")
    tab.click("Save")
    expect tab.is_visible("Put the bigger number on top.")
    type_problem(tab, 1, "10000", "52")
    tab.click("Save")
    expect tab.is_visible("Use a whole number from 0 to 9999.")
    tab.click("Remove problem 1")
    tab.click("Save")
    expect tab.is_visible("Problems: Set from 1 to 20 problems.")
  })
}

test "a sheet has from 1 to 20 problems" {
  count = each(0, 1, 20, 21)
  problems = List.filled(count, Problem { top: 9, bottom: 4 })
  expect (Problems.of(problems) is not none) == (count is 1 | 20)
}

test "a tutor is asked before a sheet is removed" with test_tabs {
  play(() => {
    _ = (set_homework("Week 1", [(9, 4)]), set_homework("Week 2", [(52, 17)]))
    tab = signed_in("admin").open_tab("/homework")
    tab.click("Remove Week 1")
    tab.click("Cancel")
    expect tab.texts(css("article h2")) == ["Week 2", "Week 1"]
    tab.click("Remove Week 1")
    tab.click(css("dialog .danger"))
    expect tab.texts(css("article h2")) == ["Week 2"]
  })
}

test "a tutor can't overwrite or remove a change of another's that they haven't seen" {
  play(() => {
    (seen, mo, admin) =
      (set_homework("Week 1", [(9, 4)]), invited("mo", :tutor), signed_in("admin"))
    (mos, admins) = (sheet_of("Week 1", [(52, 17)]), sheet_of("Week 1", [(8, 1)]))
    _ = mo.send(Server.homework.update(seen.id, Edit.of(seen.sheet, mos)))
    late_edit = Server.homework.update(seen.id, Edit.of(seen.sheet, admins))
    expect admin.send(late_edit) fails e and e.code == "changed_elsewhere"
    expect admin.send(Server.homework.remove(Seen.of(seen))) fails e
      and e.code == "changed_elsewhere"
    expect newest_sheet(admin).sheet == mos

    mo.send(Server.homework.remove(Seen.of(newest_sheet(mo))))
    expect admin.send(late_edit) fails e and e.message == "That homework has been removed."
  })
}

test "a child can read homework but not change it, and a visitor can't read it" with test_tabs {
  play(() => {
    (seen, ann, easy) =
      (set_homework("Week 1", [(52, 17)]), invited("ann"), sheet_of("Easy", [(1, 0)]))
    expect ann.send(Server.homework.add(easy)) fails e and e.kind is :forbidden
    expect ann.send(Server.homework.update(seen.id, Edit.of(seen.sheet, easy))) fails e
      and e.kind is :forbidden
    expect ann.send(Server.homework.remove(Seen.of(seen))) fails e and e.kind is :forbidden
    expect ann.send(Server.homework.list()) == [seen]
    expect anonymous().send(Server.homework.list()) fails e and e.kind is :signed_out
    expect ann.open_tab("/homework/new").is_visible("This page is only for tutors.")
  })
}

// ## What the child sees

test "the dragon does new homework at once, and again when it's cured" with test_tabs {
  play(() => {
    tab = with_dragon("ann", "Pip", [(7, 3)]).open_tab("/")
    expect tab.is_visible("The tutor hasn't set any homework yet.")
    _ = set_homework("Week 1", [(73, 28), (86, 32), (468, 35)])
    expect becomes_true(15s, () => tab.is_visible("2 of 3 right"))
    expect sums(tab, ".tile")
      == ["73 − 28 = 55, wrong in the ones", "86 − 32 = 54", "468 − 35 = 433"]

    teach_pip(tab, 52, 17, "3'5")
    expect sums(tab, ".tile")
      == ["73 − 28 = 45", "86 − 32 = 44, wrong in the ones", "468 − 35 = 323, wrong in the ones"]
    expect tab.is_visible("1 of 3 right") and tab.count(css(".tile.right")) == 1
  })
}

test "the child watches the homework from the problem that they chose" with test_tabs {
  play(() => {
    _ = set_homework("Week 1", [(9, 4), (12, 5), (8, 1)])
    tab = with_dragon("ann", "Pip", [(7, 3)]).open_tab("/")
    tab.click("Watch 12 − 5, marked wrong")
    for button in ["Next column", "Is it right?"] { tab.click(button) }
    expect tab.is_visible("13 isn't right. It goes wrong in the ones column.")
    for button in ["Next problem", "Is it right?"] { tab.click(button) }
    expect tab.is_visible("7 is right!")
    tab.click("Done")
    expect tab.count(css("dialog")) == 0
  })
}

test "a right answer gets a tick, and a wrong one a cross" with test_tabs {
  play(() => {
    _ = set_homework("Week 1", [(9, 4), (12, 5)])
    tab = with_dragon("ann", "Pip", [(7, 3)]).open_tab("/")
    expect tab.name_of(css(".tile.right")) == "Watch 9 − 4, marked right"

    // An icon has no name on the page, so this goes by how Lucide draws each.
    expect tab.attribute(css(".tile.right .mark path"), "d") == "M20 6 9 17l-5-5"
    cross = tab.attribute(css(".tile:not(.right) .mark path"), "d") else ""
    expect cross.starts_with("M18 6 6 18")
  })
}

test "each sheet has its own score, and full marks don't mean fully grown" with test_tabs {
  play(() => {
    _ = (set_homework("Week 1", [(52, 17), (9, 4)]), set_homework("Week 2", [(58, 23)]))
    tab = with_dragon("ann", "Pip", [(7, 3)]).open_tab("/")
    expect tab.texts(css(".sheet .title")) == ["Week 2", "Week 1"]
    expect tab.texts(css(".sheet .score")) == ["1 of 1 right", "1 of 2 right"]
    expect tab.is_visible("Full marks! But Pip has a muddle that these problems don't show.")
  })
}

test "a double click removes one problem from a sheet" with test_tabs {
  play(() => {
    seen = set_homework("Week 1", [(9, 4), (52, 17), (80, 3)])
    tab = signed_in("admin").open_tab("/homework/{seen.id}")
    tab.double_click("Remove problem 1")
    tab.click("Save")
    expect tab.texts(css(".problems li")) == ["52 − 17", "80 − 3"]
  })
}
