import test_tabs { BrowserTab, css }
import server/scenarios { TestClient, anonymous }
import ../share/subtraction { written }
import ./den
import ./main { play }
import ./people
import ./support/accounts { id_of, invited, signed_in }
import ./support/class { set_homework, with_dragon }
import ./support/pages { says, sums, teach_pip }

with scenarios

// Pip is cured of two muddles, skips a third, and has Early Nap now.
fn ann_after_a_session() -> TestClient {
  ann = with_dragon("ann", "Pip", [(58, 23), (69, 14), (52, 17)])
  _ = ann.send(Server.den.teach(1, written(61, 28, "47")))
  _ = ann.send(Server.den.teach(1, written(90, 30, "50")))
  ann
}

test "a child's notebook has their figures, and what came of each example" with test_tabs {
  play(() => {
    _ = (set_homework("Week 1", [(468, 35), (9, 4)]), set_homework("Week 2", [(73, 28)]))
    tab = ann_after_a_session().open_tab("/")
    tab.click("Notebook")
    expect tab.texts(css(".stats dd")) == ["3 of 7", "2 of 3", "3", "2"]
    expect sums(tab, ".entry") == ["52 − 17 = 35", "69 − 14 = 55", "58 − 23 = 35"]
    expect tab.texts(css(".entry p")) == ["Cured Flip-Flop", "Nothing new", "Cured Plus Muddle"]

    tab.click("Sent back")
    expect sums(tab, ".entry")
      == ["90 − 30 = 50, wrong in the tens", "61 − 28 = 47, wrong in the ones"]
    expect tab.texts(css(".entry p")) == ["Wrong digit in the tens", "The ones had to borrow"]
  })
}

test "a child's notebook only names the muddles that are beaten" with test_tabs {
  play(() => {
    tab = ann_after_a_session().open_tab("/notebook")
    tab.click("Muddles")
    expect tab.texts(css(".muddle:not(.secret) h3"))
      == ["1. Plus Muddle", "2. Flip-Flop", "3. Greedy Borrower"]
    expect tab.texts(css(".standing span:last-child"))[1..5]
      == ["Cured", "Skipped, thanks to an earlier example", "Has it now", "Not met yet"]
  })
}

// Pip is cured of Plus Muddle and has Flip-Flop, which Ann's own slip looks like.
fn ann_with_flip_flop() -> TestClient {
  ann = with_dragon("ann", "Pip", [(6, 2), (9, 4)])
  _ = ann.send(Server.den.teach(1, written(61, 28, "47")))
  ann
}

fn muddle_titles(book: BrowserTab) -> List<Text> {
  book.click(test_tabs.role(:tab, "Muddles"))
  book.texts(css(".muddle h3"))
}

fn expect_six_secret_muddles(book: BrowserTab) {
  titles = muddle_titles(book)
  expect titles.size == 7 and titles[0] == "1. Plus Muddle"
  expect titles[1..].all(title => title == "A secret muddle")
}

test "a tutor is shown the muddles that are secret from the child" with test_tabs {
  play(() => {
    (ann, tutor) = (ann_with_flip_flop(), signed_in("admin"))
    book = tutor.open_tab("/class/{id_of(tutor, "ann")}")
    expect muddle_titles(book) == [
      "1. Plus Muddle", "2. Flip-Flop", "3. Greedy Borrower", "4. Early Nap", "5. One and Done",
      "6. Hungry Zero", "7. Magic Nine",
    ]
    standings = book.texts(css(".standing span:last-child"))
    expect standings[..2] == ["Cured", "Has it now"]
    expect standings.count(standing => standing == "Not met yet") == 5
    expect_six_secret_muddles(ann.open_tab("/notebook"))
  })
}

test "a child who is made a tutor reads their own notebook as before, but can't rub out"
    with test_tabs {
  play(() => {
    (ann, admin) = (ann_with_flip_flop(), signed_in("admin"))
    admin.send(Server.people.set_role(id_of(admin, "ann"), :tutor))
    book = ann.open_tab("/notebook")
    expect book.count(css(".entry")) == 2 and not book.screen().contains("Rub out")
    book.click("Sent back")
    expect book.texts(css(".entry p")) == ["The ones had to borrow"]
    expect_six_secret_muddles(book)
  })
}

test "the tutor sees the dragon's muddle and homework, and the child's own muddle" with test_tabs {
  play(() => {
    (_, _, tutor) = (ann_after_a_session(), set_homework("Week 1", [(468, 35)]), signed_in("admin"))
    tab = tutor.open_tab("/class/{id_of(tutor, "ann")}")
    expect tab.is_visible("Its muddle now: Early Nap")
    tab.click("Sent back")
    expect tab.texts(css(".entry .warning")) == ["Looks like Flip-Flop"]
    tab.click(test_tabs.role(:tab, "Homework"))
    expect sums(tab, ".tile") == ["468 − 35 = 33, wrong in the hundreds"]
  })
}

test "a grown dragon's notebook is kept when a new egg hatches" with test_tabs {
  play(() => {
    ann = with_dragon("ann", "Pip", [(5_403, 107)])
    ann.send(Server.den.hatch(:sky, "Zog"))
    tab = ann.open_tab("/notebook")
    expect tab.is_visible("Zog's notebook")
      and tab.is_visible("No examples have been accepted yet.")
    tab.click("1. Pip")
    expect tab.is_visible("Pip's notebook") and sums(tab, ".entry") == ["5403 − 107 = 5296"]
  })
}

test "another child or a visitor can't read a notebook, or tell that there is one" {
  play(() => {
    (_, bo, _, tutor) = (ann_after_a_session(), invited("bo"), invited("cy"), signed_in("admin"))
    for child in ["ann", "cy"] {
      reading = Server.notebook.read(id_of(tutor, child), each(none, some(1)))
      expect bo.send(reading) fails e and e.message == "There's no notebook here."
      expect anonymous().send(reading) fails e and e.kind is :signed_out
    }

    expect bo.send(Server.notebook.read(none, none)) fails e
      and e.message == "Hatch your egg first."
  })
}

test "a full notebook shows every example, and the latest that were sent back" with test_tabs {
  set_time_limit(120s)
  play(() => {
    ann = with_dragon("ann", "Pip", List.filled_by(200, i => (9_000 + i, 0)))
    for top in 10..42 { _ = ann.send(Server.den.teach(1, written(top, 1, "0"))) }
    tab = ann.open_tab("/")
    teach_pip(tab, 9, 0, "9")
    expect says(tab, "my notebook is full")
    tab.click("Notebook")
    expect tab.count(css(".entry")) == 200
    tab.click("Sent back")
    expect tab.is_visible("These are the latest 30 of 32.")

    // The notebook now looks as if it had room.
    ann.send(Server.den.rub_out(1, written(9_000, 0, "9000")))
    tab.visit("/")
    teach_pip(tab, 9, 0, "9")
    expect says(tab, "my head is full, as I still remember the ones you rubbed out")
  })
}

test "a slip that two muddles would write is put down to either" with test_tabs {
  play(() => {
    (ann, tutor) = (with_dragon("ann", "Pip"), signed_in("admin"))
    _ = ann.send(Server.den.teach(1, written(40, 6, "46")))
    tab = tutor.open_tab("/class/{id_of(tutor, "ann")}")
    tab.click("Sent back")
    expect tab.texts(css(".entry .warning")) == ["Looks like Plus Muddle or Flip-Flop"]
  })
}
