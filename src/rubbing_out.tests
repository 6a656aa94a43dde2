// A child rubs out a "Nothing new" card.
import tasks
import test_tabs { BrowserTab, css }
import server/scenarios { TestClient, anonymous, becomes_true, kill, start, wait }
import ../share/subtraction { solved, written }
import ./den
import ./main { play }
import ./notebook
import ./people
import ./support/accounts { id_of, invited, signed_in }
import ./support/class { dragon_of, set_level, with_dragon }
import ./support/pages { fill_slate, says, sums, teach_pip }

with scenarios

// The first and the last of Pip's four examples are cures.
fn ann_with_four_cards() -> TestClient {
  with_dragon("ann", "Pip", [(6, 2), (9, 4), (8, 3), (52, 17)])
}

fn saved_cards(child: TestClient) -> List<Text> {
  child.send(Server.notebook.read(none, none)).accepted.map(entry => entry.example.problem.text())
}

test "a cure, an example that was sent back and one that was never taught can't be rubbed out" {
  play(() => {
    ann = ann_with_four_cards()
    ann.send(Server.den.rub_out(1, solved(9, 4)))
    slips = [written(7, 3, "5"), written(8, 3, "6")]
    for slip in slips { expect ann.send(Server.den.teach(1, slip)) is :sent_back(_) }

    book = ann.send(Server.notebook.read(none, none))
    for example in slips[..] + [solved(52, 17), solved(6, 2), solved(7, 3), solved(99, 11)] {
      expect ann.send(Server.den.rub_out(1, example)) fails e and e.kind is :invalid
    }

    for number in [-1, 0, 2] {
      expect ann.send(Server.den.rub_out(number, solved(8, 3))) fails e and e.kind is :not_found
    }

    expect ann.send(Server.notebook.read(none, none)) == book
    expect saved_cards(ann) == ["52 − 17", "8 − 3", "6 − 2"]
  })
}

test "nobody else can rub out a child's card, and nor can they once they're a tutor" {
  play(() => {
    (ann, tutor) = (ann_with_four_cards(), signed_in("admin"))
    (book, rubbing) =
      (ann.send(Server.notebook.read(none, none)), Server.den.rub_out(1, solved(8, 3)))
    expect invited("bo").send(rubbing) fails e and e.kind is :not_found
    expect with_dragon("cy", "Zog").send(rubbing) fails e and e.kind is :invalid
    expect tutor.send(rubbing) fails e and e.kind is :forbidden
    expect anonymous().send(rubbing) fails e and e.kind is :signed_out

    // The same call from a child who has that card too takes only their own.
    di = with_dragon("di", "Ash", [(6, 2), (8, 3)])
    di.send(rubbing)
    expect saved_cards(di) == ["6 − 2"]

    tutor.send(Server.people.set_role(id_of(tutor, "ann"), :tutor))
    expect ann.send(rubbing) fails e and e.kind is :forbidden
    expect ann.send(Server.notebook.read(none, none)) == book
  })
}

test "cards that are rubbed out and taught on several devices at once each count once" {
  play(() => {
    ann = ann_with_four_cards()
    ann.send(Server.den.rub_out(1, solved(9, 4)))
    simulate(only: [], () => {
      _ = tasks.map_index(4, i => match i {
        0 => {
          expect ann.send(Server.den.teach(1, solved(9, 4))) is :brought_back
        }
        1 => {
          expect ann.send(Server.den.teach(1, solved(7, 1))) is :accepted
        }
        else => ann.send(Server.den.rub_out(1, solved(8, 3)))
      })

      expect saved_cards(ann) == ["7 − 1", "52 − 17", "9 − 4", "6 − 2"]
      expect (dragon_of(ann).lesson_count, dragon_of(ann).rubbed_out_count) == (4, 1)
    })
  })
}

test "a rubbing out that's sent again late doesn't take a card that has come back" {
  play(() => {
    ann = ann_with_four_cards()
    (same_call, rubbing) =
      (ann.with_header("idempotency-key", "k1"), Server.den.rub_out(1, solved(9, 4)))
    same_call.send(rubbing)
    kill()
    start([])
    expect ann.send(Server.den.teach(1, solved(9, 4))) is :brought_back
    same_call.send(rubbing)
    expect saved_cards(ann) == ["52 − 17", "8 − 3", "9 − 4", "6 − 2"]
  })
}

fn cards(tab: BrowserTab) -> List<Text> { sums(tab, ".entry").map(sum => sum.cut_text(" =").0) }

fn accepted(tab: BrowserTab) -> Text {
  tab.texts(css(".stats div", showing: "Examples accepted"))
    .join("|")
    .replace("Examples accepted", "")
    .trim()
}

fn rub_out(tab: BrowserTab, problem: Str) {
  tab.click("Rub out {problem}")
  tab.click(css("dialog button", text: "Rub out"))
}

test "a child is asked first, and then just that card goes" with test_tabs {
  play(() => {
    tab = ann_with_four_cards().open_tab("/notebook")
    expect tab.texts(css(".entry button")) == ["Rub out", "Rub out"]
    expect tab.is_visible("Rub out 9 − 4") and tab.is_visible("Rub out 8 − 3")
    tab.click("Rub out 9 − 4")
    expect tab.has_text(css("dialog"), "Rub out 9 − 4?")
    tab.click("Cancel")
    expect cards(tab) == ["52 − 17", "8 − 3", "9 − 4", "6 − 2"]
    expect accepted(tab) == "4" and not tab.screen().contains("rubbed out")

    rub_out(tab, "9 − 4")
    expect cards(tab) == ["52 − 17", "8 − 3", "6 − 2"]
    expect tab.texts(css(".entry p")) == ["Cured Flip-Flop", "Nothing new", "Cured Plus Muddle"]
    expect accepted(tab) == "3" and tab.is_visible("1 rubbed out")
    expect tab.is_focused(css(".entries"))
  })
}

test "a tutor's open pages follow, have no button, and are the same after a restart"
    with test_tabs {
  play(() => {
    (ann, tutor) = (ann_with_four_cards(), signed_in("admin"))
    (book, class) = (tutor.open_tab("/class/{id_of(tutor, "ann")}"), tutor.open_tab("/class"))
    expect cards(book).size == 4 and accepted(class) == "4"
    rub_out(ann.open_tab("/notebook"), "9 − 4")
    wait(15s)
    for is_restarted in [false, true] {
      if is_restarted {
        kill()
        start([])
        book.reload()
        class.reload()
      }

      expect cards(book) == ["52 − 17", "8 − 3", "6 − 2"] and book.is_visible("1 rubbed out")
      expect book.count(css(".entry button")) == 0
      expect accepted(book) == "3" and accepted(class) == "3"
      expect class.texts(css("tbody td"))[5] == "3"
    }
  })
}

test "neither of two devices that rub out one card shows an error, and teaching brings one back"
    with test_tabs {
  set_time_limit(120s)
  has_heard = each(false, true)
  play(() => {
    ann = ann_with_four_cards()
    ann.send(Server.den.rub_out(1, solved(9, 4)))
    tabs = [ann.open_tab("/notebook"), signed_in("ann").open_tab("/notebook")]
    for tab in tabs { tab.click("Rub out 8 − 3") }
    for tab in tabs {
      tab.click(css("dialog button", text: "Rub out"))
      if has_heard { wait(15s) }
    }

    wait(1s)
    fresh = ann.open_tab("/notebook")
    expect cards(fresh) == ["52 − 17", "6 − 2"] and fresh.is_visible("2 rubbed out")
    for tab in tabs {
      expect tab.screen().lines()[1..] == fresh.screen().lines()[1..]
    }

    fresh.click("Teach")
    teach_pip(fresh, 9, 4, "5")
    expect says(fresh, "I've put its card back") and fresh.value("Top number") == ""
    wait(15s)
    expect cards(tabs[1]) == ["52 − 17", "9 − 4", "6 − 2"]
    expect tabs[1].texts(css(".entry p"))[1] == "Nothing new"
    expect accepted(tabs[1]) == "3" and tabs[1].is_visible("1 rubbed out")
  })
}

test "neither rubbing out nor bringing back is a try, or makes a child active" with test_tabs {
  play(() => {
    bo = with_dragon("bo", "Pip", [(6, 2), (9, 4), (8, 3), (7, 1)])
    wait(10m)
    (tab, class) = (bo.open_tab("/notebook"), signed_in("admin").open_tab("/class"))
    expect class.texts(css("tbody tr")) == ["bo 4 digits Pip Flip-Flop 4 0 3 tries 10 minutes ago"]
    for problem in ["9 − 4", "8 − 3", "7 − 1"] { rub_out(tab, problem) }
    wait(10s)
    expect class.texts(css("tbody tr")) == ["bo 4 digits Pip Flip-Flop 1 0 3 tries 10 minutes ago"]

    tab.click("Teach")
    teach_pip(tab, 7, 1, "6")
    wait(10s)
    expect class.texts(css("tbody tr")) == ["bo 4 digits Pip Flip-Flop 2 0 3 tries 10 minutes ago"]
  })
}

test "a card goes from a grown dragon's notebook, and stays in the next one's" with test_tabs {
  play(() => {
    cy = with_dragon(
      "cy",
      "Pip",
      [(6, 2), (9, 4), (52, 17), (58, 23), (47, 5), (57, 20)],
      :two_digits,
    )
    cy.send(Server.den.hatch(:sky, "Zog"))
    for example in [solved(6, 2), solved(9, 4)] { _ = cy.send(Server.den.teach(2, example)) }

    tab = cy.open_tab("/notebook")
    tab.click("1. Pip")
    rub_out(tab, "9 − 4")
    expect cards(tab) == ["57 − 20", "47 − 5", "58 − 23", "52 − 17", "6 − 2"]
    expect tab.count(css(".entry .success")) == 5 and tab.is_visible("1 rubbed out")
    tab.click("2. Zog")
    expect cards(tab) == ["9 − 4", "6 − 2"] and not tab.screen().contains("rubbed out")
  })
}

test "the card that was named goes, even if the others move while the question is open"
    with test_tabs {
  play(() => {
    ann = ann_with_four_cards()
    tab = ann.open_tab("/notebook")
    tab.click("Rub out 9 − 4")
    _ = ann.send(Server.den.teach(1, solved(7, 1)))
    expect becomes_true(15s, () => tab.count(css(".entry")) == 5)
    tab.click(css("dialog button", text: "Rub out"))
    expect cards(tab) == ["7 − 1", "52 − 17", "8 − 3", "6 − 2"]
  })
}

test "a question that's open when a new dragon's notebook appears takes no card of that one's"
    with test_tabs {
  play(() => {
    ann = with_dragon("ann", "Pip", [(5_403, 107), (9, 4)])
    tab = ann.open_tab("/notebook")
    tab.click("Rub out 9 − 4")
    ann.send(Server.den.hatch(:sky, "Zog"))
    for example in [solved(6, 2), solved(9, 4)] { _ = ann.send(Server.den.teach(2, example)) }
    wait(15s)
    expect tab.is_visible("Zog's notebook") and tab.count(css("dialog")) == 0
    expect saved_cards(ann) == ["9 − 4", "6 − 2"]
  })
}

test "a dragon whose every card is rubbed out doesn't say that it was never taught" with test_tabs {
  play(() => {
    tab = with_dragon("ann", "Pip", [(5, 0)]).open_tab("/notebook")
    rub_out(tab, "5 − 0")
    expect cards(tab).is_empty() and accepted(tab) == "0" and tab.is_visible("1 rubbed out")
    expect not tab.is_visible("No examples have been accepted yet.")
    tab.click("Teach")
    expect says(tab, "I have a way that fits all your examples")
  })
}

test "there's no button on a card that was sent back, or for a child who's now a tutor"
    with test_tabs {
  play(() => {
    (ann, tutor) = (ann_with_four_cards(), signed_in("admin"))
    _ = ann.send(Server.den.teach(1, written(7, 3, "5")))
    tab = ann.open_tab("/notebook")
    tab.click("Sent back")
    expect tab.count(css(".entry")) == 1 and tab.count(css(".entry button")) == 0

    tutor.send(Server.people.set_role(id_of(tutor, "ann"), :tutor))
    tab.reload()
    expect cards(tab).size == 4 and tab.count(css(".entry button")) == 0
  })
}

test "a card goes even if the reply is lost, or the child turns the page before it comes"
    with test_tabs {
  is_lost = each(true, false)
  play(() => {
    ann = ann_with_four_cards()
    tab = ann.open_tab("/notebook")
    tab.set_network(if is_lost { :lost_reply(1) } else { :late_request(5s) })
    rub_out(tab, "9 − 4")
    tab.click("Sent back")
    tab.set_network(:ok)
    wait(20s)
    tab.click("Accepted")
    expect cards(tab) == ["52 − 17", "8 − 3", "6 − 2"]
    expect tab.screen().lines()[1..] == ann.open_tab("/notebook").screen().lines()[1..]
  })
}

// Presses "Rub out" on 9 − 4, and returns what the question says of it.
fn question(tab: BrowserTab) -> Text {
  tab.click("Rub out 9 − 4")
  tab.texts(css("dialog p")).join("|")
}

fn teach_again(tab: BrowserTab) {
  tab.click("Teach")
  fill_slate(tab, 9, 4, "5")
  tab.click(css(".slate .primary"))
}

test "a way back is only promised for the newest dragon's card" with test_tabs {
  play(() => {
    cy = with_dragon(
      "cy",
      "Pip",
      [(6, 2), (9, 4), (52, 17), (58, 23), (47, 5), (57, 20)],
      :two_digits,
    )
    tab = cy.open_tab("/notebook")
    expect question(tab) == "Pip will still remember it. Teach it again to bring the card back."
    tab.click("Cancel")
    cy.send(Server.den.hatch(:sky, "Zog"))
    for example in [solved(6, 2), solved(9, 4)] { _ = cy.send(Server.den.teach(2, example)) }

    tab.reload()
    tab.click("1. Pip")
    expect question(tab) == "Pip will still remember it, but you can't get this card back."
    tab.click(css("dialog button", text: "Rub out"))
    expect cards(tab).size == 5 and tab.is_visible("1 rubbed out")

    tab.click("2. Zog")
    expect question(tab) == "Zog will still remember it. Teach it again to bring the card back."
    tab.click(css("dialog button", text: "Rub out"))
    expect saved_cards(cy) == ["6 − 2"]
    teach_again(tab)
    expect saved_cards(cy) == ["9 − 4", "6 − 2"]
  })
}

test "no way back is promised for a dragon that was left at a change of level" with test_tabs {
  play(() => {
    di = with_dragon("di", "Ash", [(6, 2), (9, 4)])
    set_level("di", :two_digits)
    di.send(Server.den.hatch(:sky, "Rex"))
    tab = di.open_tab("/notebook")
    tab.click("1. Ash")
    expect question(tab) == "Ash will still remember it, but you can't get this card back."
  })
}

type Turn = nothing | grow | change_level | hatch_when_grown | hatch_at_new_level

// Does it to the child's newest dragon. Any that's hatched gets a "Nothing new" card for 9 − 4.
fn take_turn(ann: TestClient, turn: Turn) {
  newest = dragon_of(ann)
  if turn is :grow | :hatch_when_grown {
    while dragon_of(ann).method is not :correct {
      _ = ann.send(
        Server.den.teach(newest.number, newest.level.telltale(dragon_of(ann).method).solved())
      )
    }
  }

  if turn is :change_level | :hatch_at_new_level {
    set_level("ann", if newest.level is :two_digits { :three_digits } else { :two_digits })
  }

  if turn is :hatch_when_grown | :hatch_at_new_level {
    ann.send(Server.den.hatch(:sky, "Zog"))
    for example in [solved(6, 2), solved(9, 4)] {
      _ = ann.send(Server.den.teach(newest.number + 1, example))
    }
  }
}

test "the question says that a card can come back just if following it brings the card back"
    with test_tabs {
  set_time_limit(120s)
  (first, second) = (each(Turn.all), each(Turn.all))
  play(() => {
    ann = with_dragon("ann", "Pip", [(6, 2), (9, 4)])
    take_turn(ann, first)

    // The second turn is taken on another device, while the first dragon's question is open.
    tab = ann.open_tab("/notebook?dragon=1")
    _ = question(tab)
    take_turn(ann, second)
    wait(15s)
    for number in 1..=dragon_of(ann).number {
      if number > 1 {
        tab.visit("/notebook?dragon={number}")
        _ = question(tab)
      }

      is_promised = tab.has_text(css("dialog"), "Teach it again to bring the card back.")
      is_warned = tab.has_text(css("dialog"), "you can't get this card back.")
      tab.click(css("dialog button", text: "Rub out"))
      expect tab.is_visible("1 rubbed out")
      teach_again(tab)
      is_back = ann.send(Server.notebook.read(none, number)).dragon.rubbed_out_count == 0
      expect (is_promised, is_warned) == (is_back, not is_back)
    }
  })
}
