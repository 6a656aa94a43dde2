// Whatever a child does at the slate, it agrees with what the dragon says.
import test_tabs { BrowserTab, css }
import server/scenarios { TestClient, becomes_true }
import ../share/subtraction { Number, Place, solved }
import ./den
import ./main { play }
import ./support/class { with_dragon }
import ./support/pages { fill_slate, says }

with scenarios, test_tabs

type Attempt = right | missing_borrow | needless_borrow | wrong_digit

table Attempt.writing(self) -> (Number, Number, Str) {
  :right           => (9, 4, "5")
  :missing_borrow  => (503, 127, "47'6")
  :needless_borrow => (58, 23, "2'5")
  :wrong_digit     => (5_803, 2_127, "46'7'6")
}

type Move =
  | teach(Attempt)
  | write(Attempt)
  | rub_out_top
  | ask_for_clue
  | ask_for_all_clues
  | borrow
  | watch
  | grow_elsewhere

fn all_moves() -> List<Move> {
  Attempt.all.flat_map(it => [Move.teach(it), :write(it)])
    + [:rub_out_top, :ask_for_clue, :ask_for_all_clues, :borrow, :watch, :grow_elsewhere]
}

fn write_out(tab: BrowserTab, attempt: Attempt) {
  (top, bottom, answer) = attempt.writing()
  fill_slate(tab, top, bottom, answer)
}

fn make_move(ann: TestClient, tab: BrowserTab, move: Move) {
  match move {
    :teach(attempt) => {
      write_out(tab, attempt)
      tab.click("Teach Pip")
    }
    :write(attempt) => write_out(tab, attempt)
    :rub_out_top => tab.type("Top number", "")
    :ask_for_clue => if tab.is_visible("Clue") { tab.click("Clue") }
    :ask_for_all_clues => for button in ["Clue", "Bigger clue", "Bigger clue"] {
      if tab.is_visible(button) { tab.click(button) }
    }
    :borrow => if tab.is_visible("Borrow for the ones") { tab.click("Borrow for the ones") }
    :watch => if tab.is_enabled("Let Pip try it") {
      for button in ["Let Pip try it", "Close"] { tab.click(button) }
    }
    :grow_elsewhere => {
      make_move(ann, tab, :ask_for_clue)
      _ = ann.send(Server.den.teach(1, solved(5_403, 107)))
      expect becomes_true(15s, () => tab.is_visible("New egg"))
    }
  }
}

fn expect_advice_fits_slate(tab: BrowserTab) {
  for place in Place.all {
    is_marked = tab.texts(css(".slate .marked .place-name")) == [place.name]
    expect says(tab, "{place.name} column") == is_marked
    if not is_marked { continue }
    if says(tab, "Borrow button") { expect tab.is_visible("Borrow for the {place.name}") }
  }
}

test "the dragon gives advice on a column just while it's marked on the slate" {
  set_time_limit(120s)
  attempt = each(Attempt.all)
  play(() => {
    ann = with_dragon("ann", "Pip")
    tab = ann.open_tab("/")
    for next in all_moves() {
      for move in [Move.teach(attempt), next] {
        make_move(ann, tab, move)
        expect_advice_fits_slate(tab)
      }
    }
  })
}
