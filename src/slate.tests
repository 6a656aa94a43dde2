// Whatever a child does at the slate, it agrees with what the dragon says.
import test_tabs { BrowserTab, css }
import server/scenarios
import ../share/subtraction { Number, Place }
import ./den { with_dragon }
import ./main { play }
import ./teaching { fill_slate, says }

with scenarios, test_tabs

type Attempt = right | missing_borrow | needless_borrow | wrong_digit

table Attempt.writing(self) -> (Number, Number, Str) {
  :right           => (9, 4, "5")
  :missing_borrow  => (503, 127, "47'6")
  :needless_borrow => (58, 23, "2'5")
  :wrong_digit     => (5_803, 2_127, "46'7'6")
}

type Move = teach(Attempt) | write(Attempt) | rub_out_top | ask_for_clue

fn all_moves() -> List<Move> {
  Attempt.all.flat_map(it => [Move.teach(it), :write(it)]) + [:rub_out_top, :ask_for_clue]
}

fn write_out(tab: BrowserTab, attempt: Attempt) {
  (top, bottom, answer) = attempt.writing()
  fill_slate(tab, top, bottom, answer)
}

fn make_move(tab: BrowserTab, move: Move) {
  match move {
    :teach(attempt) => {
      write_out(tab, attempt)
      tab.click("Teach Pip")
    }
    :write(attempt) => write_out(tab, attempt)
    :rub_out_top => tab.type("Top number", "")
    :ask_for_clue => if tab.is_visible("Clue") { tab.click("Clue") }
  }
}

fn expect_advice_fits_slate(tab: BrowserTab) {
  for place in Place.all {
    if not says(tab, "{place.name} column") { continue }
    expect tab.texts(css(".slate .marked .place-name")) == [place.name]
    if says(tab, "Borrow button") { expect tab.is_visible("Borrow for the {place.name}") }
  }
}

test "the dragon only ever speaks of a column that's marked on the slate" {
  set_time_limit(120s)
  attempt = each(Attempt.all)
  play(() => {
    tab = with_dragon("ann", "Pip").open_tab("/")
    for next in all_moves() {
      for move in [Move.teach(attempt), next] {
        make_move(tab, move)
        expect_advice_fits_slate(tab)
      }
    }
  })
}
