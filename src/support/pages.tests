// Works the slate, and reads back what a screen shows.
import test_tabs { BoundingBox, BrowserTab, css }
import ../../share/subtraction { Number, written }

// Fills in the slate. `answer` is as for `written`.
pub fn fill_slate(tab: BrowserTab, top: Number, bottom: Number, answer: Str) {
  example = written(top, bottom, answer)
  tab.type("Top number", "{top}")
  tab.type("Bottom number", "{bottom}")
  for place in example.problem.places() {
    column = example.working.at(place)
    if column.borrows { tab.click("Borrow for the {place.name}") }
    tab.type("Answer in the {place.name}", "{column.digit}")
  }
}

pub fn teach_pip(tab: BrowserTab, top: Number, bottom: Number, answer: Str) {
  fill_slate(tab, top, bottom, answer)
  tab.click("Teach Pip")
}

pub fn says(tab: BrowserTab, words: Str) -> Bool { tab.has_text(css("#speech"), words) }

// Reads back the drawings that are inside `within`, as in "52 − 17 = 45, wrong in the ones".
pub fn sums(tab: BrowserTab, within: Str) -> List<Text> {
  List.filled_by(tab.count(css("{within} .sum")), i => {
    tab.name_of(css("{within}:nth-child({i + 1}) .sum"))
  })
}

pub fn shows_any(tab: BrowserTab, words: [Str]) -> Bool {
  words.any(word => tab.screen().contains(word))
}

// Whether all of `inner` is within `outer`, give or take `slack` pixels.
pub fn holds(outer: BoundingBox, inner: BoundingBox, slack: F64 = 0.0) -> Bool {
  outer.x <= inner.x + slack
    and outer.y <= inner.y + slack
    and inner.x + inner.width <= outer.x + outer.width + slack
    and inner.y + inner.height <= outer.y + outer.height + slack
}

pub fn window_of(width: Int, height: Int) -> BoundingBox {
  BoundingBox { x: 0.0, y: 0.0, width: F64(width), height: F64(height) }
}
