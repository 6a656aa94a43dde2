// A subtraction, drawn in columns as it would be on paper.
import ../../share/methods { Method }
import ../../share/subtraction { Example, Place, Problem }

// The columns, with their borrows. `answer` draws what's under the line, and `above` what's over
// each column. `conjures_nine` is for a dragon that thinks that a 0 can lend by itself.
pub view Columns(
  example: Example,
  marked: Place? = none,
  active: Place? = none,
  conjures_nine: Bool = false,
  above: view(Place),
  answer: view(Place),
  ...div,
) {
  live problem = example.problem

  // The ones come first, so that the Tab key goes the way that the sum is worked.
  <div class="sum" ...>
    for place in @problem.places() {
      rewritten = rewritten_top(example, place, conjures_nine)
      <div class="place {place.name}" class.marked={marked == place} class.active={active == place}>
        above(place)
        <span class="rewritten">{rewritten else ""}</span>
        <span class="top" class.struck={rewritten is not none}>
          "{place.digit_of(@problem.top)}"
        </span>
        <span class="bottom">
          if place.is_in(@problem.bottom) { "{place.digit_of(@problem.bottom)}" }
        </span>
        <span class="answer">answer(place)</span>
      </div>
    }
    <span class="minus" aria-hidden="true">"−"</span>
  </div>
}

// What's written over a top digit that has lent or borrowed.
fn rewritten_top(example: Example, place: Place, conjures_nine: Bool) -> Text? {
  // It's the digit that the column is marked by, and that the dragon speaks of.
  spec on_top = example.on_top(place) + (if example.working.at(place).borrows { 10 } else { 0 })
  claim (result is none) == (on_top == place.digit_of(example.problem.top))
  claim if result is some(text) and on_top >= 0 { text == "{on_top}" }

  lends = place.right() is some(neighbor) and example.working.at(neighbor).borrows
  borrows = example.working.at(place).borrows
  if not lends and not borrows { return none }

  top = place.digit_of(example.problem.top) - (if lends { 1 } else { 0 })
  if borrows {
    "{top + 10}"
  } else if top >= 0 {
    "{top}"
  } else if conjures_nine {
    "9"
  } else {
    "?"
  }
}

// A finished example, or with `through`, one that's been worked as far as that column. Its faulty
// column is marked once it's finished.
pub view Sum(example: Example, through: Place? = none, conjures_nine: Bool = false) {
  live shown = Example { ..example, working: example.working.through(through else :thousands) }
  live marked = if through is none { example.fault()?.place } else { none }

  <Columns
    example={@shown}
    marked={@marked}
    active={through}
    conjures_nine={conjures_nine}
    role="img"
    aria-label={if through is none { describe(example, @marked) } else { example.problem.text() }}
  >
    view answer(place) {
      // A 0 at the front of an answer isn't written.
      is_reached = Int(place) <= Int(through else :thousands)
      if is_reached and place.is_in(example.working.answer()) { "{@shown.working.at(place).digit}" }
    }
  </Columns>
}

// A problem as a dragon with this method works it.
pub view DragonSum(method: Method, problem: Problem, through: Place? = none) {
  <Sum example={method.work(problem)} through={through} conjures_nine={method is :zero_lends}/>
}

fn describe(example: Example, marked: Place?) -> Text {
  equation = "{example.problem.text()} = {example.working.answer()}"
  if marked is some(place) { "{equation}, wrong in the {place.name}" } else { equation }
}
