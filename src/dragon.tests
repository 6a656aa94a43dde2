import ../share/subtraction { Number, solved, written }

pub fn hatchling(level: Level = :four_digits) -> Dragon {
  Dragon { name: "Pip", color: :moss, hatched_at: Moment.epoch(), level }
}

fn Dragon.show(edit self, example: Example) -> Outcome { @teach(example, Moment.epoch()) }

test "a dragon can meet every muddle on its list in turn, and be cured of each" {
  level = each(Level.all)
  var pip = hatchling(level: level)
  for muddle in level.muddles() {
    expect pip.method() == muddle
    expect pip.show(level.telltale(muddle).solved()) == :cured(muddle)
  }

  expect pip.is_grown()
}

test "five 2-digit examples grow a 2-digit dragon, and leave any other with One and Done" {
  level = each(Level.all)
  var pip = hatchling(level: level)
  expect pip.show(solved(6, 2)) == :cured(:adds)
  expect pip.show(solved(52, 17)) == :cured(:flips)
  expect pip.show(solved(58, 23)) == :cured(:always_borrows)
  expect pip.show(solved(47, 5)) == :cured(:stops_early)
  outcome = pip.show(solved(57, 20))
  if level is :two_digits {
    expect outcome == :cured(:zero_gobbles) and pip.is_grown()
  } else {
    expect outcome is :accepted and pip.method() is :borrows_once
  }
}

test "one clever example can rule out every muddle" {
  var pip = hatchling()
  expect pip.show(written(5_403, 107, "52'9'6")) == :cured(:adds)
  expect pip.is_grown()
}

test "an early example keeps ruling out a later muddle" {
  var pip = hatchling()
  _ = pip.show(written(58, 23, "35"))
  expect pip.method() is :flips
  _ = pip.show(written(52, 17, "3'5"))
  expect pip.method() is :stops_early
}

test "a right example that fits the muddle is accepted once, and changes nothing" {
  var pip = hatchling()
  _ = pip.show(solved(7, 3))
  expect pip.show(solved(58, 23)) is :accepted
  expect pip.show(solved(58, 23)) is :repeated
  expect pip.method() is :flips and pip.lessons.size == 2 and pip.tries_since_cure == 1
}

test "a wrong example is sent back, even if it's just what the dragon would write" {
  var pip = hatchling()
  expect pip.show(written(5, 3, "8")) == :sent_back(Fault { place: :ones, kind: :wrong_digit })
  expect pip.lessons.is_empty() and pip.slip_count == 1
}

test "only the latest slips are kept, but all of them are counted" {
  var pip = hatchling()
  for top in 100..140 { _ = pip.show(written(top, 1, "0")) }
  expect pip.slip_count == 40 and pip.tries_since_cure == 40
  expect pip.slips.size == 30 and pip.slips[0].example.problem.top == 110
}

test "a dragon whose notebook is full can still be cured" {
  var pip = hatchling()
  for top in 0..200 { expect pip.show(solved(top, 0)) is :accepted }
  expect pip.show(solved(200, 0)) is :no_room
  expect pip.show(solved(7, 3)) == :cured(:adds)
}

test "the history has the method that each run of lessons leads to" (
  pairs: List<(Number, Number)>,
) {
  var pip = hatchling(), seen: List<Method> = [:adds]
  for (a, b) in pairs {
    if pip.show(solved(max(a, b), min(a, b))) is :accepted | :cured(_) { seen.push(pip.method()) }
  }

  expect pip.history() == seen
}

test "a cure starts the count of tries again, and a slip counts as activity" {
  var pip = hatchling()
  _ = pip.teach(written(5, 3, "8"), Moment.epoch() + 1h)
  expect pip.tries_since_cure == 1 and pip.last_active() == Moment.epoch() + 1h
  _ = pip.teach(solved(5, 3), Moment.epoch() + 2h)
  expect pip.tries_since_cure == 0 and pip.last_active() == Moment.epoch() + 2h
}

fn Dragon.rubbed_out(self) -> List<Example> {
  @lessons.filter(lesson => lesson.is_rubbed_out).map(lesson => lesson.example)
}

test "only an example that was accepted and cured nothing can be rubbed out" {
  var pip = hatchling()
  for example in [solved(6, 2), solved(9, 4), solved(8, 3), written(9, 4, "6"), solved(52, 17)] {
    _ = pip.show(example)
  }

  expect pip.rub_out(each(solved(6, 2), solved(52, 17))) fails CantRubOut.cure
  expect pip.rub_out(each(written(9, 4, "6"), solved(7, 1))) fails CantRubOut.not_accepted
  expect pip.rubbed_out().is_empty()
  for _ in 0..2 {
    pip.rub_out(solved(9, 4))
    expect pip.rubbed_out() == [solved(9, 4)]
  }
}

test "an example that's rubbed out still rules out a later muddle" {
  is_early = each(true, false)
  var pip = hatchling()
  _ = pip.show(solved(6, 2))
  expect pip.show(solved(58, 23)) is :accepted  // Only this rules out always borrowing.
  if is_early { pip.rub_out(solved(58, 23)) }
  expect pip.show(solved(52, 17)) == :cured(:flips)
  pip.rub_out(solved(58, 23))
  expect pip.history() == [:adds, :flips, :flips, :stops_early]
}

test "teaching a rubbed-out example rightly undoes the rubbing out, and does nothing else" {
  var pip = hatchling()
  for example in [solved(6, 2), solved(9, 4), solved(8, 3)] { _ = pip.show(example) }
  untouched = copy pip
  pip.rub_out(solved(9, 4))
  expect pip.teach(solved(9, 4), Moment.epoch() + 1h) is :brought_back
  expect pip == untouched and pip.show(solved(9, 4)) is :repeated

  pip.rub_out(solved(9, 4))
  expect pip.show(written(9, 4, "6")) is :sent_back(_)
  expect pip.rubbed_out() == [solved(9, 4)]
}

test "rubbing out makes no room in a full dragon, which still brings a card back" {
  var pip = hatchling()
  for top in 0..200 { _ = pip.show(solved(top, 0)) }
  pip.rub_out(solved(5, 0))
  expect pip.show(solved(200, 0)) is :no_room
  expect pip.show(solved(5, 0)) is :brought_back
}
