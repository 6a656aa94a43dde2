// Reads an example as it would be on paper. In `answer`, a ' before a digit says that its column
// borrows, so 52 − 17 is "3'5".
pub fn written(top: Number, bottom: Number, answer: Str) -> Example {
  var columns = List<Column>(), borrows = false
  for mark in answer.bytes {
    if mark != '\'' {
      columns.insert(0, Column { borrows, digit: Int(mark - '0') })
    }

    borrows = mark == '\''
  }

  columns.grow_by(4, Column {})
  working = Working {
    ones: columns[0],
    tens: columns[1],
    hundreds: columns[2],
    thousands: columns[3],
  }

  Example { problem: Problem { top, bottom }, working }
}

pub fn solved(top: Number, bottom: Number) -> Example { Problem { top, bottom }.solved() }

test "examples that were worked by hand are right" {
  expect written(0, 0, "0").fault() is none
  expect written(58, 23, "35").fault() is none
  expect written(52, 17, "3'5").fault() is none
  expect written(52, 47, "'5").fault() is none
  expect written(545, 248, "2'9'7").fault() is none
  expect written(1_000, 1, "'9'9'9").fault() is none
  expect written(9_999, 9_999, "0").fault() is none
}

test "the first faulty column is marked, with what's wrong there" {
  expect written(52, 17, "45").fault() == Fault { place: :ones, kind: :missing_borrow }
  expect written(52, 17, "4'5").fault() == Fault { place: :tens, kind: :wrong_digit }
  expect written(58, 23, "2'5").fault() == Fault { place: :ones, kind: :needless_borrow }
  expect written(503, 127, "47'6").fault() == Fault { place: :tens, kind: :missing_borrow }
  expect written(5_803, 2_127, "46'7'6").fault()?.place == some(:thousands)
}

test "a right answer isn't enough without its borrows, or with extra marks" {
  expect written(52, 17, "35").fault() == Fault { place: :ones, kind: :missing_borrow }
  expect written(52, 17, "'3'5").fault() == Fault { place: :tens, kind: :needless_borrow }
  expect written(52, 17, "13'5").fault() == Fault { place: :hundreds, kind: :wrong_digit }
}

test "a problem has a column for each digit of its top number" {
  expect Problem { top: 0, bottom: 0 }.places() == [:ones]
  expect Problem { top: 99, bottom: 1 }.places() == [:ones, :tens]
  expect Problem { top: 100, bottom: 1 }.places() == [:ones, :tens, :hundreds]
}
