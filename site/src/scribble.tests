test "a problem is two numbers that fit, with the bigger first" {
  level = each(Level.all)
  expect read_problem(" 52", "017", level) == :problem(Problem { top: 52, bottom: 17 })
  expect read_problem("0", "0", level) == :problem(Problem { top: 0, bottom: 0 })
  expect read_problem("52", " ", level) is :unfinished
  expect read_problem("17", "52", level) == :unusable("Put the bigger number first.")
  expect read_problem(each("-5", "5.5", "five", "9".repeat(30)), "1", level)
    == :unusable("Use whole numbers from 0 to {level.max_number}.")
}

test "a number above the level is too big, wherever it is and whatever the other is" {
  (level, most) = each((Level.two_digits, 99), (:three_digits, 999), (:four_digits, 9_999))
  expect read_problem("{most}", "{most}", level) == :problem(Problem { top: most, bottom: most })
  (number, other) = (each("{most + 1}", "123456"), each("1", ""))
  expect read_problem(number, other, level) is :too_big
  expect read_problem(other, number, level) is :too_big
}

test "only the front of an answer may be blank" {
  expect Scribble {}.gap() == some(:ones)
  expect Scribble { digits: [5, none, none, none] }.gap() is none
  expect Scribble { digits: [5, none, 0, none] }.gap() == some(:tens)
}

test "a new digit replaces the old, and anything else is ignored" {
  var scribble = Scribble { digits: [5, none, none, none] }
  scribble.write(:ones, each("57", "75", "7x"))
  expect scribble.digits[0] == 7
  scribble.write(:ones, "")
  expect scribble.digits[0] is none
}
