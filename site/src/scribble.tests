test "a problem is two numbers that fit, with the bigger first" {
  expect read_problem(" 52", "017") == :problem(Problem { top: 52, bottom: 17 })
  expect read_problem("0", "0") == :problem(Problem { top: 0, bottom: 0 })
  expect read_problem("52", " ") is :unfinished
  expect read_problem("17", "52") == :unusable("Put the bigger number first.")
  expect read_problem(each("10000", "-5", "5.5", "five"), "1")
    == :unusable("Use whole numbers from 0 to 9999.")
}

test "only the front of an answer may be blank" {
  expect Scribble {}.gap() == some(:ones)
  expect Scribble { digits: [5, none, none, none] }.gap() is none
  expect Scribble { digits: [5, none, 0, none] }.gap() == some(:tens)
}

test "a new digit replaces the old, and anything else is ignored" {
  var scribble = Scribble { digits: [5, none, none, none] }
  scribble.write(:ones, each("57", "75", "7x"))
  expect scribble.digits[0] == 7
  scribble.write(:ones, "")
  expect scribble.digits[0] is none
}
