import ../../share/methods { Method }
import ../../share/subtraction { Number, Problem }

fn said(method: Method, top: Number, bottom: Number, column: Int) -> Text {
  thought(method.steps(Problem { top, bottom })[column])
}

test "a dragon's words give its muddle away, with the digits that it really uses" {
  expect said(:adds, 58, 23, 0) == "8 and 3 make 11. I only have room for the 1."
  expect said(:adds, 58, 23, 1) == "5 and 2 make 7."
  expect said(:flips, 52, 17, 0) == "I can't do 2 − 7, so I'll flip it! 7 − 2 is 5."
  expect said(:always_borrows, 58, 23, 0).contains("18 − 3 is 15. I only have room for the 5.")
  expect said(:always_borrows, 15, 12, 1).contains("nobody to borrow from")
  expect said(:stops_early, 345, 21, 2).contains("I must be finished")
  expect said(:borrows_once, 432, 156, 1).contains("I've borrowed once already")
  expect said(:zero_gobbles, 57, 20, 0) == "The 0 underneath gobbles up the 7, so I get 0."
  expect said(:zero_lends, 503, 127, 1).contains("all by itself. 9 − 2 is 7.")
}

test "a grown dragon explains a borrow across a zero" {
  expect said(:correct, 503, 127, 0) == "I can't take 7 from 3, so I borrow. 13 − 7 is 6."
  expect said(:correct, 503, 127, 1)
    == "This 0 has to lend one. It borrows first, lends, and has 9 left. 9 − 2 is 7."
  expect said(:correct, 503, 127, 2) == "I lent one, so 5 is now 4. 4 − 1 is 3."
}

test "a 0 is only said to have 9 left if it has had to lend" {
  expect said(:correct, 50, 17, 0) == "I can't take 7 from 0, so I borrow. 10 − 7 is 3."
  expect said(:zero_gobbles, 51, 20, 0) == "The 0 underneath gobbles up the 1, so I get 0."
  expect said(:zero_gobbles, 503, 107, 1)
    == "This 0 has to lend one. It borrows, and has 9 left. But the 0 underneath gobbles that up, so I get 0."
}

test "a dragon that has stopped doesn't speak of lending" {
  expect said(:stops_early, 52, 7, 1)
    == "There's nothing left underneath, so I must be finished. Nap time!"
}

// Checks each "8 − 3 is 5" and "8 and 3 make 11", and returns the last number that's said.
fn check_sums(words: Text) -> Int? {
  parts = words.replace(".", " ").replace(",", " ").words().list()
  for i in 0..parts.size - 4 {
    (some(a), some(b), some(c)) =
      (parts[i].to_int(), parts[i + 2].to_int(), parts[i + 4].to_int()) else continue
    if parts[i + 3] == "is" { expect parts[i + 1] == "−" and a - b == c }
    if parts[i + 3] == "make" { expect parts[i + 1] == "and" and a + b == c }
  }

  parts.filter_map(part => part.to_int()).last()
}

test "each sum that a dragon says is true, and it ends on the digit that it writes" {
  method = each(Method.all)

  // These give the tens every pair of digits, both with and without lending.
  for tens in 0..100 {
    for ones in [1, 8] {
      problem = Problem { top: 500 + tens / 10 * 10 + ones, bottom: 105 + tens % 10 * 10 }
      for step in method.steps(problem) { expect check_sums(thought(step)) == step.column.digit }
    }
  }
}
