test "a 2-digit list has five muddles, and the others have all seven" {
  expect Level.two_digits.muddles() == [:adds, :flips, :always_borrows, :stops_early, :zero_gobbles]
  expect each(Level.three_digits, Level.four_digits).muddles() == muddles
}

test "progress is counted along the level's own list" {
  expect [Method.adds, :stops_early, :zero_gobbles, :correct].map(it => Level.two_digits.beaten(it))
    == [0, 3, 4, 5]
  expect Method.all.map(it => Level.three_digits.beaten(it)) == [0, 1, 2, 3, 4, 5, 6, 7]
}
