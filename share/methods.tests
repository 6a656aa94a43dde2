import ./subtraction { Number, written }

test "each muddle goes wrong in its own way" {
  expect Method.adds.reproduces(written(58, 23, "71"))
  expect Method.flips.reproduces(written(52, 17, "45"))
  expect Method.flips.reproduces(written(503, 127, "424"))
  expect Method.always_borrows.reproduces(written(58, 23, "2'5"))
  expect Method.always_borrows.reproduces(written(15, 12, "'3"))
  expect Method.stops_early.reproduces(written(345, 21, "24"))
  expect Method.borrows_once.reproduces(written(432, 156, "30'6"))
  expect Method.borrows_once.reproduces(written(4_382, 1_756, "302'6"))
  expect Method.zero_gobbles.reproduces(written(57, 20, "30"))
  expect Method.zero_gobbles.reproduces(written(503, 107, "3'0'6"))
  expect Method.zero_lends.reproduces(written(503, 127, "47'6"))
  expect Method.correct.reproduces(written(503, 127, "3'7'6"))
}

test "a muddle gets a problem right if that doesn't touch on it" {
  expect Method.adds.reproduces(written(42, 0, "42"))
  expect Method.flips.reproduces(written(58, 23, "35"))
  expect Method.always_borrows.reproduces(written(432, 156, "2'7'6"))
  expect Method.stops_early.reproduces(written(12, 5, "'7"))
  expect Method.borrows_once.reproduces(written(438, 156, "2'82"))
  expect Method.zero_gobbles.reproduces(written(345, 21, "324"))
  expect Method.zero_lends.reproduces(written(508, 127, "3'81"))
}

test "a method doesn't reproduce an example that has the same answer but other borrows" {
  expect not Method.always_borrows.reproduces(written(15, 12, "3"))
}

test "the steps are what's written, and nothing is written past the top number" (
  method: Method,
  a: Number,
  b: Number,
) {
  problem = Problem { top: max(a, b), bottom: min(a, b) }
  (steps, working) = (method.steps(problem), method.work(problem).working)
  expect steps.map(step => step.place) == problem.places()
  for place in Place.all {
    expect working.at(place) == (steps.get(Int(place))?.column else Column {})
  }
}
