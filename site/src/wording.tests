import ../../share/subtraction { FaultKind, Number, Place, Problem }

// This is `remedy`, read as a child would read it.
fn follows_clue(muddle: Method, problem: Problem) -> Bool {
  (top, bottom) = (problem.top, problem.bottom)
  borrowers = problem.places().filter(place => problem.right_working().at(place).borrows)
  match muddle {
    :adds | :correct => false
    :flips => Place.all.any(place => place.digit_of(top) < place.digit_of(bottom))
    :always_borrows => 10 <= top <= 99 and borrowers.is_empty()
    :stops_early => "{bottom}".size < "{top - bottom}".size
    :borrows_once => borrowers.size >= 2
    :zero_gobbles => Place.all.any(place => {
      place.is_in(bottom) and place.digit_of(bottom) == 0 and place.digit_of(top) > 1
    })
    :zero_lends => borrowers.any(place => place.left()?.digit_of(top) == 0)
  }
}

test "a child who follows a clue cures the muddle" (a: Number, b: Number) {
  problem = Problem { top: max(a, b), bottom: min(a, b) }
  for muddle in muddles {
    expect not (follows_clue(muddle, problem) and muddle.solves(problem))
  }
}

fn words_for(place: Place, kind: FaultKind) -> (Text, Text) {
  (fault_label(Fault { place, kind }), advice(Fault { place, kind }))
}

test "each kind of fault has its own words, which name the column" {
  place = each(Place.ones, :tens, :hundreds, :thousands)
  expect words_for(place, :missing_borrow)
    == (
      "The {place.name} had to borrow",
      "The {place.name} column doesn't have enough on top. Try its Borrow button!",
    )
  expect words_for(place, :needless_borrow)
    == (
      "The {place.name} didn't have to borrow",
      "The {place.name} column has enough on top. Does it need to borrow?",
    )
  expect words_for(place, :wrong_digit)
    == (
      "Wrong digit in the {place.name}",
      "The digit in the {place.name} column doesn't work out. Can you check it?",
    )
}

test "whichever muddle a child has, the tutor is told of it beside each slip that it causes" {
  muddle = each(muddles)
  for top in 0..120 {
    for bottom in 0..=top {
      slip = muddle.work(Problem { top, bottom })
      if not slip.is_right() { expect resemblance(slip)?.contains(title(muddle)) == true }
    }
  }
}
