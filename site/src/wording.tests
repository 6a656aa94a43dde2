import ../../share/methods { muddles }
import ../../share/subtraction { Number, Place, Problem }

// This is `remedy`, read as a child would read it.
fn follows_clue(muddle: Method, problem: Problem) -> Bool {
  (top, bottom) = (problem.top, problem.bottom)
  borrowers = problem.places().filter(place => problem.right_working().at(place).borrows)
  match muddle {
    :adds | :correct => false
    :flips => Place.all.any(place => place.digit_of(top) < place.digit_of(bottom))
    :always_borrows => 10 <= top <= 99 and borrowers.is_empty()
    :stops_early => "{bottom}".size < "{top - bottom}".size
    :borrows_once => borrowers.size >= 2
    :zero_gobbles => Place.all.any(place => {
      place.is_in(bottom) and place.digit_of(bottom) == 0 and place.digit_of(top) > 1
    })
    :zero_lends => borrowers.any(place => place.left()?.digit_of(top) == 0)
  }
}

test "a child who follows a clue cures the muddle" (a: Number, b: Number) {
  problem = Problem { top: max(a, b), bottom: min(a, b) }
  for muddle in muddles {
    expect not (follows_clue(muddle, problem) and muddle.solves(problem))
  }
}
