// How big a child's numbers may be, and the methods that a dragon can adopt with numbers that big.
import ./methods { Method, muddles }
import ./subtraction { Number, Problem }

pub table Level | label: Str | max_number: Number {
  two_digits    | "2 digits" | 99
  three_digits  | "3 digits" | 999
  four_digits   | "4 digits" | 9_999
}

// This is the level of a child until a tutor chooses another.
pub const default_level = Level.four_digits

pub fn Level.allows(self, problem: Problem) -> Bool {
  claim result == match self {
    :two_digits => problem.top <= 99 and problem.bottom <= 99
    :three_digits => problem.top <= 999 and problem.bottom <= 999
    :four_digits => true
  }

  problem.top <= @max_number
}

// Whether the method is on this level's list.
pub table Level.has(self, method: Method) -> Bool {
  :two_digits | :borrows_once or :zero_lends => false
  _           | _                            => true
}

// A list leaves out only the muddles that no problem at its level would show. So a dragon that has
// skipped them gets nothing wrong.
pub proof fn only_harmless_muddles_are_left_out(level: Level, method: Method, problem: Problem) {
  claim if level.allows(problem) and not level.has(method) { method.solves(problem) }
}

pub fn Level.muddles(self) -> List<Method> { muddles.filter(muddle => @has(muddle)) }

// How many of this level's muddles a dragon with the method has left behind.
pub fn Level.beaten(self, method: Method) -> Int {
  @muddles().count(muddle => Int(muddle) < Int(method))
}

// A problem that shows a muddle, so that its right working cures it. Taught in order, these take a
// dragon through every muddle on its list.
pub table Level.telltale(self, method: Method) -> Problem {
  _           | :adds                   => Problem { top: 6, bottom: 2 }
  _           | :flips                  => Problem { top: 52, bottom: 17 }
  _           | :always_borrows         => Problem { top: 58, bottom: 23 }
  :two_digits | :stops_early            => Problem { top: 47, bottom: 5 }
  _           | :stops_early            => Problem { top: 345, bottom: 21 }
  _           | :borrows_once           => Problem { top: 432, bottom: 156 }
  _           | :zero_gobbles           => Problem { top: 57, bottom: 20 }
  _           | :zero_lends or :correct => Problem { top: 503, bottom: 127 }
}

pub proof fn every_muddle_has_a_cure(level: Level, method: Method) {
  claim method.solves(level.telltale(method)) == (method is :correct)
  claim if level.has(method) and method is not :correct { level.allows(level.telltale(method)) }
}
