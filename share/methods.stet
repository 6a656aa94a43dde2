// The methods that a dragon can adopt, and how each one works a problem, a digit at a time.
import ./subtraction { Column, Digit, Example, Place, Problem, Working }

// A dragon tries those on its level's list, in order. All but the last are muddles: mistakes that
// children really make. Each is ruled out by a different kind of example, so a dragon can meet them
// one by one.
pub type Method =
  | adds
  | flips
  | always_borrows
  | stops_early
  | borrows_once
  | zero_gobbles
  | zero_lends
  | correct

pub const muddles: List<Method> = Method.all.filter(method => method is not :correct)

// Whether a dragon with this method is fully grown.
pub fn Method.is_grown(self) -> Bool { self is :correct }

// What a dragon does in one column. The right method only uses the first two.
pub type Move =
  | takes_away
  | borrows
  | adds
  | flips
  | borrows_anyway
  | stops
  | gives_up
  | gobbles
  | conjures_nine
  | runs_out

// A column's top digit once it has lent to its right. It's -1 if a 0 has had to lend.
pub type Lent = Int where -1 <= it <= 9

pub data Step { place: Place, move: Move, has_lent: Bool, top: Lent, bottom: Digit, column: Column }

// Whether the step shows this column of the working, with the digits that are on the paper.
spec fn Step.shows(self, example: Example) -> Bool {
  @column == example.working.at(@place)
    and @top == example.on_top(@place)
    and @bottom == @place.digit_of(example.problem.bottom)
    and @has_lent == (@top != @place.digit_of(example.problem.top))
}

// Whether the dragon does what it says. The page chooses its words by the move, in thoughts.stet.
spec fn Step.is_as_told(self, problem: Problem) -> Bool {
  (top, bottom, digit, borrows) = (@top, @bottom, @column.digit, @column.borrows)
  match @move {
    :takes_away => not borrows and digit == top - bottom
    :borrows => borrows and top < bottom and digit == top + 10 - bottom
    :adds => not borrows and top >= 0 and digit == (top + bottom) % 10
    :flips => not borrows and 0 <= top < bottom and digit == bottom - top
    :borrows_anyway => borrows and top >= bottom and digit == top - bottom
    :stops => not borrows and digit == 0 and not @place.is_in(problem.bottom)
    :gives_up => not borrows and digit == 0 and top < bottom and @place is not :ones
    :gobbles => borrows == (top < 0) and digit == 0 and bottom == 0 and @place.is_in(problem.bottom)
    :conjures_nine => not borrows and top < 0 and digit == 9 - bottom
    :runs_out => not borrows and digit == 0 and top < bottom and not problem.has_lender(@place)
  }
}

// The move that gives a muddle away.
spec fn Method.giveaway(self) -> Move? {
  match self {
    :adds => :adds
    :flips => :flips
    :always_borrows => :borrows_anyway
    :stops_early => :stops
    :borrows_once => :gives_up
    :zero_gobbles => :gobbles
    :zero_lends => :conjures_nine
    :correct => none
  }
}

// One step for each of the four places, starting with the ones.
fn Method.all_steps(self, problem: Problem) -> [Step; 4] {
  ones = @step(problem, :ones, lends: false, has_borrowed: false)
  var has_borrowed = ones.column.borrows
  tens = @step(problem, :tens, lends: ones.column.borrows, has_borrowed: has_borrowed)
  has_borrowed = has_borrowed or tens.column.borrows
  hundreds = @step(problem, :hundreds, lends: tens.column.borrows, has_borrowed: has_borrowed)
  has_borrowed = has_borrowed or hundreds.column.borrows
  thousands = @step(problem, :thousands, lends: hundreds.column.borrows, has_borrowed: has_borrowed)
  [ones, tens, hundreds, thousands]
}

fn Method.step(self, problem: Problem, place: Place, lends: Bool, has_borrowed: Bool) -> Step {
  top = place.digit_of(problem.top) - (if lends { 1 } else { 0 })
  bottom = place.digit_of(problem.bottom)
  (has_bottom, has_lender) = (place.is_in(problem.bottom), problem.has_lender(place))

  // A muddle has one arm each. Wherever that doesn't apply, the dragon does the right thing.
  move: Move = match self {
    :adds => :adds
    :flips if top < bottom => :flips
    :always_borrows if top >= bottom and has_lender => :borrows_anyway
    :stops_early if not has_bottom => :stops
    :borrows_once if top < bottom and has_borrowed => :gives_up
    :zero_gobbles if has_bottom and bottom == 0 and top != 0 => :gobbles
    :zero_lends if top < 0 => :conjures_nine
    else => if top >= bottom { :takes_away } else if has_lender { :borrows } else { :runs_out }
  }

  Step { place, move, has_lent: lends, top, bottom, column: move.write(top, bottom) }
}

fn Move.write(self, top: Lent, bottom: Digit) -> Column {
  match self {
    :takes_away => Column { digit: top - bottom }
    :borrows | :borrows_anyway => Column { borrows: true, digit: (top + 10 - bottom) % 10 }
    :adds => Column { digit: (top + bottom) % 10 }
    :flips => Column { digit: bottom - top }
    :gobbles => Column { borrows: top < 0, digit: 0 }
    :conjures_nine => Column { digit: 9 - bottom }
    :stops | :gives_up | :runs_out => Column { digit: 0 }
  }
}

// What the dragon does in each of the problem's columns, starting with the ones.
pub fn Method.steps(self, problem: Problem) -> List<Step> {
  claim never panics

  // There's one step for each of the problem's columns, in order.
  claim every place: Place { (Int(place) < result.size) == place.is_in(problem.top) }
  claim result.size <= 4 and every i in 0..result.size { Int(result[i].place) == i }

  // What a child watches is the working that's marked, and that examples are compared with.
  claim every step in result { step.shows(@work(problem)) }
  claim every step in result { step.is_as_told(problem) }

  // In the column that's marked wrong, the dragon speaks of its own muddle.
  claim if @work(problem).fault() is some(fault) { result[Int(fault.place)].move == @giveaway() }

  @all_steps(problem).filter(step => step.place.is_in(problem.top))
}

// What the dragon writes down for a problem.
pub fn Method.work(self, problem: Problem) -> Example {
  claim never panics
  claim result.problem == problem

  // It writes nothing that a child wouldn't see.
  claim result.fits_slate()

  // The last method gets every problem right, with each borrow.
  claim if self is :correct { result.is_right() }
  claim if self is :correct { result.working.answer() == problem.top - problem.bottom }

  [ones, tens, hundreds, thousands] = @all_steps(problem).map(step => step.column) else never
  Example { problem, working: Working { ones, tens, hundreds, thousands } }
}

// What each method writes, as NOTES.md describes it. The other claims take `work` at its word.
pub proof fn each_muddle_is_as_described(method: Method, problem: Problem, place: Place) {
  claim {
    attempt = method.work(problem)
    (column, right) = (attempt.working.at(place), problem.right_working())
    (top, bottom) = (place.digit_of(problem.top), place.digit_of(problem.bottom))
    match method {
      :adds => column == Column { digit: (top + bottom) % 10 }
      :flips => column == Column { digit: (top - bottom).abs() }
      :always_borrows => column.borrows == problem.has_lender(place)
        and column.digit
          == if column.borrows {
            (attempt.on_top(place) + 10 - bottom) % 10
          } else {
            max(attempt.on_top(place) - bottom, 0)
          }
      :stops_early => column
        == if place.is_in(problem.bottom) { right.at(place) } else { Column {} }
      :borrows_once => {
        has_borrowed = any earlier: Place {
          Int(earlier) < Int(place) and right.at(earlier).borrows
        }

        column
          == if has_borrowed {
            Column { digit: max(attempt.on_top(place) - bottom, 0) }
          } else {
            right.at(place)
          }
      }
      :zero_gobbles => column.borrows == right.at(place).borrows
        and column.digit
          == if place.is_in(problem.bottom) and bottom == 0 { 0 } else { right.at(place).digit }
      :zero_lends => if attempt.on_top(place) < 0 {
        column == Column { digit: 9 - bottom }
      } else {
        attempt.works_out(place)
      }
      :correct => attempt.works_out(place)
    }
  }
}

pub fn Method.reproduces(self, example: Example) -> Bool { @work(example.problem) == example }

// This is how homework is marked.
pub fn Method.solves(self, problem: Problem) -> Bool {
  claim result == @reproduces(problem.solved())
  claim if result {
    @work(problem).working.answer() == problem.top - problem.bottom
  }

  @work(problem).is_right()
}
