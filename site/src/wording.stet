// What the game says about each method, and about a faulty column.
import ../../share/levels { Level }
import ../../share/methods { Method, muddles }
import ../../share/subtraction { Example, Fault, Place, Problem }

pub table title(method: Method) -> Str {
  :adds           => "Plus Muddle"
  :flips          => "Flip-Flop"
  :always_borrows => "Greedy Borrower"
  :stops_early    => "Early Nap"
  :borrows_once   => "One and Done"
  :zero_gobbles   => "Hungry Zero"
  :zero_lends     => "Magic Nine"
  :correct        => "Fully grown"
}

// What the dragon says when it's cured of this.
pub table realization(method: Method) -> Str {
  :adds           => "Oh! That little line means take away, not add!"
  :flips          => "Oh! I can't just flip the digits. I have to borrow!"
  :always_borrows => "Oh! I only borrow when the top digit is too small!"
  :stops_early    => "Oh! I have to keep going until the top number runs out!"
  :borrows_once   => "Oh! I can borrow as many times as I need to!"
  :zero_gobbles   => "Oh! Taking away 0 leaves the digit just as it was!"
  :zero_lends     => "Oh! A 0 has to borrow before it can lend!"
  :correct        => ""
}

// This says where to look, and doesn't give the digit away.
pub fn advice(fault: Fault) -> Text {
  match fault.kind {
    :missing_borrow =>
      "The {fault.place.name} column doesn't have enough on top. Try its Borrow button!"
    :needless_borrow => "The {fault.place.name} column has enough on top. Does it need to borrow?"
    :wrong_digit => "The digit in the {fault.place.name} column doesn't work out. Can you check it?"
  }
}

// The first clue, which is the rule that the dragon goes by.
pub table belief(method: Method) -> Str {
  :adds           => "When I see two digits in a column, I add them up."
  :flips          => "I always take the smaller digit from the bigger one."
  :always_borrows => "I borrow in every column that I can, just to be safe."
  :stops_early    => "I stop as soon as the bottom number runs out."
  :borrows_once   => "I'm only allowed to borrow once in each problem."
  :zero_gobbles   => "When I take away 0, there's nothing left."
  :zero_lends     => "When a 0 has to lend, it just turns into a 9."
  :correct        => "I borrow when the top digit is too small, and only then."
}

// The second clue, which is the kind of example that cures it.
pub table remedy(method: Method) -> Str {
  :adds           => "almost any subtraction"
  :flips          => "a problem where a top digit is smaller than the one under it"
  :always_borrows => "a problem with two digits on top that needs no borrowing"
  :stops_early    => "a problem whose bottom number is shorter than its answer"
  :borrows_once   => "a problem that needs two borrows"
  :zero_gobbles   => "a problem with a 0 in the bottom number, under a 2 or more"
  :zero_lends     => "a problem that has to borrow from a 0"
  :correct        => "anything"
}

// This is `remedy`, read as a child would read it. The first is only "almost" any, so it's left
// out.
spec fn fits_remedy(muddle: Method, problem: Problem) -> Bool {
  (top, bottom, right) = (problem.top, problem.bottom, problem.right_working())
  match muddle {
    :adds | :correct => false
    :flips => any place: Place { place.digit_of(top) < place.digit_of(bottom) }
    :always_borrows => 10 <= top <= 99 and every place: Place { not right.at(place).borrows }
    :stops_early => any place: Place { place.is_in(right.answer()) and not place.is_in(bottom) }
    :borrows_once => any one: Place, other: Place {
      one != other and right.at(one).borrows and right.at(other).borrows
    }
    :zero_gobbles => any place: Place {
      place.is_in(bottom) and place.digit_of(bottom) == 0 and place.digit_of(top) >= 2
    }
    :zero_lends => any place: Place {
      right.at(place).borrows and place.left() is some(lender) and lender.digit_of(top) == 0
    }
  }
}

// A child who follows the clue is never told that the dragon already gets that one right.
pub proof fn each_remedy_works(muddle: Method, problem: Problem) {
  claim if fits_remedy(muddle, problem) { not muddle.solves(problem) }
}

// The second clue can be followed within the level, since the last clue's problem fits it.
pub proof fn each_remedy_can_be_followed(level: Level, muddle: Method) {
  claim if level.has(muddle) and muddle is not (:adds | :correct) {
    fits_remedy(muddle, level.telltale(muddle)) and level.allows(level.telltale(muddle))
  }
}

// This follows a boast about what a grown dragon can do, if there are bigger numbers to come.
pub fn limit(level: Level) -> Text {
  if level is :four_digits { "" } else { ", with numbers up to {level.max_number}" }
}

pub fn fault_label(fault: Fault) -> Text {
  match fault.kind {
    :missing_borrow => "The {fault.place.name} had to borrow"
    :needless_borrow => "The {fault.place.name} didn't have to borrow"
    :wrong_digit => "Wrong digit in the {fault.place.name}"
  }
}

// A child may have the same muddle as a dragon, which a tutor would want to know.
pub fn resemblance(slip: Example) -> Text? {
  alike = muddles.filter(muddle => muddle.reproduces(slip))
  if alike.is_empty() { none } else { "Looks like {alike.map(title).join(" or ")}" }
}

// A child as a tutor is shown them. There's only an `email` for one who has a namesake.
pub fn child(name: Str, email: Text?) -> Text {
  if email is some(address) { "{name} ({address})" } else { name }
}
