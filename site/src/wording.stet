// What the game says about each method, and about a faulty column.
import ../../share/methods { Method }
import ../../share/subtraction { Fault }

pub table title(method: Method) -> Str {
  :adds           => "Plus Muddle"
  :flips          => "Flip-Flop"
  :always_borrows => "Greedy Borrower"
  :stops_early    => "Early Nap"
  :borrows_once   => "One and Done"
  :zero_gobbles   => "Hungry Zero"
  :zero_lends     => "Magic Nine"
  :correct        => "Fully grown"
}

// What the dragon says when it's cured of this.
pub table realization(method: Method) -> Str {
  :adds           => "Oh! That little line means take away, not add!"
  :flips          => "Oh! I can't just flip the digits. I have to borrow!"
  :always_borrows => "Oh! I only borrow when the top digit is too small!"
  :stops_early    => "Oh! I have to keep going until the top number runs out!"
  :borrows_once   => "Oh! I can borrow as many times as I need to!"
  :zero_gobbles   => "Oh! Taking away 0 leaves the digit just as it was!"
  :zero_lends     => "Oh! A 0 has to borrow before it can lend!"
  :correct        => ""
}

// This says where to look, and doesn't give the digit away.
pub fn advice(fault: Fault) -> Text {
  match fault.kind {
    :missing_borrow =>
      "The {fault.place.name} column doesn't have enough on top. Does it need to borrow?"
    :needless_borrow => "The {fault.place.name} column has enough on top. Does it need to borrow?"
    :wrong_digit => "The digit in the {fault.place.name} column doesn't work out. Can you check it?"
  }
}
