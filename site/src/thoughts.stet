// What a dragon says to itself as it works a column. This is how a child finds out its muddle.
import ../../share/methods { Step }

pub fn thought(step: Step) -> Text {
  if not step.has_lent or step.move is :stops { return reasoning(step) }
  if step.top < 0 { return "This 0 has to lend one. {reasoning(step)}" }
  "I lent one, so {step.top + 1} is now {step.top}. {reasoning(step)}"
}

fn reasoning(step: Step) -> Text {
  (top, bottom, digit) = (step.top, step.bottom, step.column.digit)
  match step.move {
    :takes_away => "{top} − {bottom} is {digit}."
    :borrows if top < 0 => "It borrows first, lends, and has 9 left. 9 − {bottom} is {digit}."
    :borrows => "I can't take {bottom} from {top}, so I borrow. {top + 10} − {bottom} is {digit}."
    :adds if top + bottom > 9 =>
      "{top} and {bottom} make {top + bottom}. I only have room for the {digit}."
    :adds => "{top} and {bottom} make {digit}."
    :flips => "I can't do {top} − {bottom}, so I'll flip it! {bottom} − {top} is {digit}."
    :borrows_anyway => "I always borrow! {top + 10} − {bottom} is {top + 10 - bottom}. I only have room for the {digit}."
    :stops => "There's nothing left underneath, so I must be finished. Nap time!"
    :gives_up => "There isn't enough on top, but I've borrowed once already. I'll call it 0."
    :gobbles if top < 0 =>
      "It borrows, and has 9 left. But the 0 underneath gobbles that up, so I get 0."
    :gobbles => "The 0 underneath gobbles up the {top}, so I get 0."
    :conjures_nine => "Abracadabra! It turns into a 9 all by itself. 9 − {bottom} is {digit}."
    :runs_out => "There isn't enough on top, and there's nobody to borrow from. I'll call it 0."
  }
}
