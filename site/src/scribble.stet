// What a child has written on the slate so far, and how that's read as an example.
import json { Json }
import ../../share/levels { Level }
import ../../share/subtraction { Column, Digit, Number, Place, Problem, Working }

pub data Scribble {
  digits: List<Digit?> = [none, none, none, none],  // by place, starting with the ones
  borrows: List<Bool> = [false, false, false, false],
} where digits.size == 4 and borrows.size == 4

// All that's on the slate: the two numbers as they were typed, and the working for them.
pub data Work { top: Text = "", bottom: Text = "", written: Scribble = Scribble {} }

pub Scribble is Json
pub Work is Json

// A column that's blank counts as 0.
pub fn Scribble.working(self) -> Working {
  claim every place: Place {
    result.at(place).borrows == @borrows[Int(place)]
      and result.at(place).digit == (@digits[Int(place)] else 0)
  }

  Working.by_place(place => {
    Column { borrows: @borrows[Int(place)], digit: @digits[Int(place)] else 0 }
  })
}

// The first column that needs a digit and has none. Those at the front may be left blank.
pub fn Scribble.gap(self) -> Place? {
  front = @digits.find_last_where(digit => digit is not none) else 0
  Place.all.first_where(place => Int(place) <= front and @digits[Int(place)] is none)
}

// Typing in a box that has a digit replaces it, whichever side of it the caret was.
pub fn Scribble.write(edit self, place: Place, typed: Str) {
  var digits = typed.bytes.filter_map(byte => Digit.of(Int(byte) - '0'))
  if digits.size > 1 and @digits[Int(place)] == digits[digits.size - 1] { _ = digits.pop() }
  @digits[Int(place)] = digits.last()
}

pub type Reading = unfinished | too_big | unusable(advice: Text) | problem(Problem)

pub fn read_problem(top_text: Str, bottom_text: Str, level: Level) -> Reading {
  claim if result is :problem(problem) { level.allows(problem) }

  if is_too_big(top_text, level) or is_too_big(bottom_text, level) { return :too_big }
  if top_text.is_blank() or bottom_text.is_blank() { return :unfinished }
  (some(top), some(bottom)) = (read_number(top_text), read_number(bottom_text))
    else return :unusable("Use whole numbers from 0 to {level.max_number}.")
  if bottom > top { return :unusable("Put the bigger number first.") }
  :problem(Problem { top, bottom })
}

fn is_too_big(text: Str, level: Level) -> Bool {
  text.trim().to_int() is some(number) and number > level.max_number
}

fn read_number(text: Str) -> Number? { Number.of(try text.trim().to_int()) }
