// Column subtraction as it's written on paper, and how to mark it.

pub const max_number = 9_999

pub type Number = Int where 0 <= it <= max_number, "Use a whole number from 0 to 9999."
pub type Digit = Int where 0 <= it <= 9

pub data Problem { top: Number, bottom: Number }
  where bottom <= top, "Put the bigger number on top."

pub fn Problem.text(self) -> Text { "{@top} − {@bottom}" }

// The columns, in the order that they're worked.
pub type Place = ones | tens | hundreds | thousands

pub table Place.worth(self) -> Int {
  :ones      => 1
  :tens      => 10
  :hundreds  => 100
  :thousands => 1_000
}

pub table Place.left(self) -> Place? {
  :ones      => :tens
  :tens      => :hundreds
  :hundreds  => :thousands
  :thousands => none
}

pub table Place.right(self) -> Place? {
  :ones      => none
  :tens      => :ones
  :hundreds  => :tens
  :thousands => :hundreds
}

// This is 0 to the left of the number's first digit.
pub table Place.digit_of(self, number: Number) -> Digit {
  :ones      | _ => number % 10
  :tens      | _ => number / 10 % 10
  :hundreds  | _ => number / 100 % 10
  :thousands | _ => number / 1_000
}

pub proof fn digits_make_up(number: Number) {
  claim number
    == 1_000 * Place.thousands.digit_of(number)
      + 100 * Place.hundreds.digit_of(number)
      + 10 * Place.tens.digit_of(number)
      + Place.ones.digit_of(number)
}

// Whether the number is long enough to have a digit written here.
pub fn Place.is_in(self, number: Number) -> Bool {
  claim result
    == (self is :ones
      or any place: Place { Int(place) >= Int(self) and place.digit_of(number) > 0 })

  self is :ones or number >= @worth()
}

// The columns that the problem has, starting with the ones.
pub fn Problem.places(self) -> List<Place> { Place.all.filter(place => place.is_in(@top)) }

// Whether the column has a neighbor to its left, which it could borrow from.
pub fn Problem.has_lender(self, place: Place) -> Bool {
  claim result == (place.left() is some(neighbor) and neighbor.is_in(@top))

  @top >= place.worth() * 10
}

// What's written for one column: whether it borrows from its left, and the answer's digit.
pub data Column { borrows: Bool = false, digit: Digit = 0 }

// All that's written to solve a problem. A column that's left blank has its default.
pub data Working {
  ones: Column = Column {},
  tens: Column = Column {},
  hundreds: Column = Column {},
  thousands: Column = Column {},
}

pub fn Working.by_place(column: fn(Place) -> Column) -> Working {
  Working {
    ones: column(:ones),
    tens: column(:tens),
    hundreds: column(:hundreds),
    thousands: column(:thousands),
  }
}

pub fn Working.at(self, place: Place) -> Column {
  match place {
    :ones => @ones
    :tens => @tens
    :hundreds => @hundreds
    :thousands => @thousands
  }
}

// The working as it stood when that column had just been done.
pub fn Working.through(self, last: Place) -> Working {
  claim every place: Place {
    result.at(place) == if Int(place) <= Int(last) { @at(place) } else { Column {} }
  }

  Working.by_place(place => if Int(place) <= Int(last) { @at(place) } else { Column {} })
}

pub fn Working.answer(self) -> Number {
  @thousands.digit * 1_000 + @hundreds.digit * 100 + @tens.digit * 10 + @ones.digit
}

// This goes by plain arithmetic, and not column by column as a dragon does, so that each can be
// checked against the other. A column has to borrow if the top number's digits up to there make
// less than the bottom number's do.
pub fn Problem.right_working(self) -> Working {
  claim result.answer() == @top - @bottom

  difference = @top - @bottom
  Working {
    ones: Column { borrows: @top % 10 < @bottom % 10, digit: Place.ones.digit_of(difference) },
    tens: Column { borrows: @top % 100 < @bottom % 100, digit: Place.tens.digit_of(difference) },
    hundreds: Column {
      borrows: @top % 1_000 < @bottom % 1_000,
      digit: Place.hundreds.digit_of(difference),
    },
    thousands: Column { digit: Place.thousands.digit_of(difference) },
  }
}

// A problem and someone's working for it, which may be wrong.
pub data Example { problem: Problem, working: Working }

pub fn Problem.solved(self) -> Example { Example { problem: self, working: @right_working() } }

// A column's top digit as it stands on the paper, once it has lent to its right.
pub spec fn Example.on_top(self, place: Place) -> Int {
  has_lent = place.right() is some(neighbor) and @working.at(neighbor).borrows
  place.digit_of(@problem.top) - (if has_lent { 1 } else { 0 })
}

spec fn Example.has_enough(self, place: Place) -> Bool {
  @on_top(place) >= place.digit_of(@problem.bottom)
}

// This is how a teacher checks a column, from just what's on the paper.
pub spec fn Example.works_out(self, place: Place) -> Bool {
  column = @working.at(place)
  borrowed = if column.borrows { 10 } else { 0 }
  @on_top(place) + borrowed - place.digit_of(@problem.bottom) == column.digit
}

pub fn Example.is_right(self) -> Bool {
  claim result
    == (@works_out(:ones)
      and @works_out(:tens)
      and @works_out(:hundreds)
      and @works_out(:thousands))

  @working == @problem.right_working()
}

// Whether it could have been written on the slate, which only has the top number's columns, and no
// Borrow button on the leftmost.
pub spec fn Example.fits_slate(self) -> Bool {
  every place: Place {
    (place.is_in(@problem.top) or @working.at(place).digit == 0)
      and (@problem.has_lender(place) or not @working.at(place).borrows)
  }
}

pub type FaultKind = missing_borrow | needless_borrow | wrong_digit
pub data Fault { place: Place, kind: FaultKind }

// The first column that goes wrong, counting from the ones. Those to its left depend on it, so they
// aren't judged yet.
pub fn Example.fault(self) -> Fault? {
  claim never panics
  claim (result is none) == @is_right()

  // The marked column really is wrong, and every column before it is right.
  claim if result is some(fault) {
    @working.at(fault.place) != @problem.right_working().at(fault.place) and every earlier: Place {
      Int(earlier) >= Int(fault.place)
        or @working.at(earlier) == @problem.right_working().at(earlier)
    }
  }

  // The kind chooses the dragon's advice, which has to be true of what the child sees.
  claim if result is some(Fault { place, kind }) {
    match kind {
      :missing_borrow => not @has_enough(place) and not @working.at(place).borrows
      :needless_borrow => @has_enough(place) and @working.at(place).borrows
      :wrong_digit => @has_enough(place) != @working.at(place).borrows and not @works_out(place)
    }
  }

  // A child is never sent to a column or a Borrow button that isn't there.
  claim if result is some(fault) and @fits_slate() { fault.place.is_in(@problem.top) }
  claim if result is some(fault) and fault.kind is :missing_borrow {
    @problem.has_lender(fault.place)
  }

  // No wrong answer is ever passed.
  claim if result is none { @working.answer() + @problem.bottom == @problem.top }

  right = @problem.right_working()
  place = try Place.all.first_where(it => @working.at(it) != right.at(it))
  Fault { place, kind: fault_kind(@working.at(place).borrows, right.at(place).borrows) }
}

table fault_kind(borrows: Bool, has_to_borrow: Bool) -> FaultKind {
  false | true  => :missing_borrow
  true  | false => :needless_borrow
  _     | _     => :wrong_digit
}
