// Who is reading a notebook, which decides what it shows and offers them.
import ../../src/notebook { Notebook }

pub type Reader =
  | child_of_newest   // Its own child, who still teaches this dragon.
  | child_of_earlier  // Its own child, who has hatched another since.
  | former_child      // Its own child, who has been made a tutor since.
  | tutor             // A tutor who came from the class, and is told of every muddle.

pub fn Reader.of_own(book: Notebook, is_tutor: Bool) -> Reader {
  if is_tutor { return :former_child }
  if book.family.last()?.number == book.dragon.number {
    :child_of_newest
  } else {
    :child_of_earlier
  }
}

pub fn Reader.can_rub_out(self) -> Bool { self is :child_of_newest | :child_of_earlier }
