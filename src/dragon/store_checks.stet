// What `State.rules` asks of a dragon each time that it's saved over an earlier one.
part of dragon

pub fn Dragon.remembers_all_of(self, earlier: Dragon) -> Bool {
  // The store's rule that a dragon never forgets is only as strong as this.
  claim result == every index, lesson in earlier.lessons {
    @lessons.get(index) is some(kept) and kept.example == lesson.example and kept.at == lesson.at
  }

  if earlier.lessons.size > @lessons.size { return false }
  for index, lesson in earlier.lessons {
    if @lessons[index].example != lesson.example or @lessons[index].at != lesson.at { return false }
  }

  true
}

// Whether each card that has been rubbed out since then cured nothing.
pub fn Dragon.keeps_cure_cards_of(self, earlier: Dragon) -> Bool {
  // The store's rule that a cure is never rubbed out is only as strong as this.
  claim result == every index, lesson in @lessons {
    if lesson.is_rubbed_out and earlier.lessons.get(index)?.is_rubbed_out != true {
      @cure_by(index) is none
    }
  }

  for index, lesson in @lessons {
    is_newly_gone = lesson.is_rubbed_out and earlier.lessons.get(index)?.is_rubbed_out != true
    if is_newly_gone and @is_cure(index) { return false }
  }

  true
}
