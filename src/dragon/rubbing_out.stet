// Taking a card from the notebook, and putting it back.
part of dragon

pub type CantRubOut = not_accepted | cure

// A dragon accepts an example only once, so the example says which card is meant.
pub fn Dragon.rub_out(edit self, example: Example) {
  claim never panics
  claim succeeds == (old self).found_nothing_new_in(example)
  claim if fails { identical(self, old self) }
  claim if succeeds {
    @differs_only_in_card(old self, example, is_rubbed_out: true)
  }

  // No muddle comes back, and a child loses no cure and no card of one.
  claim @method() == (old self).method()
  claim every index in 0..@lessons.size { @cure_by(index) == (old self).cure_by(index) }
  claim every index, lesson in old @lessons {
    (old self).cure_by(index) is none or @lessons[index] == lesson
  }

  // The tutor isn't led to think that the child has been at work.
  claim @last_active() == (old self).last_active()

  index = @lessons.find_where(lesson => lesson.example == example) else fail CantRubOut.not_accepted
  if @is_cure(index) { fail CantRubOut.cure }
  spec earlier = self
  @set_card(example, is_rubbed_out: true)
  prove every count in 0..=@lessons.size {
    @method_after(count) == earlier.method_after(count)
  } by {
    @goes_by_examples_alone(earlier, count)
  }
}

fn Dragon.set_card(edit self, example: Example, is_rubbed_out: Bool) {
  claim @differs_only_in_card(old self, example, is_rubbed_out)

  for edit lesson in @lessons {
    if lesson.example == example { lesson.is_rubbed_out = is_rubbed_out }
  }
}
