// The terms that the claims on a dragon use, and then the lemmas. None of this runs.
part of dragon

// Whether it's the first method on the level's list that reproduces every one of the examples.
spec fn is_simplest(method: Method, level: Level, lessons: [Lesson]) -> Bool {
  level.has(method)
    and every lesson in lessons { method.work(lesson.example.problem) == lesson.example }
    and every simpler: Method {
      Int(simpler) >= Int(method)
        or not level.has(simpler)
        or any lesson in lessons { simpler.work(lesson.example.problem) != lesson.example }
    }
}

// The method that it had when it had accepted this many examples.
pub spec fn Dragon.method_after(self, count: Int) -> Method {
  simplest_method(@level, @lessons[..count])
}

// A lesson cured a muddle if the dragon had that at the time, and would have got the lesson wrong.
pub spec fn Dragon.cure_by(self, index: Int) -> Method? {
  method = @method_after(index)
  if method.reproduces(@lessons[index].example) { none } else { method }
}

pub spec fn Dragon.was_cured_of(self, muddle: Method) -> Bool {
  any index in 0..@lessons.size { @cure_by(index) == muddle }
}

// Whether it accepted the example, and that cured nothing. Its card may be gone already.
pub spec fn Dragon.found_nothing_new_in(self, example: Example) -> Bool {
  (any lesson in @lessons { lesson.example == example })
    and every index, lesson in @lessons { lesson.example != example or @cure_by(index) is none }
}

// Whether it's the earlier dragon in every way, but that this example's card is gone or back.
pub spec fn Dragon.differs_only_in_card(
  self,
  earlier: Dragon,
  example: Example,
  is_rubbed_out: Bool,
) -> Bool {
  (@name, @color, @hatched_at, @level)
      == (earlier.name, earlier.color, earlier.hatched_at, earlier.level)
    and @slips == earlier.slips
    and @slip_count == earlier.slip_count
    and @tries_since_cure == earlier.tries_since_cure
    and @lessons.size == earlier.lessons.size
    and every index, lesson in earlier.lessons {
      @lessons[index]
        == if lesson.example == example { Lesson { ..lesson, is_rubbed_out } } else { lesson }
    }
}

// The dragon as `teach` leaves it, and what its child is told. This is for claims, which can't
// edit.
pub fn Dragon.taught(self, example: Example, now: Moment) -> (Dragon, Outcome) {
  var after = copy self
  outcome = after.teach(example, now)
  (after, outcome)
}

// The method changes just when a lesson cures it, and then to one that's later on the list.
pub proof fn Dragon.changes_at_cures(self, index: Int) {
  require 0 <= index < @lessons.size

  claim Int(@method_after(index)) <= Int(@method_after(index + 1))
  claim (@method_after(index) == @method_after(index + 1)) == (@cure_by(index) is none)
}

// A method that it once had is either the one that it has now, or an earlier one that was cured.
pub proof fn Dragon.keeps_or_is_cured(self, count: Int) {
  require 0 <= count <= @lessons.size
  decreases @lessons.size - count

  claim Int(@method_after(count)) <= Int(@method())
  claim @method_after(count) == @method() or @was_cured_of(@method_after(count))

  // Induction, from the latest lesson back.
  if count < @lessons.size { @keeps_or_is_cured(count + 1) }
}

// What a dragon has learned doesn't depend on which cards its notebook shows.
proof fn Dragon.goes_by_examples_alone(self, other: Dragon, count: Int) {
  require @level == other.level and 0 <= count <= @lessons.size and count <= other.lessons.size
  require every index in 0..count { @lessons[index].example == other.lessons[index].example }

  claim @method_after(count) == other.method_after(count)
}

// A child is never stuck for good. The last clue is within the level, and teaching it moves the
// dragon along its list, however full its notebook is. This is only a proof.
pub fn Dragon.grows_by_last_clue(self, now: Moment) -> ProofOnly<Bool> {
  claim result

  if @is_grown() { return proof_only(true) }
  clue = @level.telltale(@method())
  if not @level.allows(clue) { return proof_only(false) }
  (wiser, _) = @taught(clue.solved(), now)
  proof_only(Int(wiser.method()) > Int(@method()))
}
