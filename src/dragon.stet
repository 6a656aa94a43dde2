// A dragon, as it's saved, and how it learns. Its method isn't saved, but is worked out from its
// examples each time, so the two can't disagree.
import ../share/colors { Color }
import ../share/levels { Level }
import ../share/methods { Method }
import ../share/subtraction { Example, Fault }

// These keep one child from filling the server.
const max_lessons = 200
const max_slips = 30

pub type DragonName = Text
  where not it.is_blank() and it.char_count() <= 20, "Choose a name of up to 20 letters."

// An example that the dragon accepted. Rubbing out only takes its card from the notebook. The
// dragon still goes by it, since one that cured nothing may be all that rules out a later muddle.
pub data Lesson { example: Example, at: Moment, is_rubbed_out: Bool = false }
  where example.is_right()

// An example that it sent back.
pub data Slip { example: Example, at: Moment }

pub data Dragon {
  name: DragonName,
  color: Color,
  hatched_at: Moment,
  level: Level = :four_digits,  // for dragons that were saved before there were levels
  lessons: List<Lesson> = [],   // oldest first
  slips: List<Slip> = [],       // only the latest, oldest first
  slip_count: Int = 0,
  tries_since_cure: Int = 0,
} where lessons.all(lesson => level.allows(lesson.example.problem))

// Whether it's the first method on the level's list that reproduces every one of the examples.
spec fn is_simplest(method: Method, level: Level, lessons: [Lesson]) -> Bool {
  level.has(method)
    and every lesson in lessons { method.work(lesson.example.problem) == lesson.example }
    and every simpler: Method {
      Int(simpler) >= Int(method)
        or not level.has(simpler)
        or any lesson in lessons { simpler.work(lesson.example.problem) != lesson.example }
    }
}

fn simplest_method(level: Level, lessons: [Lesson]) -> Method {
  claim never panics
  claim is_simplest(result, level, lessons)

  // There always is one, since every lesson is right, and the last method reproduces those.
  Method.all.first_where(method => {
    level.has(method) and lessons.all(it => method.reproduces(it.example))
  }) else never
}

pub fn Dragon.method(self) -> Method {
  // It's on the level's list and reproduces every example that was accepted, and no method before
  // it on that list does.
  claim @level.has(result)
  claim every lesson in @lessons { result.work(lesson.example.problem) == lesson.example }
  claim every simpler: Method {
    Int(simpler) >= Int(result)
      or not @level.has(simpler)
      or any lesson in @lessons { simpler.work(lesson.example.problem) != lesson.example }
  }

  simplest_method(@level, @lessons)
}

pub fn Dragon.is_grown(self) -> Bool { @method().is_grown() }

// The method that it had when it had accepted this many examples.
pub spec fn Dragon.method_after(self, count: Int) -> Method {
  simplest_method(@level, @lessons[..count])
}

// A lesson cured a muddle if the dragon had that at the time, and would have got the lesson wrong.
pub spec fn Dragon.cure_by(self, index: Int) -> Method? {
  method = @method_after(index)
  if method.reproduces(@lessons[index].example) { none } else { method }
}

pub spec fn Dragon.was_cured_of(self, muddle: Method) -> Bool {
  any index in 0..@lessons.size { @cure_by(index) == muddle }
}

// The method changes just when a lesson cures it, and then to one that's later on the list.
pub proof fn Dragon.changes_at_cures(self, index: Int) {
  require 0 <= index < @lessons.size

  claim Int(@method_after(index)) <= Int(@method_after(index + 1))
  claim (@method_after(index) == @method_after(index + 1)) == (@cure_by(index) is none)
}

// A method that it once had is either the one that it has now, or an earlier one that was cured.
pub proof fn Dragon.keeps_or_is_cured(self, count: Int) {
  require 0 <= count <= @lessons.size
  decreases @lessons.size - count

  claim Int(@method_after(count)) <= Int(@method())
  claim @method_after(count) == @method() or @was_cured_of(@method_after(count))

  // Induction, from the latest lesson back.
  if count < @lessons.size { @keeps_or_is_cured(count + 1) }
}

// The method that it hatched with, and then the one that it had after each lesson.
pub fn Dragon.history(self) -> List<Method> {
  claim result.size == @lessons.size + 1
  claim every count in 0..result.size { result[count] == @method_after(count) }

  var method = simplest_method(@level, []), history: List<Method> = [method]
  for index, lesson in @lessons {
    invariant method == @method_after(index) and history.size == index + 1

    // The method is only looked for again after a cure, since no other lesson changes it.
    proof @changes_at_cures(index)

    if not method.reproduces(lesson.example) {
      method = simplest_method(@level, @lessons[..index + 1])
    }

    history.push(method)
  }

  history
}

pub fn Dragon.remembers_all_of(self, earlier: Dragon) -> Bool {
  // The store's rule that a dragon never forgets is only as strong as this.
  claim result == every index, lesson in earlier.lessons {
    @lessons.get(index) is some(kept) and kept.example == lesson.example and kept.at == lesson.at
  }

  if earlier.lessons.size > @lessons.size { return false }
  for index, lesson in earlier.lessons {
    if @lessons[index].example != lesson.example or @lessons[index].at != lesson.at { return false }
  }

  true
}

fn Dragon.is_cure(self, index: Int) -> Bool {
  require 0 <= index < @lessons.size

  claim result == (@cure_by(index) is not none)

  not simplest_method(@level, @lessons[..index]).reproduces(@lessons[index].example)
}

// Whether each card that has been rubbed out since then cured nothing.
pub fn Dragon.keeps_cure_cards_of(self, earlier: Dragon) -> Bool {
  // The store's rule that a cure is never rubbed out is only as strong as this.
  claim result == every index, lesson in @lessons {
    if lesson.is_rubbed_out and earlier.lessons.get(index)?.is_rubbed_out != true {
      @cure_by(index) is none
    }
  }

  for index, lesson in @lessons {
    is_newly_gone = lesson.is_rubbed_out and earlier.lessons.get(index)?.is_rubbed_out != true
    if is_newly_gone and @is_cure(index) { return false }
  }

  true
}

pub fn Dragon.last_active(self) -> Moment {
  max(@lessons.last()?.at else @hatched_at, @slips.last()?.at else @hatched_at)
}

// What came of an example. One that's `accepted` is right, but the dragon's method already fits it.
// `cured` has the muddle that's gone, and `brought_back` is a repeat of one that was rubbed out.
pub type Outcome = sent_back(Fault) | repeated | brought_back | no_room | accepted | cured(Method)

pub fn Dragon.teach(edit self, example: Example, now: Moment) -> Outcome {
  require @level.allows(example.problem)

  // The other claims say nothing of a call that panics.
  claim never panics except [count_up]

  // Just the wrong examples are sent back, each with its faulty column.
  claim (result is :sent_back(_)) == not example.is_right()
  claim if result is :sent_back(fault) { example.fault() == fault }

  // An example that's accepted is added to the rest, and any other teaches nothing.
  claim if result is :accepted | :cured(_) {
    @lessons == (old @lessons) + [Lesson { example, at: now }]
  } else if result is :brought_back {
    @differs_only_in_card(old self, example, is_rubbed_out: false)
  } else {
    @lessons == old @lessons
  }

  // An example that was rubbed out always gets its card back, however full the notebook is.
  claim (result is :brought_back)
    == any lesson in old @lessons { lesson.example == example and lesson.is_rubbed_out }

  // A right example is only turned down if it's a repeat, or the notebook is full.
  claim if result is :repeated {
    any lesson in @lessons { lesson.example == example }
  }

  claim if result is :no_room { @lessons.size >= 200 }

  // Those two are always turned down, unless they cure it.
  claim if result is :accepted | :no_room {
    every lesson in old @lessons { lesson.example != example }
  }

  claim if result is :accepted { @lessons.size <= 200 }

  // A muddle never comes back, and a right example that shows the muddle always cures it.
  claim Int(@method()) >= Int((old self).method())
  claim (result is :cured(_))
    == (example.is_right() and not (old self).method().reproduces(example))
  claim (result is :cured(_)) == (@method() != (old self).method())

  // The child is told which muddle it was, and the notebook will say the same.
  claim if result is :cured(muddle) {
    muddle == (old self).method() and @cure_by(@lessons.size - 1) == muddle
  }

  claim if result is :accepted { @cure_by(@lessons.size - 1) is none }

  // Every example that's sent back is counted, and the latest 30 are kept.
  claim if result is :sent_back(_) {
    kept = if (old @slips).size >= 30 { (old @slips)[1..] } else { (old @slips)[..] }
    @slips == kept + [Slip { example, at: now }] and @slip_count == old @slip_count + 1
  } else {
    @slips == old @slips and @slip_count == old @slip_count
  }

  // The tutor goes by this count to see who may need help. Whatever the child is told, an example
  // that the dragon hasn't already accepted is a try.
  spec is_new = every lesson in old @lessons { lesson.example != example }
  claim @tries_since_cure
    == if @method() != (old self).method() {
      0
    } else if is_new {
      old @tries_since_cure + 1
    } else {
      old @tries_since_cure
    }

  claim if result is :repeated | :brought_back | :no_room {
    @last_active() == (old self).last_active()
  } else {
    @last_active() >= now
  }

  claim (@name, @color, @hatched_at, @level) == old (@name, @color, @hatched_at, @level)

  if example.fault() is some(fault) {
    @remember_slip(Slip { example, at: now })
    return :sent_back(fault)
  }

  method = @method()
  if not method.reproduces(example) {
    @lessons.push(Lesson { example, at: now })
    @tries_since_cure = 0
    return :cured(method)
  }

  if @lessons.any(lesson => lesson.example == example and lesson.is_rubbed_out) {
    @set_card(example, is_rubbed_out: false)
    return :brought_back
  }

  if @lessons.any(lesson => lesson.example == example) { return :repeated }
  count_up(edit @tries_since_cure)
  if @lessons.size >= max_lessons { return :no_room }
  @lessons.push(Lesson { example, at: now })
  :accepted
}

// The dragon as `teach` leaves it, and what its child is told. This is for claims, which can't
// edit.
pub fn Dragon.taught(self, example: Example, now: Moment) -> (Dragon, Outcome) {
  var pupil = copy self
  outcome = pupil.teach(example, now)
  (pupil, outcome)
}

// A child is never stuck for good. The last clue is within the level, and teaching it moves the
// dragon along its list, however full its notebook is. This is only a proof.
pub fn Dragon.grows_by_last_clue(self, now: Moment) -> ProofOnly<Bool> {
  claim result

  if @is_grown() { return proof_only(true) }
  clue = @level.telltale(@method())
  if not @level.allows(clue) { return proof_only(false) }
  (wiser, _) = @taught(clue.solved(), now)
  proof_only(Int(wiser.method()) > Int(@method()))
}

// Whether it accepted the example, and that cured nothing. Its card may be gone already.
pub spec fn Dragon.found_nothing_new_in(self, example: Example) -> Bool {
  (any lesson in @lessons { lesson.example == example })
    and every index, lesson in @lessons { lesson.example != example or @cure_by(index) is none }
}

// Whether it's the earlier dragon in every way, but that this example's card is gone or back.
pub spec fn Dragon.differs_only_in_card(
  self,
  earlier: Dragon,
  example: Example,
  is_rubbed_out: Bool,
) -> Bool {
  (@name, @color, @hatched_at, @level)
      == (earlier.name, earlier.color, earlier.hatched_at, earlier.level)
    and @slips == earlier.slips
    and @slip_count == earlier.slip_count
    and @tries_since_cure == earlier.tries_since_cure
    and @lessons.size == earlier.lessons.size
    and every index, lesson in earlier.lessons {
      @lessons[index]
        == if lesson.example == example { Lesson { ..lesson, is_rubbed_out } } else { lesson }
    }
}

pub type CantRubOut = not_accepted | cure

// A dragon accepts an example only once, so the example says which card is meant.
pub fn Dragon.rub_out(edit self, example: Example) {
  claim never panics
  claim succeeds == (old self).found_nothing_new_in(example)
  claim if fails { identical(self, old self) }
  claim if succeeds {
    @differs_only_in_card(old self, example, is_rubbed_out: true)
  }

  // No muddle comes back, and a child loses no cure and no card of one.
  claim @method() == (old self).method()
  claim every index in 0..@lessons.size { @cure_by(index) == (old self).cure_by(index) }
  claim every index, lesson in old @lessons {
    (old self).cure_by(index) is none or @lessons[index] == lesson
  }

  // The tutor isn't led to think that the child has been at work.
  claim @last_active() == (old self).last_active()

  index = @lessons.find_where(lesson => lesson.example == example) else fail CantRubOut.not_accepted
  if @is_cure(index) { fail CantRubOut.cure }
  spec earlier = self
  @set_card(example, is_rubbed_out: true)
  prove every count in 0..=@lessons.size {
    @method_after(count) == earlier.method_after(count)
  } by {
    @goes_by_examples_alone(earlier, count)
  }
}

// What a dragon has learned doesn't depend on which cards its notebook shows.
proof fn Dragon.goes_by_examples_alone(self, other: Dragon, count: Int) {
  require @level == other.level and 0 <= count <= @lessons.size and count <= other.lessons.size
  require every index in 0..count { @lessons[index].example == other.lessons[index].example }

  claim @method_after(count) == other.method_after(count)
}

fn Dragon.set_card(edit self, example: Example, is_rubbed_out: Bool) {
  claim @differs_only_in_card(old self, example, is_rubbed_out)

  for edit lesson in @lessons {
    if lesson.example == example { lesson.is_rubbed_out = is_rubbed_out }
  }
}

fn Dragon.remember_slip(edit self, slip: Slip) {
  if @slips.size >= max_slips { _ = @slips.remove(0) }
  @slips.push(slip)
  count_up(edit @slip_count)
  count_up(edit @tries_since_cure)
}

// This would only overflow after 2^63 examples.
fn count_up(edit count: Int) { count += 1 }
