// A dragon, as it's saved, and how it learns. Its method isn't saved, but is worked out from its
// examples each time, so the two can't disagree.
import ../share/colors { Color }
import ../share/levels { Level }
import ../share/methods { Method }
import ../share/subtraction { Example, Fault }

// These keep one child from filling the server.
const max_lessons = 200
const max_slips = 30

pub type DragonName = Text
  where not it.is_blank() and it.char_count() <= 20, "Choose a name of up to 20 letters."

// An example that the dragon accepted.
pub data Lesson { example: Example, at: Moment } where example.is_right()

// An example that it sent back.
pub data Slip { example: Example, at: Moment }

pub data Dragon {
  name: DragonName,
  color: Color,
  hatched_at: Moment,
  level: Level = :four_digits,  // for dragons that were saved before there were levels
  lessons: List<Lesson> = [],   // oldest first
  slips: List<Slip> = [],       // only the latest, oldest first
  slip_count: Int = 0,
  tries_since_cure: Int = 0,
} where lessons.all(lesson => level.allows(lesson.example.problem))

// Whether it's the first method on the level's list that reproduces every one of the examples.
spec fn is_simplest(method: Method, level: Level, lessons: [Lesson]) -> Bool {
  level.has(method)
    and every lesson in lessons { method.work(lesson.example.problem) == lesson.example }
    and every simpler: Method {
      Int(simpler) >= Int(method)
        or not level.has(simpler)
        or any lesson in lessons { simpler.work(lesson.example.problem) != lesson.example }
    }
}

fn simplest_method(level: Level, lessons: [Lesson]) -> Method {
  claim never panics
  claim is_simplest(result, level, lessons)

  // There always is one, since every lesson is right, and the last method reproduces those.
  Method.all.first_where(method => {
    level.has(method) and lessons.all(it => method.reproduces(it.example))
  }) else never
}

pub fn Dragon.method(self) -> Method {
  // It's on the level's list and reproduces every example that was accepted, and no method before
  // it on that list does.
  claim @level.has(result)
  claim every lesson in @lessons { result.work(lesson.example.problem) == lesson.example }
  claim every simpler: Method {
    Int(simpler) >= Int(result)
      or not @level.has(simpler)
      or any lesson in @lessons { simpler.work(lesson.example.problem) != lesson.example }
  }

  simplest_method(@level, @lessons)
}

pub fn Dragon.is_grown(self) -> Bool { @method() is :correct }

// The method that it had when it had accepted this many examples.
pub spec fn Dragon.method_after(self, count: Int) -> Method {
  simplest_method(@level, @lessons[..count])
}

// A lesson cured a muddle if the dragon had that at the time, and would have got the lesson wrong.
pub spec fn Dragon.cure_by(self, index: Int) -> Method? {
  method = @method_after(index)
  if method.reproduces(@lessons[index].example) { none } else { method }
}

pub spec fn Dragon.was_cured_of(self, muddle: Method) -> Bool {
  any index in 0..@lessons.size { @cure_by(index) == muddle }
}

// The method changes just when a lesson cures it, and then to one that's later on the list.
pub proof fn Dragon.changes_at_cures(self, index: Int) {
  require 0 <= index < @lessons.size

  claim Int(@method_after(index)) <= Int(@method_after(index + 1))
  claim (@method_after(index) == @method_after(index + 1)) == (@cure_by(index) is none)
}

// A method that it once had is either the one that it has now, or an earlier one that was cured.
pub proof fn Dragon.keeps_or_is_cured(self, count: Int) {
  require 0 <= count <= @lessons.size
  decreases @lessons.size - count

  claim Int(@method_after(count)) <= Int(@method())
  claim @method_after(count) == @method() or @was_cured_of(@method_after(count))

  // Induction, from the latest lesson back.
  if count < @lessons.size { @keeps_or_is_cured(count + 1) }
}

// The method that it hatched with, and then the one that it had after each lesson.
pub fn Dragon.history(self) -> List<Method> {
  claim result.size == @lessons.size + 1
  claim every count in 0..result.size { result[count] == @method_after(count) }

  var method = simplest_method(@level, []), history: List<Method> = [method]
  for index, lesson in @lessons {
    invariant method == @method_after(index) and history.size == index + 1

    // The method is only looked for again after a cure, since no other lesson changes it.
    proof @changes_at_cures(index)

    if not method.reproduces(lesson.example) {
      method = simplest_method(@level, @lessons[..index + 1])
    }

    history.push(method)
  }

  history
}

pub fn Dragon.remembers_all_of(self, earlier: Dragon) -> Bool {
  // The store's rule that a dragon never forgets is only as strong as this.
  claim result == every index, lesson in earlier.lessons { @lessons.get(index) == lesson }

  earlier.lessons.size <= @lessons.size and @lessons[..earlier.lessons.size] == earlier.lessons[..]
}

pub fn Dragon.last_active(self) -> Moment {
  max(@lessons.last()?.at else @hatched_at, @slips.last()?.at else @hatched_at)
}

// What came of an example. One that's `accepted` is right, but the dragon's method already fits it.
// `cured` has the muddle that's gone.
pub type Outcome = sent_back(Fault) | repeated | no_room | accepted | cured(Method)

pub fn Dragon.teach(edit self, example: Example, now: Moment) -> Outcome {
  require @level.allows(example.problem)

  // The other claims say nothing of a call that panics.
  claim never panics except [count_up]

  // Just the wrong examples are sent back, each with its faulty column.
  claim (result is :sent_back(_)) == not example.is_right()
  claim if result is :sent_back(fault) { example.fault() == fault }

  // An example that's accepted is added to the rest, and any other teaches nothing.
  claim if result is :accepted | :cured(_) {
    @lessons == (old @lessons) + [Lesson { example, at: now }]
  } else {
    @lessons == old @lessons
  }

  // A right example is only turned down if it's a repeat, or the notebook is full.
  claim if result is :repeated {
    any lesson in @lessons { lesson.example == example }
  }

  claim if result is :no_room { @lessons.size >= 200 }

  // Those two are always turned down, unless they cure it.
  claim if result is :accepted | :no_room {
    every lesson in old @lessons { lesson.example != example }
  }

  claim if result is :accepted { @lessons.size <= 200 }

  // A muddle never comes back, and a right example that shows the muddle always cures it.
  claim Int(@method()) >= Int((old self).method())
  claim (result is :cured(_))
    == (example.is_right() and not (old self).method().reproduces(example))
  claim (result is :cured(_)) == (@method() != (old self).method())

  // The child is told which muddle it was, and the notebook will say the same.
  claim if result is :cured(muddle) {
    muddle == (old self).method() and @cure_by(@lessons.size - 1) == muddle
  }

  claim if result is :accepted { @cure_by(@lessons.size - 1) is none }

  // Every example that's sent back is counted, and the latest 30 are kept.
  claim if result is :sent_back(_) {
    kept = if (old @slips).size >= 30 { (old @slips)[1..] } else { (old @slips)[..] }
    @slips == kept + [Slip { example, at: now }] and @slip_count == old @slip_count + 1
  } else {
    @slips == old @slips and @slip_count == old @slip_count
  }

  // The tutor goes by this count to see who may need help. Whatever the child is told, an example
  // that the dragon hasn't already accepted is a try.
  spec is_new = every lesson in old @lessons { lesson.example != example }
  claim @tries_since_cure
    == if @method() != (old self).method() {
      0
    } else if is_new {
      old @tries_since_cure + 1
    } else {
      old @tries_since_cure
    }

  claim if result is not (:repeated | :no_room) { @last_active() >= now }
  claim (@name, @color, @hatched_at, @level) == old (@name, @color, @hatched_at, @level)

  if example.fault() is some(fault) {
    @remember_slip(Slip { example, at: now })
    return :sent_back(fault)
  }

  method = @method()
  if not method.reproduces(example) {
    @lessons.push(Lesson { example, at: now })
    @tries_since_cure = 0
    return :cured(method)
  }

  if @lessons.any(lesson => lesson.example == example) { return :repeated }
  count_up(edit @tries_since_cure)
  if @lessons.size >= max_lessons { return :no_room }
  @lessons.push(Lesson { example, at: now })
  :accepted
}

// The dragon as `teach` leaves it, and what its child is told. This is for claims, which can't
// edit.
pub fn Dragon.taught(self, example: Example, now: Moment) -> (Dragon, Outcome) {
  var pupil = copy self
  outcome = pupil.teach(example, now)
  (pupil, outcome)
}

// A child is never stuck for good. The last clue is within the level, and teaching it moves the
// dragon along its list, however full its notebook is. This is only a proof.
pub fn Dragon.grows_by_last_clue(self, now: Moment) -> ProofOnly<Bool> {
  claim result

  if @is_grown() { return proof_only(true) }
  clue = @level.telltale(@method())
  if not @level.allows(clue) { return proof_only(false) }
  (wiser, _) = @taught(clue.solved(), now)
  proof_only(Int(wiser.method()) > Int(@method()))
}

fn Dragon.remember_slip(edit self, slip: Slip) {
  if @slips.size >= max_slips { _ = @slips.remove(0) }
  @slips.push(slip)
  count_up(edit @slip_count)
  count_up(edit @tries_since_cure)
}

// This would only overflow after 2^63 examples.
fn count_up(edit count: Int) { count += 1 }
