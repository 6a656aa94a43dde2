// A dragon, as it's saved, and how it learns. Its method isn't saved, but is worked out from its
// examples each time, so the two can't disagree.
import ../share/colors { Color }
import ../share/levels { Level }
import ../share/methods { Method }
import ../share/subtraction { Example, Fault }

part dragon/teaching, dragon/rubbing_out, dragon/store_checks, dragon/lemmas

pub type DragonName = Text
  where not it.is_blank() and it.char_count() <= 20, "Choose a name of up to 20 letters."

// An example that the dragon accepted. Rubbing out only takes its card from the notebook. The
// dragon still goes by it, since one that cured nothing may be all that rules out a later muddle.
pub data Lesson { example: Example, at: Moment, is_rubbed_out: Bool = false }
  where example.is_right()

// An example that it sent back.
pub data Slip { example: Example, at: Moment }

pub data Dragon {
  name: DragonName,
  color: Color,
  hatched_at: Moment,
  level: Level = :four_digits,  // for dragons that were saved before there were levels
  lessons: List<Lesson> = [],   // oldest first
  slips: List<Slip> = [],       // only the latest, oldest first
  slip_count: Int = 0,
  tries_since_cure: Int = 0,
} where lessons.all(lesson => level.allows(lesson.example.problem))

fn simplest_method(level: Level, lessons: [Lesson]) -> Method {
  claim never panics
  claim is_simplest(result, level, lessons)

  // There always is one, since every lesson is right, and the last method reproduces those.
  Method.all.first_where(method => {
    level.has(method) and lessons.all(it => method.reproduces(it.example))
  }) else never
}

pub fn Dragon.method(self) -> Method {
  // It's on the level's list and reproduces every example that was accepted, and no method before
  // it on that list does.
  claim @level.has(result)
  claim every lesson in @lessons { result.work(lesson.example.problem) == lesson.example }
  claim every simpler: Method {
    Int(simpler) >= Int(result)
      or not @level.has(simpler)
      or any lesson in @lessons { simpler.work(lesson.example.problem) != lesson.example }
  }

  simplest_method(@level, @lessons)
}

pub fn Dragon.is_grown(self) -> Bool { @method().is_grown() }

// The method that it hatched with, and then the one that it had after each lesson.
pub fn Dragon.history(self) -> List<Method> {
  claim result.size == @lessons.size + 1
  claim every count in 0..result.size { result[count] == @method_after(count) }

  var method = simplest_method(@level, []), history: List<Method> = [method]
  for index, lesson in @lessons {
    invariant method == @method_after(index) and history.size == index + 1

    // The method is only looked for again after a cure, since no other lesson changes it.
    proof @changes_at_cures(index)

    if not method.reproduces(lesson.example) {
      method = simplest_method(@level, @lessons[..index + 1])
    }

    history.push(method)
  }

  history
}

fn Dragon.is_cure(self, index: Int) -> Bool {
  require 0 <= index < @lessons.size

  claim result == (@cure_by(index) is not none)

  not simplest_method(@level, @lessons[..index]).reproduces(@lessons[index].example)
}

pub fn Dragon.last_active(self) -> Moment {
  max(@lessons.last()?.at else @hatched_at, @slips.last()?.at else @hatched_at)
}
