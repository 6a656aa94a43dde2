// What a dragon makes of an example that it's given.
part of dragon

// These keep one child from filling the server.
const max_lessons = 200
const max_slips = 30

// What came of an example. One that's `accepted` is right, but the dragon's method already fits it.
// `cured` has the muddle that's gone, and `brought_back` is a repeat of one that was rubbed out.
pub type Outcome = sent_back(Fault) | repeated | brought_back | no_room | accepted | cured(Method)

pub fn Dragon.teach(edit self, example: Example, now: Moment) -> Outcome {
  require @level.allows(example.problem)

  // The other claims say nothing of a call that panics.
  claim never panics except [count_up]

  // Just the wrong examples are sent back, each with its faulty column.
  claim (result is :sent_back(_)) == not example.is_right()
  claim if result is :sent_back(fault) { example.fault() == fault }

  // An example that's accepted is added to the rest, and any other teaches nothing.
  claim if result is :accepted | :cured(_) {
    @lessons == (old @lessons) + [Lesson { example, at: now }]
  } else if result is :brought_back {
    @differs_only_in_card(old self, example, is_rubbed_out: false)
  } else {
    @lessons == old @lessons
  }

  // An example that was rubbed out always gets its card back, however full the notebook is.
  claim (result is :brought_back)
    == any lesson in old @lessons { lesson.example == example and lesson.is_rubbed_out }

  // A right example is only turned down if it's a repeat, or the notebook is full.
  claim if result is :repeated {
    any lesson in @lessons { lesson.example == example }
  }

  claim if result is :no_room { @lessons.size >= 200 }

  // Those two are always turned down, unless they cure it.
  claim if result is :accepted | :no_room {
    every lesson in old @lessons { lesson.example != example }
  }

  claim if result is :accepted { @lessons.size <= 200 }

  // A muddle never comes back, and a right example that shows the muddle always cures it.
  claim Int(@method()) >= Int((old self).method())
  claim (result is :cured(_))
    == (example.is_right() and not (old self).method().reproduces(example))
  claim (result is :cured(_)) == (@method() != (old self).method())

  // The child is told which muddle it was, and the notebook will say the same.
  claim if result is :cured(muddle) {
    muddle == (old self).method() and @cure_by(@lessons.size - 1) == muddle
  }

  claim if result is :accepted { @cure_by(@lessons.size - 1) is none }

  // Every example that's sent back is counted, and the latest 30 are kept.
  claim if result is :sent_back(_) {
    kept = if (old @slips).size >= 30 { (old @slips)[1..] } else { (old @slips)[..] }
    @slips == kept + [Slip { example, at: now }] and @slip_count == old @slip_count + 1
  } else {
    @slips == old @slips and @slip_count == old @slip_count
  }

  // The tutor goes by this count to see who may need help. Whatever the child is told, an example
  // that the dragon hasn't already accepted is a try.
  spec is_new = every lesson in old @lessons { lesson.example != example }
  claim @tries_since_cure
    == if @method() != (old self).method() {
      0
    } else if is_new {
      old @tries_since_cure + 1
    } else {
      old @tries_since_cure
    }

  claim if result is :repeated | :brought_back | :no_room {
    @last_active() == (old self).last_active()
  } else {
    @last_active() >= now
  }

  claim (@name, @color, @hatched_at, @level) == old (@name, @color, @hatched_at, @level)

  if example.fault() is some(fault) {
    @remember_slip(Slip { example, at: now })
    return :sent_back(fault)
  }

  method = @method()
  if not method.reproduces(example) {
    @lessons.push(Lesson { example, at: now })
    @tries_since_cure = 0
    return :cured(method)
  }

  if @lessons.any(lesson => lesson.example == example and lesson.is_rubbed_out) {
    @set_card(example, is_rubbed_out: false)
    return :brought_back
  }

  if @lessons.any(lesson => lesson.example == example) { return :repeated }
  count_up(edit @tries_since_cure)
  if @lessons.size >= max_lessons { return :no_room }
  @lessons.push(Lesson { example, at: now })
  :accepted
}

fn Dragon.remember_slip(edit self, slip: Slip) {
  if @slips.size >= max_slips { _ = @slips.remove(0) }
  @slips.push(slip)
  count_up(edit @slip_count)
  count_up(edit @tries_since_cure)
}

// This would only overflow after 2^63 examples.
fn count_up(edit count: Int) { count += 1 }
