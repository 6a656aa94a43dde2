// How a dragon is getting on, as its child and the tutor are shown it.
import ../share/colors { Color }
import ../share/levels { Level }
import ../share/methods { Method, muddles }
import ./dragon { Dragon }

pub data Summary {
  number: Int,
  name: Text,
  color: Color,
  level: Level,
  method: Method,

  // The muddles that it had once. It skipped any others on its list that come before its method.
  cured: List<Method>,
  lesson_count: Int,  // leaves out those that are rubbed out
  rubbed_out_count: Int,
  slip_count: Int,
  tries_since_cure: Int,
  last_active: Moment,
}

// Whether all that it says is true of this dragon.
pub spec fn Summary.describes(self, dragon: Dragon) -> Bool {
  @name == dragon.name
    and @color == dragon.color
    and @level == dragon.level
    and @method == dragon.method()
    and every muddle: Method { @cured.has(muddle) == dragon.was_cured_of(muddle) }
    and @lesson_count == dragon.lessons.count(lesson => not lesson.is_rubbed_out)
    and @rubbed_out_count == dragon.lessons.count(lesson => lesson.is_rubbed_out)
    and @slip_count == dragon.slip_count
    and @tries_since_cure == dragon.tries_since_cure
    and @last_active == dragon.last_active()
}

pub fn Summary.new(number: Int, dragon: Dragon) -> Summary {
  // One dragon that couldn't be summed up would take the whole class screen with it.
  claim never panics
  claim result.number == number and result.describes(dragon)

  // A child is never shown a star for a muddle that the dragon has now, or may yet get.
  claim every muddle in result.cured { Int(muddle) < Int(result.method) }

  (method, history) = (dragon.method(), dragon.history())

  // Each past method was cured, and each cure was of a past method.
  prove every count in 0..history.size {
    history[count] == method or dragon.was_cured_of(history[count])
  } by {
    dragon.keeps_or_is_cured(count)
  }

  prove every index in 0..dragon.lessons.size {
    if dragon.cure_by(index) is some(muddle) {
      Int(muddle) < Int(method) and history[index] == muddle
    }
  } by {
    dragon.changes_at_cures(index)
    dragon.keeps_or_is_cured(index + 1)
  }

  Summary {
    number,
    name: dragon.name,
    color: dragon.color,
    level: dragon.level,
    method,
    cured: muddles.filter(muddle => muddle != method and history.has(muddle)),
    lesson_count: dragon.lessons.count(lesson => not lesson.is_rubbed_out),
    rubbed_out_count: dragon.lessons.count(lesson => lesson.is_rubbed_out),
    slip_count: dragon.slip_count,
    tries_since_cure: dragon.tries_since_cure,
    last_active: dragon.last_active(),
  }
}
