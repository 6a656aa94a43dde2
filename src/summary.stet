// How a dragon is getting on, as its child and the tutor are shown it.
import ../share/colors { Color }
import ../share/methods { Method, muddles }
import ./dragon { Dragon }

pub data Summary {
  number: Int,
  name: Text,
  color: Color,
  method: Method,

  // The muddles that it had once. It skipped any others that come before its method.
  cured: List<Method>,
  lesson_count: Int,
  slip_count: Int,
  tries_since_cure: Int,
  last_active: Moment,
}

pub fn Summary.new(number: Int, dragon: Dragon) -> Summary {
  (method, history) = (dragon.method(), dragon.history())
  Summary {
    number,
    name: dragon.name,
    color: dragon.color,
    method,
    cured: muddles.filter(muddle => muddle != method and history.has(muddle)),
    lesson_count: dragon.lessons.size,
    slip_count: dragon.slip_count,
    tries_since_cure: dragon.tries_since_cure,
    last_active: dragon.last_active(),
  }
}
