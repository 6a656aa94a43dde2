// A sheet of homework, as the tutor writes it.
import ./levels { Level }
import ./methods { Method, muddles }
import ./subtraction { Problem }

pub const max_problems = 20

pub type Title = Text
  where not it.is_blank() and it.char_count() <= 60, "Enter a title of up to 60 characters."

pub type Problems = List<Problem> where 1 <= it.size <= max_problems, "Set from 1 to 20 problems."

pub data Sheet { title: Title, problems: Problems }

// The problems that a dragon at this level does, in their order.
pub fn problems_at(level: Level, problems: [Problem]) -> List<Problem> {
  claim result == problems.filter(problem => problem.top <= level.max_number)
  claim every problem in result { level.allows(problem) }

  problems.filter(problem => level.allows(problem))
}

// How many of the problems a dragon with this method gets right, with their working.
pub fn score(method: Method, problems: [Problem]) -> Int {
  claim result == problems.count(problem => method.work(problem) == problem.solved())
  claim (result < problems.size) == any problem in problems { not method.solves(problem) }

  problems.count(problem => method.solves(problem))
}

// The muddles that would get at least one of the problems wrong.
pub fn muddles_shown(problems: [Problem]) -> List<Method> {
  claim every method: Method {
    result.has(method) == any problem in problems { not method.solves(problem) }
  }

  muddles.filter(muddle => score(muddle, problems) < problems.size)
}

// The level's muddles that would get full marks on the problems that it's given.
pub fn muddles_missed(level: Level, problems: [Problem]) -> List<Method> {
  claim every method: Method {
    result.has(method)
      == (method is not :correct
        and level.has(method)
        and every problem in problems { not level.allows(problem) or method.solves(problem) })
  }

  level.muddles().filter(muddle => {
    problems.all(problem => not level.allows(problem) or muddle.solves(problem))
  })
}

// These are within the level, and between them they show every muddle on its list.
pub fn suggested_problems(level: Level) -> List<Problem> {
  claim every problem in result { level.allows(problem) }
  claim every method: Method {
    method is :correct
      or not level.has(method)
      or any problem in result { not method.solves(problem) }
  }

  match level {
    :two_digits => [
      Problem { top: 86, bottom: 32 },
      Problem { top: 73, bottom: 28 },
      Problem { top: 68, bottom: 5 },
      Problem { top: 74, bottom: 50 },
    ]
    :three_digits | :four_digits => [
      Problem { top: 86, bottom: 32 },
      Problem { top: 73, bottom: 28 },
      Problem { top: 468, bottom: 35 },
      Problem { top: 621, bottom: 347 },
      Problem { top: 784, bottom: 250 },
      Problem { top: 602, bottom: 238 },
    ]
  }
}

expect Level.all.all(level => muddles_shown(suggested_problems(level)) == level.muddles())
