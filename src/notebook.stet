// A dragon's notebook, which has the examples that it was given. Its child and the tutors read it.
import server/backend { User }
import ../share/methods { Method }
import ../share/subtraction { Example }
import ./access
import ./account
import ./dragon { Dragon }
import ./roles { Role }
import ./state { State }
import ./summary { Summary }

// `cured` is the muddle that the example cured, if it did.
pub data Entry { example: Example, at: Moment, cured: Method? = none }

pub data Notebook {
  child_name: Text,
  dragon: Summary,
  family: List<Summary>,   // all of the child's dragons, oldest first
  accepted: List<Entry>,   // newest first, without those that are rubbed out
  sent_back: List<Entry>,  // newest first
}

// Whether it has just this dragon's examples that aren't rubbed out, each with what came of it.
spec fn Notebook.is_about(self, saved: Dragon) -> Bool {
  shown = range_list(0, saved.lessons.size).filter(i => not saved.lessons[i].is_rubbed_out)
  @dragon.describes(saved)
    and @accepted.size == shown.size
    and every place, i in shown {
      @accepted[@accepted.size - 1 - place] == Entry {
        example: saved.lessons[i].example,
        at: saved.lessons[i].at,
        cured: saved.cure_by(i),
      }
    }
    and @sent_back.size == saved.slips.size
    and every i, slip in saved.slips {
      @sent_back[@sent_back.size - 1 - i] == Entry { example: slip.example, at: slip.at }
    }
}

// Without a `child_id`, this reads the user's own, and without a `number`, their newest dragon's.
export query read(user: User, db: State, child_id: Text?, number: Int?) -> Notebook {
  spec child = child_id else user.id
  spec wanted = number else db.newest_number(child)

  // Its own child and the tutors can always read it, and nobody else ever can.
  spec is_allowed = user.id == child or user.role >= Role.tutor.rank()
  claim succeeds == (is_allowed and db.dragon(child, wanted) is not none)
  claim if succeeds and db.dragon(child, wanted) is some(saved) {
    result.dragon.number == wanted and result.is_about(saved)
  }

  owner_id = child_id else user.id
  (shown_number, shown) = access.dragon_to_read(db, user, owner_id, number)
  Notebook {
    child_name: account.name_of(db, owner_id),
    dragon: Summary(shown_number, shown),
    family: access.dragons_of(db, user, owner_id).map(((n, relative)) => Summary(n, relative)),
    accepted: accepted_entries(shown).reversed(),
    sent_back: shown.slips.reversed().map(slip => Entry { example: slip.example, at: slip.at }),
  }
}

fn accepted_entries(saved: Dragon) -> List<Entry> {
  spec shown = range_list(0, saved.lessons.size).filter(i => not saved.lessons[i].is_rubbed_out)
  claim never panics
  claim result.size == shown.size
  claim every place, i in shown {
    result[place].example == saved.lessons[i].example
      and result[place].at == saved.lessons[i].at
      and result[place].cured == saved.cure_by(i)
  }

  history = saved.history()
  var entries = List<Entry>()
  for i, lesson in saved.lessons {
    if lesson.is_rubbed_out { continue }
    cured: Method? = if history[i + 1] != history[i] { history[i] } else { none }
    entries.push(Entry { example: lesson.example, at: lesson.at, cured })
  }

  entries
}
