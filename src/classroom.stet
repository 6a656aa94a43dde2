// The whole class, for the tutor to follow.
import server/backend { Staff, User }
import ./access
import ./account
import ./roles { Role }
import ./state { database, State }
import ./summary { Summary }

// `dragon` is the one that they're teaching now, and is none until they've hatched an egg.
pub data Pupil { key id: Text, name: Text, dragon: Summary? }

fn Pupil.new(db: State, viewer: User, child_id: Str) -> Pupil {
  // A tutor is shown the same as the child is.
  spec newest = db.newest_number(child_id)
  claim result.id == child_id
  claim if viewer.role >= Role.tutor.rank() and db.dragon(child_id, newest) is some(saved) {
    result.dragon is some(shown) and shown.number == newest and shown.describes(saved)
  }

  found = access.newest_dragon(db, viewer, child_id)
  Pupil {
    id: child_id,
    name: account.name_of(db, child_id),
    dragon: found.map(((number, pupil)) => Summary(number, pupil)),
  }
}

// Every child whose account isn't disabled.
export query pupils(staff: Staff) -> List<Pupil> {
  children = database.members()
    .list().items
    .filter(member => { member.role < Role.tutor.rank() and not member.disabled })

  db = database.state()
  children.map(child => Pupil(db, User.of_staff(staff), child.id))
}
