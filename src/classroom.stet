// The whole class, for the tutor to follow.
import server/backend { Staff, User }
import server/members { Member }
import ./access
import ./account
import ./roles { Role }
import ./state { database, State }
import ./summary { Summary }

// `dragon` is the one that they're teaching now, and is none until they've hatched an egg.
pub data Pupil { key id: Text, name: Text, is_invited: Bool, dragon: Summary? }

fn Pupil.new(db: State, viewer: User, child: Member) -> Pupil {
  // A tutor is shown the same as the child is.
  spec newest = db.newest_number(child.id)
  claim result.id == child.id
  claim if viewer.role >= Role.tutor.rank() and db.dragon(child.id, newest) is some(saved) {
    result.dragon is some(shown) and shown.number == newest and shown.describes(saved)
  }

  found = access.newest_dragon(db, viewer, child.id)
  Pupil {
    id: child.id,
    name: account.name_of(db, child.id),
    is_invited: child.invited,
    dragon: found.map(((number, pupil)) => Summary(number, pupil)),
  }
}

// Every child whose account isn't disabled.
export query pupils(staff: Staff) -> List<Pupil> {
  children = database.members()
    .list().items
    .filter(member => { member.role < Role.tutor.rank() and not member.disabled })

  db = database.state()
  children.map(child => Pupil(db, User.of_staff(staff), child))
}
