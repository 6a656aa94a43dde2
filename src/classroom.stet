// The whole class, for the tutor to follow.
import server/backend { Staff, User }
import ./access
import ./account
import ./roles { Role }
import ./state { database }
import ./summary { Summary }

// `dragon` is the one that they're teaching now, and is none until they've hatched an egg.
pub data Pupil { key id: Text, name: Text, dragon: Summary? }

// Every child whose account isn't disabled.
export query pupils(staff: Staff) -> List<Pupil> {
  children = database.members()
    .list().items
    .filter(member => { member.role < Role.tutor.rank() and not member.disabled })

  children.map(child => {
    newest = access.newest_dragon(database.state(), User.of_staff(staff), child.id)
    Pupil {
      id: child.id,
      name: account.name_of(database.state(), child.id),
      dragon: newest.map(((number, pupil)) => Summary(number, pupil)),
    }
  })
}
