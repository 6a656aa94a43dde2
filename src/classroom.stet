// The whole class, for the tutor to follow and to set each child's level.
import calls
import server/backend { Staff, Tx, User }
import server/members { Member }
import server/private_rows { Private }
import ../share/levels { Level }
import ./access
import ./account
import ./namesakes { have_namesakes }
import ./roles { Role }
import ./state { database, Placement, State }
import ./summary { Summary }

// A child, as the class screen shows them.
pub data Pupil {
  key id: Text,
  name: Text,
  email: Text?,  // none unless they have a namesake in the class
  is_invited: Bool,
  level: Level,
  dragon: Summary?,  // the one that they're teaching now, or none until they've hatched an egg
}

fn Pupil.new(db: State, viewer: User, child: Member, email: Text?) -> Pupil {
  // A tutor is shown the same as the child is.
  spec newest = db.newest_number(child.id)
  claim result.id == child.id
  claim if viewer.role >= Role.tutor.rank() { result.level == db.level(child.id) }
  claim if viewer.role >= Role.tutor.rank() and db.dragon(child.id, newest) is some(saved) {
    result.dragon is some(shown) and shown.number == newest and shown.describes(saved)
  }

  found = access.newest_dragon(db, viewer, child.id)
  Pupil {
    id: child.id,
    name: account.name_of(db, child.id),
    email,
    is_invited: child.invited,
    level: access.level(db, viewer, child.id),
    dragon: found.map(((number, dragon)) => Summary(number, dragon)),
  }
}

// Every child whose account isn't disabled, with their address if another has a matching name.
fn class_list(db: State) -> List<(Member, Text?)> {
  children = database.members()
    .list().items
    .filter(member => { member.role < Role.tutor.rank() and not member.disabled })

  has_namesake = have_namesakes(children.map(child => account.name_of(db, child.id)))
  List.filled_by(
    children.size,
    i => (children[i], if has_namesake[i] { children[i].name } else { none }),
  )
}

export query pupils(staff: Staff) -> List<Pupil> {
  db = database.state()
  class_list(db).map(((child, email)) => Pupil(db, User.of_staff(staff), child, email))
}

// A pupil's `email`, for their notebook's screen. It isn't in the notebook, which they read too.
export query namesake_email(_: Staff, child_id: Text) -> Text? {
  (_, email) = try class_list(database.state()).first_where(((child, _)) => child.id == child_id)
  email
}

// This is the level of the child's next dragon. Those that they have keep their own.
export mutation set_level(_: Staff, edit db: State, edit tx: Tx, child_id: Text, level: Level) {
  claim if succeeds { db.level(child_id) == level }
  claim db.levels.differs_only_at((old db).levels, child_id)
  claim identical(db.dragons, (old db).dragons)

  if tx.members.get(child_id)?.role != Role.child.rank() {
    fail calls.not_found("That child isn't in the class any more.")
  }

  db.levels.put(child_id, Private(child_id, Placement { level }))
}
