// Who may see and change a child's work. Every export reads dragons, notes and levels through this.
// The tutors' exports also take `Staff`, and people.stet says who may change an account.
import calls
import server/backend { User }
import server/private_rows { Private }
import ../share/levels { Level, default_level }
import ./dragon { Dragon }
import ./roles { Role }
import ./state { NoteText, State }

pub fn is_tutor(user: User) -> Bool { user.role >= Role.tutor.rank() }
pub fn is_admin(user: User) -> Bool { user.role >= Role.admin.rank() }

// A row's key isn't private, and nor is a count of rows. So ask this before finding a child's.
fn may_see(user: User, child_id: Str) -> Bool { child_id == user.id or is_tutor(user) }

// Looks inside a child's saved work. Nothing else that answers a call can, as main.stet claims.
pub fn open<T>(user: User, child_id: Str, stored: Private<T>) -> read T? {
  from stored

  // Its own child and the tutors can see it, and nobody else. It's never shown as another child's.
  spec is_allowed = stored.owner == user.id or user.role >= Role.tutor.rank()
  claim (result is not none) == (is_allowed and stored.owner == child_id)

  if not may_see(user, child_id) { return none }
  stored.read(private_rows.read_as(child_id))
}

pub fn check_is_tutor(user: User) {
  if not is_tutor(user) { fail calls.forbidden("This page is only for tutors.") }
}

pub fn check_is_child(user: User) {
  if is_tutor(user) {
    fail calls.forbidden("Only children hatch and teach dragons.")
  }
}

// A child's dragons are numbered from 1 up to this. It's 0 if `user` may not see them.
pub fn dragon_count(db: State, user: User, child_id: Str) -> Int {
  if may_see(user, child_id) { db.dragons.count_under(child_id) } else { 0 }
}

// A child's dragon, with its number. It's none if `user` may not see it.
fn numbered_dragon(db: State, user: User, child_id: Str, number: Int) -> (Int, Dragon)? {
  if not may_see(user, child_id) { return none }
  stored = try db.dragons.get((child_id, number))
  (number, try open(user, child_id, stored))
}

pub fn newest_dragon(db: State, user: User, child_id: Str) -> (Int, Dragon)? {
  numbered_dragon(db, user, child_id, dragon_count(db, user, child_id))
}

// A child can only name a dragon by its number among their own, so there's no asking for another's.
pub fn dragon_to_change(db: State, user: User, number: Int) -> Dragon {
  check_is_child(user)
  stored = db.dragons.get((user.id, number)) else fail calls.not_found("Hatch your egg first.")
  open(user, user.id, stored) else fail calls.not_found()
}

// Each of a child's dragons that `user` may see, with its number. This doesn't walk the table,
// since privacy.stet's proof couldn't follow that.
pub fn dragons_of(db: State, user: User, child_id: Str) -> List<(Int, Dragon)> {
  numbers = List.filled_by(dragon_count(db, user, child_id), index => index + 1)
  numbers.map(number => numbered_dragon(db, user, child_id, number)).filter_map(found => found)
}

// Without a `number`, this gives the child's newest. Another child gets the same refusal whether or
// not there is one.
pub fn dragon_to_read(db: State, user: User, child_id: Str, number: Int?) -> (Int, Dragon) {
  wanted = number else dragon_count(db, user, child_id)
  if numbered_dragon(db, user, child_id, wanted) is some(found) { return found }

  is_own = child_id == user.id and not is_tutor(user) and number is none
  fail calls.not_found(if is_own { "Hatch your egg first." } else { "There's no notebook here." })
}

pub fn note(db: State, user: User, child_id: Str) -> NoteText {
  if not may_see(user, child_id) { return "" }
  stored = db.notes.get(child_id) else return ""
  open(user, child_id, stored)?.text else ""
}

pub fn level(db: State, user: User, child_id: Str) -> Level {
  if not may_see(user, child_id) { return default_level }
  stored = db.levels.get(child_id) else return default_level
  open(user, child_id, stored)?.level else default_level
}
