// Proves that a child learns nothing about another from any reply. Nothing calls this code. It
// answers a call twice, changing one of the other child's rows in between, and compares the
// replies. It covers each export that's given the State and that a child may call, so add any new
// one here.
import server/backend { Tx, User }
import server/private_rows { Private }
import ../share/colors { Color }
import ../share/levels { Level }
import ../share/subtraction { Example }
import ./account
import ./den
import ./dragon { Dragon, DragonName, Outcome }
import ./homework { ListedSheet }
import ./notebook
import ./notes
import ./roles { Role }
import ./state { Note, Placement, State, UserName }
import ./summary { Summary }

// A row to add or replace, or with none, to remove. A run of these makes any difference at all to
// what's saved about a child, such as whether they've hatched an egg, or how many.
pub type Secret =
  | name(UserName?)
  | dragon(number: Int, row: Private<Dragon>?)
  | note(Private<Note>?)
  | level(Private<Placement>?)

type Reply<T, E> = replied(T) | refused(E)

fn reply<T, E>(call: fn() -> T fails E) -> Reply<T, E> {
  :replied(call() catch refusal { return :refused(refusal) })
}

fn changed(db: State, child_id: Str, secret: Secret) -> State {
  var other = copy db
  match secret {
    :name(some(name)) => other.names.put(child_id, name)
    :name(none) => other.names.remove(child_id)
    :dragon(number, some(row)) => other.dragons.put((child_id, number), row)
    :dragon(number, none) => other.dragons.remove((child_id, number))
    :note(some(row)) => other.notes.put(child_id, row)
    :note(none) => other.notes.remove(child_id)
    :level(some(row)) => other.levels.put(child_id, row)
    :level(none) => other.levels.remove(child_id)
  }

  other
}

// This doesn't ask access.stet, or a mistake there would change the rule along with the code.
fn is_hidden_from(user: User, child_id: Str) -> Bool {
  user.id != child_id and user.role < Role.tutor.rank()
}

// The queries that take no arguments.
fn home_screen(db: State, user: User) -> (Text, Summary?, Level, Text, List<ListedSheet>) {
  (
    account.my_name(user, db),
    den.mine(user, db),
    den.my_level(user, db),
    notes.mine(user, db),
    homework.list(user, db),
  )
}

pub fn home_screen_tells_nothing(
  db: State,
  user: User,
  child_id: Str,
  secret: Secret,
) -> ProofOnly<Bool> fails nothing {
  claim result

  if not is_hidden_from(user, child_id) { return proof_only(true) }
  other = changed(db, child_id, secret)
  first = reply(() => home_screen(db, user))
  second = reply(() => home_screen(other, user))
  proof_only(identical(first, second))
}

pub fn notebook_tells_nothing(
  db: State,
  user: User,
  child_id: Str,
  secret: Secret,
  asked_id: Text?,
  number: Int?,
) -> ProofOnly<Bool> fails nothing {
  claim result

  if not is_hidden_from(user, child_id) { return proof_only(true) }
  other = changed(db, child_id, secret)
  first = reply(() => notebook.read(user, db, asked_id, number))
  second = reply(() => notebook.read(user, other, asked_id, number))
  proof_only(identical(first, second))
}

// A mutation could also copy a secret into the caller's own row, so these return that too.
fn after_hatching(
  db: State,
  user: User,
  tx: Tx,
  color: Color,
  name: DragonName,
  number: Int,
) -> Private<Dragon>? {
  var saved = copy db, change = copy tx

  // allow(lost-edit): this only tries the call.
  den.hatch(user, edit saved, edit change, color, name)
  saved.dragons.get((user.id, number))
}

fn after_teaching(
  db: State,
  user: User,
  tx: Tx,
  number: Int,
  example: Example,
) -> (Outcome, Private<Dragon>?) {
  var saved = copy db, change = copy tx

  // allow(lost-edit): this only tries the call.
  outcome = den.teach(user, edit saved, edit change, number, example)
  (outcome, saved.dragons.get((user.id, number)))
}

fn after_rubbing_out(
  db: State,
  user: User,
  tx: Tx,
  number: Int,
  example: Example,
) -> Private<Dragon>? {
  var saved = copy db, change = copy tx

  // allow(lost-edit): this only tries the call.
  den.rub_out(user, edit saved, edit change, number, example)
  saved.dragons.get((user.id, number))
}

pub fn hatching_tells_nothing(
  db: State,
  user: User,
  child_id: Str,
  secret: Secret,
  tx: Tx,
  color: Color,
  name: DragonName,
  number: Int,
) -> ProofOnly<Bool> fails nothing {
  claim result

  if not is_hidden_from(user, child_id) { return proof_only(true) }
  other = changed(db, child_id, secret)
  first = reply(() => after_hatching(db, user, tx, color, name, number))
  second = reply(() => after_hatching(other, user, tx, color, name, number))
  proof_only(identical(first, second))
}

pub fn teaching_tells_nothing(
  db: State,
  user: User,
  child_id: Str,
  secret: Secret,
  tx: Tx,
  number: Int,
  example: Example,
) -> ProofOnly<Bool> fails nothing {
  claim result

  if not is_hidden_from(user, child_id) { return proof_only(true) }
  other = changed(db, child_id, secret)
  first = reply(() => after_teaching(db, user, tx, number, example))
  second = reply(() => after_teaching(other, user, tx, number, example))
  proof_only(identical(first, second))
}

pub fn rubbing_out_tells_nothing(
  db: State,
  user: User,
  child_id: Str,
  secret: Secret,
  tx: Tx,
  number: Int,
  example: Example,
) -> ProofOnly<Bool> fails nothing {
  claim result

  if not is_hidden_from(user, child_id) { return proof_only(true) }
  other = changed(db, child_id, secret)
  first = reply(() => after_rubbing_out(db, user, tx, number, example))
  second = reply(() => after_rubbing_out(other, user, tx, number, example))
  proof_only(identical(first, second))
}
