// These tests break each rule in `State.rules` on purpose. The mutations never do, so nothing else
// would notice if a rule were weakened or removed.
import ../share/subtraction { solved }
import ./dragon { Lesson, hatchling }
import ./support/class { sheet_of }

fn taught(top: Int, bottom: Int) -> Dragon {
  var pip = hatchling()
  _ = pip.teach(solved(top, bottom), Moment.epoch())
  pip
}

fn assignment(top: Int, bottom: Int) -> Assignment {
  Assignment { sheet: sheet_of("Week 1", [(top, bottom)]), set_at: Moment.epoch() }
}

// Returns whether the rules let `user_id` make this edit, starting from a State in which Ann has
// a dragon that knows 7 − 3, a note and a level, and there is one sheet of homework.
fn is_allowed(user_id: Str, role: Role, make_edit: fn(edit State)) -> Bool {
  var before = State {}
  before.dragons.insert(("ann", 1), Private("ann", taught(7, 3)))
  before.notes.insert("ann", Private("ann", Note { text: "Well done!" }))
  before.levels.insert("ann", Private("ann", Placement { level: :three_digits }))
  before.homework.insert("1", assignment(52, 17))
  var after = copy before, tx = saved_state.fake_tx(user_id, Moment.epoch(), role.rank())
  make_edit(edit after)
  saved_state.run_rules(before, after, edit tx)
  tx.broken_rule is none
}

test "only a tutor can set someone else's name" {
  expect is_allowed("ann", :child, db => db.names.put("ann", "Ann"))
  expect not is_allowed("bo", :child, db => db.names.put("ann", "Ann"))
  expect is_allowed("bo", :tutor, db => db.names.put("ann", "Ann"))
}

test "only its own child can change a dragon" {
  var wiser = taught(7, 3)
  _ = wiser.teach(solved(52, 17), Moment.epoch())
  (anns, bos) = (Private("ann", wiser), Private("bo", wiser))
  expect is_allowed("ann", :child, db => db.dragons.put(("ann", 1), anns))
  expect is_allowed("bo", :child, db => db.dragons.put(("bo", 1), bos))
  expect not is_allowed("ann", :child, db => db.dragons.put(("ann", 1), bos))

  role = each(Role.child, Role.tutor, Role.admin)
  expect not is_allowed("bo", role, db => db.dragons.put(("ann", 1), anns))
  expect not is_allowed("bo", role, db => db.dragons.put(("ann", 1), bos))
  expect not is_allowed("bo", role, db => db.dragons.remove(("ann", 1)))
}

test "a child who has been made a tutor can't change their own dragon" {
  var wiser = taught(7, 3)
  _ = wiser.teach(solved(52, 17), Moment.epoch())
  (role, number) = (each(Role.child, Role.tutor, Role.admin), each(1, 2))
  expect is_allowed("ann", role, db => db.dragons.put(("ann", number), Private("ann", wiser)))
    == (role is :child)
}

test "a child's dragons are numbered from 1, with no gaps" {
  (number, egg) = (each(-1, 0, 2, 3), Private("ann", hatchling()))
  expect is_allowed("ann", :child, db => db.dragons.put(("ann", number), egg)) == (number == 2)
}

test "a dragon never forgets an example" {
  forgetful = Private("ann", if each(true, false) { hatchling() } else { taught(9, 4) })
  expect not is_allowed("ann", :child, db => db.dragons.put(("ann", 1), forgetful))
  expect not is_allowed("ann", :child, db => db.dragons.remove(("ann", 1)))
}

test "a dragon may lose an example's card, but keeps when it was taught" {
  (is_rubbed_out, later) = (each(true, false), each(0s, 1s))
  var pip = taught(7, 3)
  pip.lessons[0] = Lesson { ..pip.lessons[0], at: Moment.epoch() + later }
  _ = pip.teach(solved(9, 4), Moment.epoch())
  if is_rubbed_out { pip.rub_out(solved(9, 4)) }
  expect is_allowed("ann", :child, db => db.dragons.put(("ann", 1), Private("ann", pip)))
    == (later == 0s)
}

test "a cure's card is never rubbed out, whether it's an old one or a new one" {
  var pip = taught(7, 3)
  for example in [solved(9, 4), solved(52, 17)] { _ = pip.teach(example, Moment.epoch()) }
  index = each(0..3)
  pip.lessons[index].is_rubbed_out = true
  expect is_allowed("ann", :child, db => db.dragons.put(("ann", 1), Private("ann", pip)))
    == (index == 1)
}

test "a dragon keeps its level" {
  level = each(Level.all)
  moved = Private("ann", Dragon { ..taught(7, 3), level })
  expect is_allowed("ann", :child, db => db.dragons.put(("ann", 1), moved))
    == (level is :four_digits)
}

test "only a tutor can change the homework" {
  (role, easy) = (each(Role.child, Role.tutor), assignment(1, 0))
  expect is_allowed("bo", role, db => db.homework.put(each("1", "2"), easy)) == (role is :tutor)
  expect is_allowed("bo", role, db => db.homework.remove("1")) == (role is :tutor)
}

test "only a tutor can leave a note, and it belongs to the child that it's for" {
  (for_ann, for_bo) = (Private("ann", Note { text: "Hi" }), Private("bo", Note { text: "Hi" }))
  expect is_allowed("mo", :tutor, db => db.notes.put("ann", for_ann))
  expect not is_allowed("mo", :tutor, db => db.notes.put("ann", for_bo))
  expect not is_allowed(each("ann", "bo"), :child, db => db.notes.put("ann", for_ann))
  expect not is_allowed(each("ann", "bo"), :child, db => db.notes.remove("ann"))
}

test "only a tutor can set a level, and it belongs to the child that it's for" {
  easy = Placement { level: :two_digits }
  (for_ann, for_bo) = (Private("ann", easy), Private("bo", easy))
  expect is_allowed("mo", :tutor, db => db.levels.put("ann", for_ann))
  expect not is_allowed("mo", :tutor, db => db.levels.put("ann", for_bo))
  expect not is_allowed(each("ann", "bo"), :child, db => db.levels.put("ann", for_ann))
  expect not is_allowed(each("ann", "bo"), :child, db => db.levels.remove("ann"))
}
