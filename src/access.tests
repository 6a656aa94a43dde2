import calls { Edit }
import server/access_test { Customer }
import server/scenarios { Reply, TestClient, anonymous }
import server/two_worlds
import ../share/levels { Level }
import ../share/sheets { Sheet }
import ../share/subtraction { solved, written }
import ./classroom
import ./den
import ./main { play }
import ./notebook
import ./notes
import ./people
import ./support/accounts { id_of, invited, signed_in }
import ./support/class { set_homework, with_dragon }

// This fails if a user can see or change what's another's, or use what's only for staff. It finds
// each export by itself. The list has those that aren't any one user's.
test "each route keeps users apart" with scenarios {
  set_time_limit(5m)
  access_test.run(play, set_up_users, [
    :shared("/_calls/account/join"),
    :shared("/_calls/reset/*"),
    :shared("/_calls/homework/list"),
  ])
}

// The test above lets a `:shared` route send anything. This one plays a scene twice, changing only
// a secret, and fails if any route then sends an outsider something different.
test "only staff can tell what a member's email address is" with scenarios {
  set_time_limit(5m)
  two_worlds.run(play, worlds => {
    (admin, bo) = (signed_in("admin"), invited("bo"))
    _ = worlds.secretly_either(
      owner: admin,
      outsiders: [bo, anonymous()],
      () => admin.post_call(Server.people.invite("Ann", "ann@example.com", :child)),
      () => admin.post_call(Server.people.invite("Ann", "amy@example.com", :child)),
    )
    play_a_little(bo)
  })
}

test "another child can't tell what a dragon was taught, or whether that was right" with scenarios {
  set_time_limit(5m)
  two_worlds.run(play, worlds => {
    (ann, bo) = (with_dragon("ann", "Pip"), invited("bo"))
    _ = worlds.secretly_either(
      owner: ann,
      outsiders: [bo, anonymous()],
      () => ann.post_call(Server.den.teach(1, solved(52, 17))),
      () => ann.post_call(Server.den.teach(1, written(61, 28, "47"))),
    )
    play_a_little(bo)
  })
}

test "another child can't tell that a card was rubbed out" with scenarios {
  set_time_limit(5m)
  two_worlds.run(play, worlds => {
    (ann, bo) = (with_dragon("ann", "Pip", [(6, 2), (9, 4)]), invited("bo"))
    rubbing = Server.den.rub_out(1, solved(9, 4))
    _ = worlds.secretly(owner: ann, outsiders: [bo, anonymous()], () => ann.post_call(rubbing))
    pry(bo, id_of(signed_in("admin"), "ann"))
  })
}

// A row's key and a count of rows can be read without opening any.
test "another child can't tell whether a child has hatched an egg, or how many" with scenarios {
  set_time_limit(5m)
  grown = each(0, 1)
  two_worlds.run(play, worlds => {
    (ann, bo) = (invited("ann"), invited("bo"))
    for number in 1..=grown {
      ann.send(Server.den.hatch(:moss, "Pip"))
      _ = ann.send(Server.den.teach(number, solved(5_403, 107)))
    }

    hatching = Server.den.hatch(:gold, "Rex")
    _ = worlds.secretly(owner: ann, outsiders: [bo, anonymous()], () => ann.post_call(hatching))
    pry(bo, id_of(signed_in("admin"), "ann"))
  })
}

test "another child can't tell what a child is called" with scenarios {
  set_time_limit(5m)
  two_worlds.run(play, worlds => {
    (admin, bo) = (signed_in("admin"), invited("bo"))
    _ = worlds.secretly_either(
      owner: admin,
      outsiders: [bo, anonymous()],
      () => admin.post_call(Server.people.invite("Ann", "child@example.com", :child)),
      () => admin.post_call(Server.people.invite("Amy", "child@example.com", :child)),
    )
    pry(bo, id_of(admin, "child"))
  })
}

test "a child can't tell that they have a namesake" with scenarios {
  set_time_limit(5m)
  two_worlds.run(play, worlds => {
    (admin, bo) = (signed_in("admin"), invited("bo"))
    _ = worlds.secretly_either(
      owner: admin,
      outsiders: [bo, anonymous()],
      () => admin.post_call(Server.people.invite("Bo", "child@example.com", :child)),
      () => admin.post_call(Server.people.invite("Al", "child@example.com", :child)),
    )
    pry(bo, id_of(admin, "bo"))
  })
}

test "another child can't tell what the tutor wrote in a note" with scenarios {
  set_time_limit(5m)
  two_worlds.run(play, worlds => {
    (ann, bo, tutor) = (with_dragon("ann", "Pip"), invited("bo"), signed_in("admin"))
    writing = Server.notes.write(id_of(tutor, "ann"), Edit.of("", "Try a borrow."))
    _ = worlds.secretly(owner: ann, outsiders: [bo, anonymous()], () => tutor.post_call(writing))
    play_a_little(bo)
  })
}

test "another child can't tell what level a child was invited at, or has been moved to"
    with scenarios {
  set_time_limit(5m)
  is_moved = each(false, true)
  two_worlds.run(play, worlds => {
    (admin, bo) = (signed_in("admin"), invited("bo"))
    if is_moved { _ = with_dragon("ann", "Pip") }
    _ = worlds.secretly_either(
      owner: admin,
      outsiders: [bo, anonymous()],
      () => give_level(admin, is_moved, :two_digits),
      () => give_level(admin, is_moved, :three_digits),
    )
    pry(bo, id_of(admin, "ann"))
  })
}

fn give_level(admin: TestClient, is_moved: Bool, level: Level) -> Reply {
  if is_moved {
    return admin.post_call(Server.classroom.set_level(id_of(admin, "ann"), level))
  }

  admin.post_call(Server.people.invite("Ann", "ann@example.com", :child, level: level))
}

// Asks for a child's notebook in each way, both before and after the outsider has a dragon.
fn pry(outsider: TestClient, child_id: Text) {
  readings = [none, some(0), some(1), some(2), some(3)].map(n => Server.notebook.read(child_id, n))
  for reading in readings { _ = outsider.post_call(reading) }
  play_a_little(outsider)
  for reading in readings { _ = outsider.post_call(reading) }
}

// The tests can't make up a valid example or note, or the code that sets a password, by themselves.
fn play_a_little(outsider: TestClient) {
  outsider.send(Server.den.hatch(:sky, "Zog"))
  _ = outsider.send(Server.den.teach(1, solved(52, 17)))
  _ = anonymous().post_call(Server.den.teach(1, solved(52, 17)))
  _ = outsider.send(Server.den.teach(1, solved(6, 2)))
  for sender in [outsider, anonymous()] {
    _ = sender.post_call(Server.den.rub_out(1, solved(6, 2)))
  }

  admin = signed_in("admin")
  writing = Server.notes.write(id_of(admin, "bo"), Edit.of("", "Well done!"))
  for sender in [outsider, anonymous(), admin] { _ = sender.post_call(writing) }
  _ = invited("cy")
}

// What a tutor may use follows `except`, so that a route that's added later is refused too.
const only_for_admins = """
  /_calls/people/* except /_calls/people/list /_calls/people/invite /_calls/people/withdraw
  /_calls/people/set_disabled
  """

// This is called for each of two users, on one server. If the test can't make an export work, it
// prints a line to add here, and a release waits for that.
fn set_up_users(name: Str) -> Customer {
  (user, signed_out, admin) =
    (with_dragon(name, "Pip-{name}", [(7, 3), (9, 4)]), invited("old-{name}"), signed_in("admin"))
  expect signed_out.post("/_calls/sign_out", "").status() == 204
  (clerk, leaver) = (invited("clerk-{name}", :tutor), invited("left-{name}", :tutor))
  leaver_id = id_of(admin, "left-{name}")
  user.send(Server.den.rub_out(1, solved(9, 4)))
  _ = set_homework("Sheet-{name}", [(52, 17)])
  _ = user.send(Server.notebook.read(id_of(admin, name), 1))
  _ = admin.send(Server.notes.write(id_of(admin, name), Edit.of("", "Note-{name}")))
  Customer {
    people: [user],
    staff: [copy admin, copy clerk],  // They may see every user's data.
    staff_only: [
      "/_calls/people/* /_calls/classroom/* /_calls/account/check_is_tutor",
      "/_calls/homework/* except /_calls/homework/list",
      "/_calls/notes/* except /_calls/notes/mine",
    ],
    refused: [(signed_out, "/_calls/account/my_name"), (clerk, only_for_admins)],
    leavers: [(leaver, admin.new_call(Server.people.set_disabled(leaver_id, true)))],
  }
}
