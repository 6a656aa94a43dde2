import test_tabs { css, open_tab }
import server/scenarios { anonymous, becomes_true, checkpoint, last_as_reply, wait }
import ../share/subtraction { solved, written }
import ./den
import ./main { play }
import ./notebook
import ./people
import ./support/accounts { id_of, invited, mailed_code, sign_in_by_form, signed_in }
import ./support/class { set_homework, with_dragon }

with scenarios, test_tabs

test "the tutor sees where every dragon is, and which child is stuck" {
  play(() => {
    _ = (set_homework("Week 1", [(73, 28), (86, 32)]), set_homework("Week 2", [(602, 238)]))
    _ = with_dragon("di", "Ash", [(5_403, 107), (1, 0), (2, 0), (3, 0)])
    bo = with_dragon("bo", "Zog", [(7, 3), (58, 23), (9, 1)])
    _ = bo.send(Server.den.teach(1, written(52, 17, "45")))
    _ = (with_dragon("ann", "Pip", [(7, 3), (8, 3), (9, 3)]), invited("cy"), invited("mo", :tutor))
    wait(2h)

    tab = signed_in("admin").open_tab("/")
    expect tab.texts(css(".stats dd")) == ["3 of 4", "1", "1", "10"]
    expect tab.texts(css(".rung.flips .pupil")) == ["bo", "ann"]
    expect tab.texts(css(".rung.correct .pupil")) == ["di"] and tab.count(css(".pupil")) == 3
    expect tab.texts(css("tbody tr")) == [
      "ann 4 digits Pip Flip-Flop 1 of 3 3 0 2 hours ago",
      "bo 4 digits Zog Flip-Flop 1 of 3 3 1 3 tries 2 hours ago",
      "cy 4 digits Not hatched",
      "di 4 digits Ash Fully grown 3 of 3 4 0 2 hours ago",
    ]

    // Methods sort in the order that they're met, and not by their titles.
    _ = with_dragon("ed", "Rex")
    expect becomes_true(15s, () => tab.count(css("tbody tr")) == 5)
    tab.click(css("th button", showing: "Method"))
    expect tab.texts(css("tbody .row-link")) == ["ed", "bo", "ann", "di"]

    tab.click("bo and Zog")
    expect tab.is_visible("Zog's notebook")
  })
}

test "the class table counts every example that was sent back" {
  play(() => {
    ann = with_dragon("ann", "Pip", [(7, 3)])
    for _ in 0..2 { _ = ann.send(Server.den.teach(1, written(52, 17, "45"))) }
    wait(2h)
    tab = signed_in("admin").open_tab("/class")
    expect tab.texts(css("tbody tr")) == ["ann 4 digits Pip Flip-Flop 1 2 2 hours ago"]
  })
}

test "a dragon moves along the tutor's screen as it's cured" {
  play(() => {
    tab = signed_in("admin").open_tab("/class")
    expect tab.has_text(css(".empty"), "No children have joined yet. Invite each one by email")
    ann = with_dragon("ann", "Pip")
    expect becomes_true(15s, () => tab.count(css(".rung.adds .pupil")) == 1)
    _ = ann.send(Server.den.teach(1, solved(52, 17)))
    expect becomes_true(15s, () => tab.count(css(".rung.always_borrows .pupil")) == 1)
  })
}

test "an invitation says what the game is, and its row follows the child until they hatch an egg" {
  play(() => {
    (office, since) = (signed_in("admin").open_tab("/class"), checkpoint())
    office.click("Invite a child")
    office.type("Their name", "Ann")
    office.type("Their email", "ann@example.com")
    office.click("Invite")
    office.click("Class")
    expect office.texts(css("tbody tr")) == ["Ann 4 digits Invited"]

    code = mailed_code("ann", since)
    mail = last_as_reply(since.outgoing_calls("MAIL ann@example.com"))
    expect mail.header("subject") == "You're invited to Teach the Little Dragon"
    expect mail.contains(
      "Teach the Little Dragon. It's a game in which children practice subtraction"
    )

    tab = open_tab("/reset#{code}")
    tab.type("Password", "a-password")
    tab.click("Set password")
    expect becomes_true(15s, () => office.texts(css("tbody tr")) == ["Ann 4 digits Not hatched"])

    tab.click("Sign in with it")
    sign_in_by_form(tab, "ann", "a-password")
    tab.type("Your dragon's name", "Pip")
    tab.click("Hatch my egg")
    expect becomes_true(
      15s,
      () => office.texts(css("tbody td"))[..4] == ["Ann", "4 digits", "Pip", "Plus Muddle"],
    )
  })
}

test "a second invitation to an address that hasn't accepted replaces the first" {
  play(() => {
    tutor = signed_in("admin")
    tutor.send(Server.people.invite("Ann", "parent@example.com", :child, level: :two_digits))
    tutor.send(Server.people.invite("Cy", "parent@example.com", :child, level: :three_digits))
    expect tutor.open_tab("/class").texts(css("tbody tr")) == ["Cy 3 digits Invited"]
  })
}

test "a child who has left is off the list, and comes back with their dragon" {
  play(() => {
    (_, admin) = (with_dragon("ann", "Pip", [(7, 3)]), signed_in("admin"))
    admin.send(Server.people.set_disabled(id_of(admin, "ann"), true))
    expect admin.send(Server.classroom.pupils()).is_empty()
    admin.send(Server.people.set_disabled(id_of(admin, "ann"), false))
    expect admin.send(Server.classroom.pupils())[0].dragon?.lesson_count == 1
  })
}

test "only a tutor sees the class, and only while they are one" {
  play(() => {
    (ann, mo) = (with_dragon("ann", "Pip"), invited("mo", :tutor))
    expect ann.send(Server.classroom.pupils()) fails e and e.kind is :forbidden
    expect anonymous().send(Server.classroom.pupils()) fails e and e.kind is :signed_out

    reading = Server.notebook.read(mo.send(Server.classroom.pupils())[0].id, none)
    expect mo.send(reading).dragon.name == "Pip"
    signed_in("admin").send(Server.people.set_role(id_of(mo, "mo"), :child))
    expect mo.send(Server.classroom.pupils()) fails e and e.kind is :forbidden
    expect mo.send(reading) fails e and e.kind is :not_found
  })
}

test "the guide shows each method at work" {
  play(() => {
    tab = signed_in("admin").open_tab("/muddles")
    expect tab.count(css(".muddle")) == 8 and tab.count(css(".muddle .marked")) == 7
    expect tab.name_of(css("#about-flips .sum")) == "52 − 17 = 45, wrong in the ones"
  })
}

test "a child whose notebook is full may still need help" {
  set_time_limit(120s)
  play(() => {
    ann = with_dragon("ann", "Pip", List.filled_by(200, i => (i, 0)) + [(7, 3)])
    for bottom in 1..=3 {
      expect ann.send(Server.den.teach(1, solved(8, bottom))) is :no_room
    }

    tab = signed_in("admin").open_tab("/class")
    expect tab.texts(css("tbody .badge")) == ["3 tries"]
  })
}
