// What a tutor and a child are shown when children have matching names.
import test_tabs { BrowserTab, css }
import server/scenarios { TestClient, becomes_true }
import ./account
import ./classroom
import ./den
import ./homework
import ./main { play }
import ./notebook
import ./notes
import ./people
import ./support/accounts { id_of, invited, signed_in }
import ./support/class { with_dragon }

with scenarios, test_tabs

test "names match whatever their capitals, and the spaces at either end" {
  (name, other) = each(
    ("Sam", "Sam"),
    ("Sam", " sAM  "),
    ("Sam", "Sam\u{a0}"),
    ("Zoë", "ZOË"),
    ("Zoë", "Zoe\u{308}"),
  )
  expect have_namesakes([name, "Bo", other]) == [true, false, true]
}

expect have_namesakes(["Sam", "Samuel", "Sa m", "Zoe", "Zoë"]).all(has_one => not has_one)

expect have_namesakes(["Sam", "Bo", "sam", "Cy", "BO", "SAM"])
  == [true, true, true, false, true, true]

expect have_namesakes([]).is_empty()

fn children_in_table(office: BrowserTab) -> List<Text> {
  office.texts(css("tbody td:first-child")).sorted()
}

test "a tutor sees namesakes' addresses in all four places, and a note reaches the one that's shown" {
  play(() => {
    sam_a = with_dragon("sam.a", "Pip", called: "Sam")
    sam_b = with_dragon("sam.b", "Pip", called: "sam")
    samuel = with_dragon("samuel", "Pip", called: "Samuel")
    office = signed_in("admin").open_tab("/class")
    expect children_in_table(office) == ["Sam sam.a@example.com", "Samuel", "sam sam.b@example.com"]
    expect office.texts(css(".rung.adds .pupil"))
      == ["Sam sam.a@example.com", "sam sam.b@example.com", "Samuel"]

    for shown in ["Sam (sam.a@example.com)", "Samuel", "sam (sam.b@example.com)"] {
      office.click("Class")
      office.click("{shown} and Pip")
      expect office.is_visible("Taught by {shown}. Other children can't see this.")
      expect office.value("A note for {shown}") == ""
    }

    office.type("A note for sam (sam.b@example.com)", "Well done!")
    office.click("Save note")
    expect [sam_a, sam_b, samuel].map(it => it.send(Server.notes.mine())) == ["", "Well done!", ""]

    office.click("Class")
    office.type(css("input[type=search]"), "sam.b")
    expect becomes_true(2s, () => children_in_table(office) == ["sam sam.b@example.com"])
  })
}

// A child's screens, and the replies that they're drawn from.
fn seen_by(child: TestClient, tab: BrowserTab) -> List<Text> {
  screens = ["/", "/notebook", "/egg", "/account"].map(path => {
    tab.visit(path)
    tab.screen()
  })

  screens + [
    child.post_call(Server.account.my_name()).body,
    child.post_call(Server.den.mine()).body,
    child.post_call(Server.notebook.read(none, none)).body,
    child.post_call(Server.notes.mine()).body,
    child.post_call(Server.homework.list()).body,
  ]
}

test "an invited child is a namesake and a disabled one isn't, and the child is never the wiser" {
  play(() => {
    sam = with_dragon("sam.a", "Pip", called: "Sam")
    (_, admin) = (with_dragon("sam.b", "Pip", called: "sam"), signed_in("admin"))
    (sam_id, other_id) = (id_of(admin, "sam.a"), id_of(admin, "sam.b"))
    (office, book) = (admin.open_tab("/class"), admin.open_tab("/class/{sam_id}"))
    tab = sam.open_tab("/")
    at_first = seen_by(sam, tab)

    admin.send(Server.people.set_disabled(other_id, true))
    expect becomes_true(15s, () => children_in_table(office) == ["Sam"])
    expect becomes_true(15s, () => not book.screen().contains("sam.a@example.com"))
    expect office.texts(css(".pupil")) == ["Sam"] and book.value("A note for Sam") == ""
    expect seen_by(sam, tab) == at_first

    admin.send(Server.people.invite(" SAM ", "sam.c@example.com", :child))
    expect becomes_true(15s, () => {
      children_in_table(office) == ["SAM sam.c@example.com", "Sam sam.a@example.com"]
    })

    expect becomes_true(15s, () => book.is_visible("A note for Sam (sam.a@example.com)"))
    expect seen_by(sam, tab) == at_first
    expect not tab.received_text().contains("@example.com")
    expect sam.send(Server.classroom.namesake_email(sam_id)) fails e and e.kind is :forbidden
  })
}

test "a tutor isn't a namesake, and nor is someone whose invitation has been deleted" {
  play(() => {
    _ = (with_dragon("sam.a", "Pip", called: "Sam"), invited("sam.t", :tutor, called: "Sam"))
    admin = signed_in("admin")
    asking = Server.classroom.namesake_email(id_of(admin, "sam.a"))
    admin.send(Server.people.invite("Sam", "sam.c@example.com", :child))
    expect admin.send(asking) == "sam.a@example.com"
    admin.send(Server.people.withdraw(id_of(admin, "sam.c")))
    expect admin.send(asking) is none
    expect admin.send(Server.classroom.pupils()).map(it => it.email) == [none]
    admin.send(Server.people.set_role(id_of(admin, "sam.t"), :child))
    expect admin.send(asking) == "sam.a@example.com"
  })
}
