// A tutor sets each child's level, and a dragon takes it when it hatches.
import tasks
import test_tabs { BrowserTab, css }
import server/scenarios { TestClient, anonymous, becomes_true, kill, start, wait }
import ../share/levels { Level }
import ../share/subtraction { Number, solved, written }
import ./classroom
import ./den
import ./main { play }
import ./notebook
import ./people
import ./support/accounts { id_of, invited, signed_in }
import ./support/class { dragon_of, five_cures, set_level, with_dragon }

with scenarios, test_tabs

fn levels_in_class(tutor: TestClient) -> List<(Text, Level)> {
  tutor.send(Server.classroom.pupils()).map(pupil => (pupil.name, pupil.level))
}

fn invite_by_form(office: BrowserTab, name: Str) {
  office.type("Their name", name)
  office.type("Their email", "{name}@example.com")
  office.click("Invite")
  wait(1s)
}

test "a tutor chooses a level when inviting a child, and it's 4 digits unless they do" {
  play(() => {
    tutor = signed_in("admin")
    office = tutor.open_tab("/people")
    office.type("Their level", "2 digits")
    invite_by_form(office, "ann")
    invite_by_form(office, "bo")
    expect levels_in_class(tutor) == [("ann", :two_digits), ("bo", :four_digits)]

    office.type("Their level", "3 digits")
    invite_by_form(office, "ann")
    expect levels_in_class(tutor) == [("ann", :three_digits), ("bo", :four_digits)]
  })
}

test "an example above a dragon's level is refused, right or wrong, and nothing is saved" {
  (level, most) = each((Level.two_digits, 99), (:three_digits, 999))
  play(() => {
    ann = with_dragon("ann", "Pip", level: level)
    before = ann.send(Server.notebook.read(none, none))
    wait(1m)
    for example in [solved(most + 1, 1), written(most + 1, 1, "5")] {
      expect ann.send(Server.den.teach(1, example)) fails e
        and e.message == "Pip's numbers only go up to {most}."
    }

    expect ann.send(Server.notebook.read(none, none)) == before
    expect ann.send(Server.den.teach(1, solved(most, 1))) == :cured(:adds)
  })
}

test "a dragon keeps its own limit when its child's level changes" {
  play(() => {
    (ann, bo) = (with_dragon("ann", "Pip", level: :two_digits), with_dragon("bo", "Zog"))
    set_level("ann", :four_digits)
    set_level("bo", :two_digits)
    expect ann.send(Server.den.teach(1, solved(100, 1))) fails e and e.kind is :invalid
    expect bo.send(Server.den.teach(1, solved(9_999, 1))) == :cured(:adds)
  })
}

test "only a tutor can set a level, and only a child's, and only to one of the three" {
  play(() => {
    (ann, _, tutor) = (invited("ann", level: :two_digits), invited("bo"), signed_in("admin"))
    (ann_id, bo_id) = (id_of(tutor, "ann"), id_of(tutor, "bo"))
    for id in [ann_id, bo_id] {
      setting = Server.classroom.set_level(id, :three_digits)
      expect ann.send(setting) fails e and e.kind is :forbidden
      expect anonymous().send(setting) fails e and e.kind is :signed_out
    }

    for id in ["nobody", id_of(tutor, "admin")] {
      expect tutor.send(Server.classroom.set_level(id, :two_digits)) fails e
        and e.kind is :not_found
    }

    for level in [`1`, `5`, `"one_digit"`, `"five_digits"`] {
      expect set_by_hand(tutor, ann_id, level) == 400
    }

    expect levels_in_class(tutor) == [("ann", :two_digits), ("bo", :four_digits)]
    expect set_by_hand(tutor, ann_id, `"three_digits"`) == 200
  })
}

fn set_by_hand(tutor: TestClient, id: Str, level: Str) -> Int {
  tutor.post("/_calls/classroom/set_level", "\{\"child_id\":\"{id}\",\"level\":{level}}").status()
}

test "an egg that hatches as the level changes has the new level, or is refused" {
  play(() => {
    (bo, tutor) = (with_dragon("bo", "Zog"), signed_in("admin"))
    setting = Server.classroom.set_level(id_of(tutor, "bo"), :two_digits)
    simulate(only: [], () => {
      replies = tasks.map_index(3, i => {
        if i == 0 { tutor.post_call(setting) } else { bo.post_call(Server.den.hatch(:sky, "Rex")) }
      })

      hatched = replies[1..].count(reply => reply.status() == 200)
      family = bo.send(Server.notebook.read(none, none)).family.map(it => it.level)
      expect hatched <= 1 and family[..] == [Level.four_digits, :two_digits][..1 + hatched]
    })
  })
}

test "a change of level gives no 26th egg" {
  play(() => {
    (ann, tutor) = (invited("ann"), signed_in("admin"))
    id = id_of(tutor, "ann")
    for number in 1..=25 {
      ann.send(Server.den.hatch(:sky, "Zog"))
      tutor.send(Server.classroom.set_level(id, Level.all[number % 2]))
    }

    expect ann.send(Server.den.hatch(:sky, "Zog")) fails e and e.message.contains("no eggs left")
    expect dragon_of(ann).number == 25 and not ann.open_tab("/").screen().contains("egg")
  })
}

fn hatch_new_egg(tab: BrowserTab, name: Str) {
  tab.click("New egg")
  tab.type("Your dragon's name", name)
  tab.click("Hatch my egg")
}

test "a child is offered an egg while their level isn't their dragon's, and the notebook keeps both" {
  play(() => {
    bo = with_dragon("bo", "Zog", five_cures)
    (tab, zog) = (bo.open_tab("/"), bo.send(Server.notebook.read(none, 1)))
    expect not tab.is_visible("New egg")
    set_level("bo", :two_digits)
    expect becomes_true(15s, () => tab.is_visible("New egg"))
    expect tab.is_visible("You may hatch a new egg, with numbers up to 99.")
    expect tab.is_visible("Clue") and bo.send(Server.notebook.read(none, 1)) == zog

    set_level("bo", :four_digits)
    expect becomes_true(15s, () => not tab.is_visible("New egg") and tab.count(css(".offer")) == 0)
    expect bo.send(Server.den.hatch(:sky, "Rex")) fails e and e.message.contains("already have Zog")

    set_level("bo", :two_digits)
    expect becomes_true(15s, () => tab.is_visible("New egg"))
    hatch_new_egg(tab, "Rex")
    expect tab.is_visible("0 of 5 muddles beaten") and not tab.is_visible("New egg")

    kill()
    start([])
    tab.visit("/notebook")
    expect tab.texts(css(".level")) == ["2 digits"] and tab.texts(css(".stats dd"))[0] == "0 of 5"
    tab.click("1. Zog")
    expect tab.texts(css(".level")) == ["4 digits"] and tab.texts(css(".stats dd"))[0] == "4 of 7"
  })
}

fn level_notes(office: BrowserTab) -> List<Text> { office.texts(css("td .level small")) }

test "a tutor changes a level in the class table, even before the child has accepted or hatched" {
  play(() => {
    (_, _, tutor) = (with_dragon("ann", "Pip"), invited("bo"), signed_in("admin"))
    tutor.send(Server.people.invite("cy", "cy@example.com", :child))
    (office, other) = (tutor.open_tab("/class"), tutor.open_tab("/class", browser: "phone"))
    for (name, label) in [("ann", "3 digits"), ("bo", "2 digits"), ("cy", "3 digits")] {
      office.type("Level for {name}", label)
    }

    expect becomes_true(15s, () => other.value("Level for cy") == "three_digits")
    expect levels_in_class(tutor)
      == [("ann", :three_digits), ("bo", :two_digits), ("cy", :three_digits)]
    expect office.value("Level for ann") == "three_digits"
    expect level_notes(office) == ["Dragon: 4 digits"]
  })
}

test "a level that couldn't be saved goes back to the one that is" {
  play(() => {
    (_, tutor) = (invited("ann"), signed_in("admin"))
    office = tutor.open_tab("/class")
    office.set_network(:offline)
    office.type("Level for ann", "2 digits")
    wait(1m)
    expect office.value("Level for ann") == "four_digits"
  })
}

test "the Level column sorts by the child's level, and not the dragon's" {
  play(() => {
    _ = with_dragon("ann", "Pip", level: :two_digits)
    _ = (with_dragon("bo", "Zog"), with_dragon("cy", "Rex", level: :three_digits))
    set_level("ann", :four_digits)
    set_level("bo", :two_digits)
    office = signed_in("admin").open_tab("/class")
    office.click(css("th button", showing: "Level"))
    expect office.texts(css("tbody .row-link")) == ["bo", "cy", "ann"]
    expect level_notes(office) == ["Dragon: 4 digits", "Dragon: 2 digits"]
  })
}

test "only a grown dragon at its child's level, below 4 digits, reads Ready to move up" {
  (level, is_grown) = (each(Level.all), each(false, true))
  play(() => {
    rest: List<(Number, Number)> = if level is :two_digits { [] } else { [(503, 127)] }
    _ = with_dragon("ann", "Pip", if is_grown { five_cures + rest } else { five_cures[..4] }, level)
    office = signed_in("admin").open_tab("/class")
    expect office.has_text(css("tbody"), "Fully grown") == is_grown
    expect level_notes(office).join("")
      == if is_grown and level is not :four_digits { "Ready to move up" } else { "" }
  })
}

test "a child who is moved up keeps their grown dragon, and starts the next at the new level" {
  play(() => {
    ann = with_dragon("ann", "Pip", five_cures, :two_digits)
    (tab, office) = (ann.open_tab("/"), signed_in("admin").open_tab("/class"))
    expect level_notes(office) == ["Ready to move up"]
      and office.value("Level for ann") == "two_digits"
    office.type("Level for ann", "3 digits")
    expect becomes_true(15s, () => level_notes(office) == ["Dragon: 2 digits"])
    expect becomes_true(15s, () => tab.has_text(css(".meadow"), "numbers up to 999"))
    expect tab.is_visible("5 of 5 muddles beaten")

    hatch_new_egg(tab, "Zog")
    expect tab.is_visible("0 of 7 muddles beaten") and tab.texts(css(".level")) == ["3 digits"]
    expect becomes_true(15s, () => level_notes(office).is_empty())
  })
}
