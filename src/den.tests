import tasks
import test_tabs { css, open_tab }
import server/scenarios { anonymous, kill, start }
import ../share/subtraction { Fault, solved, written }
import ./main { play }
import ./notebook
import ./people
import ./support/accounts { id_of, invited, sign_in_by_form, signed_in }
import ./support/class { dragon_of, with_dragon }

with scenarios

test "a child signs in, and hatches a dragon with the name and color that they chose"
    with test_tabs {
  play(() => {
    (tab, _) = (open_tab("/"), invited("ann"))
    sign_in_by_form(tab, "ann", "a-password")
    tab.click("Purple")
    tab.type("Your dragon's name", " ")
    tab.click("Hatch my egg")
    expect tab.is_visible("Choose a name of up to 20 letters.")
    tab.type("Your dragon's name", "Pip")
    tab.click("Hatch my egg")
    expect tab.texts(css("h1")) == ["Pip"]
    expect signed_in("ann").send(Server.den.mine())?.color == some(:plum)
  })
}

test "a second egg can't replace a dragon that's still learning" {
  play(() => {
    ann = invited("ann")
    ann.send(Server.den.hatch(:moss, "Pip"))
    expect ann.send(Server.den.hatch(:sky, "Zog")) fails e
      and e.message.contains("already have Pip")
    expect ann.send(Server.den.mine())?.name == "Pip"
  })
}

test "neither a tutor nor a visitor can hatch a dragon" {
  play(() => {
    hatching = Server.den.hatch(:moss, "Pip")
    expect signed_in("admin").send(hatching) fails e and e.kind is :forbidden
    expect anonymous().send(hatching) fails e and e.kind is :signed_out
  })
}

test "a right example changes the method, and a wrong one comes back with its column" {
  play(() => {
    ann = with_dragon("ann", "Pip")
    expect ann.send(Server.den.teach(1, written(58, 23, "35"))) == :cured(:adds)
    expect ann.send(Server.den.teach(1, written(52, 17, "4'5")))
      == :sent_back(Fault { place: :tens, kind: :wrong_digit })
    expect dragon_of(ann).method is :flips
    expect ann.send(Server.den.teach(1, written(52, 17, "3'5"))) == :cured(:flips)

    pip = dragon_of(ann)
    expect pip.method is :stops_early and pip.cured == [:adds, :flips]
    expect pip.lesson_count == 2 and pip.slip_count == 1
  })
}

test "nobody else can teach a child's dragon" {
  play(() => {
    (ann, teaching) = (with_dragon("ann", "Pip"), Server.den.teach(1, solved(7, 3)))
    expect invited("bo").send(teaching) fails e and e.message == "Hatch your egg first."
    expect signed_in("admin").send(teaching) fails e and e.kind is :forbidden
    expect anonymous().send(teaching) fails e and e.kind is :signed_out
    expect with_dragon("cy", "Zog").send(teaching) == :cured(:adds)
    expect dragon_of(ann).lesson_count == 0
  })
}

test "examples that are sent from several devices at once are all remembered" {
  play(() => {
    ann = with_dragon("ann", "Pip")
    examples = [solved(52, 17), solved(58, 23), solved(345, 21), solved(52, 17)]
    simulate(only: [], () => {
      _ = tasks.map_index(examples.size, i => ann.post_call(Server.den.teach(1, examples[i])))
      expect dragon_of(ann).lesson_count == 3 and dragon_of(ann).method is :borrows_once
    })
  })
}

test "when two devices cure the same muddle at once, just one is told that it did" {
  play(() => {
    (ann, examples) = (with_dragon("ann", "Pip"), [solved(7, 3), solved(9, 4)])
    simulate(only: [], () => {
      outcomes = tasks.map_index(2, i => ann.send(Server.den.teach(1, examples[i])))
      curer = outcomes.find(:cured(:adds)) else panic("neither was told of a cure")
      expect outcomes[1 - curer] is :accepted

      saved = ann.send(Server.notebook.read(none, none)).accepted
      expect saved.map(entry => (entry.example, entry.cured))
        == [(examples[1 - curer], none), (examples[curer], some(:adds))]
    })
  })
}

test "when two devices hatch an egg at once, just one does" {
  play(() => {
    (ann, names) = (invited("ann"), ["Pip", "Zog"])
    simulate(only: [], () => {
      replies = tasks.map_index(2, i => ann.post_call(Server.den.hatch(:moss, names[i])))
      pet = dragon_of(ann)
      expect pet.number == 1
      for i, reply in replies {
        expect reply.contains("You already have {pet.name}") == (names[i] != pet.name)
      }
    })
  })
}

test "an example counts once, even if it's sent again after the server is killed" {
  play(() => {
    ann = with_dragon("ann", "Pip", [(7, 3)])
    (same_call, wrong) = (ann.with_header("idempotency-key", "k1"), written(52, 17, "45"))
    first = same_call.send(Server.den.teach(1, wrong))
    kill()
    start([])
    expect same_call.send(Server.den.teach(1, wrong)) == first
    expect dragon_of(ann).slip_count == 1 and dragon_of(ann).method is :flips
  })
}

test "an example is saved whole or not at all, even if the server crashes or its disk fails" {
  play(() => {
    ann = with_dragon("ann", "Pip")
    (same_call, teaching) =
      (ann.with_header("idempotency-key", "k1"), Server.den.teach(1, solved(7, 3)))
    _ = simulate(() => same_call.post_call(teaching))
    expect same_call.send(teaching) == :cured(:adds)
    expect dragon_of(ann).lesson_count == 1 and dragon_of(ann).method is :flips
  })
}

test "an example from a screen that's out of date goes to the dragon that it showed" {
  play(() => {
    ann = with_dragon("ann", "Pip", [(5_403, 107)])
    ann.send(Server.den.hatch(:sky, "Zog"))
    expect ann.send(Server.den.teach(1, solved(7, 3))) is :accepted
    expect dragon_of(ann).name == "Zog" and dragon_of(ann).lesson_count == 0
  })
}

test "the eggs run out after 25 dragons, though the last still shows New egg" with test_tabs {
  play(() => {
    ann = invited("ann")
    for number in 1..=25 {
      ann.send(Server.den.hatch(:sky, "Zog"))
      _ = ann.send(Server.den.teach(number, solved(5_403, 107)))
    }

    expect ann.send(Server.den.hatch(:sky, "Zog")) fails e and e.message.contains("no eggs left")

    tab = ann.open_tab("/")
    expect tab.count("New egg") == 1
    tab.click("New egg")
    tab.type("Your dragon's name", "Rex")
    tab.click("Hatch my egg")
    expect tab.is_visible("You've raised 25 dragons, and there are no eggs left!")
    expect tab.value("Your dragon's name") == "Rex"
  })
}

test "a child who is made a tutor can't go on teaching" {
  play(() => {
    (ann, admin) = (with_dragon("ann", "Pip"), signed_in("admin"))
    admin.send(Server.people.set_role(id_of(admin, "ann"), :tutor))
    expect ann.send(Server.den.teach(1, solved(7, 3))) fails e and e.kind is :forbidden
  })
}
