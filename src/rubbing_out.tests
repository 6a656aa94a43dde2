// A child rubs out a "Nothing new" card.
import tasks
import server/scenarios { TestClient, anonymous, kill, start }
import ../share/subtraction { written }
import ./account { joined, signed_in }
import ./den { dragon_of, with_dragon }
import ./dragon { solved }
import ./main { play }
import ./notebook
import ./people { id_of }

with scenarios

// The first and the last of Pip's four examples are cures.
fn ann_with_four_cards() -> TestClient {
  with_dragon("ann", "Pip", [(6, 2), (9, 4), (8, 3), (52, 17)])
}

fn saved_cards(child: TestClient) -> List<Text> {
  child.send(Server.notebook.read(none, none)).accepted.map(entry => entry.example.problem.text())
}

test "a cure, an example that was sent back and one that was never taught can't be rubbed out" {
  play(() => {
    ann = ann_with_four_cards()
    ann.send(Server.den.rub_out(1, solved(9, 4)))
    slips = [written(7, 3, "5"), written(8, 3, "6")]
    for slip in slips { expect ann.send(Server.den.teach(1, slip)) is :sent_back(_) }

    book = ann.send(Server.notebook.read(none, none))
    for example in slips[..] + [solved(52, 17), solved(6, 2), solved(7, 3), solved(99, 11)] {
      expect ann.send(Server.den.rub_out(1, example)) fails e and e.kind is :invalid
    }

    for number in [-1, 0, 2] {
      expect ann.send(Server.den.rub_out(number, solved(8, 3))) fails e and e.kind is :not_found
    }

    expect ann.send(Server.notebook.read(none, none)) == book
    expect saved_cards(ann) == ["52 − 17", "8 − 3", "6 − 2"]
  })
}

test "nobody else can rub out a child's card, and nor can they once they're a tutor" {
  play(() => {
    (ann, tutor) = (ann_with_four_cards(), signed_in("admin"))
    (book, rubbing) =
      (ann.send(Server.notebook.read(none, none)), Server.den.rub_out(1, solved(8, 3)))
    expect joined("bo").send(rubbing) fails e and e.kind is :not_found
    expect with_dragon("cy", "Zog").send(rubbing) fails e and e.kind is :invalid
    expect tutor.send(rubbing) fails e and e.kind is :forbidden
    expect anonymous().send(rubbing) fails e and e.kind is :signed_out

    // The same call from a child who has that card too takes only their own.
    di = with_dragon("di", "Ash", [(6, 2), (8, 3)])
    di.send(rubbing)
    expect saved_cards(di) == ["6 − 2"]

    tutor.send(Server.people.set_role(id_of(tutor, "ann"), :tutor))
    expect ann.send(rubbing) fails e and e.kind is :forbidden
    expect ann.send(Server.notebook.read(none, none)) == book
  })
}

test "cards that are rubbed out and taught on several devices at once each count once" {
  play(() => {
    ann = ann_with_four_cards()
    ann.send(Server.den.rub_out(1, solved(9, 4)))
    simulate(only: [], () => {
      _ = tasks.map_index(4, i => match i {
        0 => {
          expect ann.send(Server.den.teach(1, solved(9, 4))) is :brought_back
        }
        1 => {
          expect ann.send(Server.den.teach(1, solved(7, 1))) is :accepted
        }
        else => ann.send(Server.den.rub_out(1, solved(8, 3)))
      })

      expect saved_cards(ann) == ["7 − 1", "52 − 17", "9 − 4", "6 − 2"]
      expect (dragon_of(ann).lesson_count, dragon_of(ann).rubbed_out_count) == (4, 1)
    })
  })
}

test "a rubbing out that's sent again late doesn't take a card that has come back" {
  play(() => {
    ann = ann_with_four_cards()
    (same_call, rubbing) =
      (ann.with_header("idempotency-key", "k1"), Server.den.rub_out(1, solved(9, 4)))
    same_call.send(rubbing)
    kill()
    start([])
    expect ann.send(Server.den.teach(1, solved(9, 4))) is :brought_back
    same_call.send(rubbing)
    expect saved_cards(ann) == ["52 − 17", "8 − 3", "9 − 4", "6 − 2"]
  })
}
