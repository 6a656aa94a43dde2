// Plays runs of actions on the real server and on a plain model, and compares all that's read back.
import server/scenarios { kill, start, wait }
import ../share/methods { Method, muddles }
import ../share/subtraction { Example, Fault, Number, written }
import ./account { signed_in }
import ./classroom
import ./den { Outcome, dragon_of, with_dragon }
import ./main { play }
import ./notebook { Notebook }
import ./people { id_of }

with scenarios

type Sum =
  | easy
  | nothing_off
  | one_borrow
  | no_borrow
  | short
  | two_borrows
  | zero_below
  | zero_lends
  | clever

// These were worked by hand, so that the model shares no arithmetic with the server.
table Sum.problem(self) -> (Number, Number, Str) {
  :easy        => (6, 2, "4")
  :nothing_off => (42, 0, "42")
  :one_borrow  => (52, 17, "3'5")
  :no_borrow   => (58, 23, "35")
  :short       => (345, 21, "324")
  :two_borrows => (432, 156, "2'7'6")
  :zero_below  => (57, 20, "37")
  :zero_lends  => (503, 127, "3'7'6")
  :clever      => (5_403, 107, "52'9'6")
}

table Sum.rules_out(self) -> List<Method> {
  :easy        => [:adds]
  :nothing_off => [:always_borrows, :stops_early, :zero_gobbles]
  :one_borrow  => [:adds, :flips]
  :no_borrow   => [:adds, :always_borrows]
  :short       => [:adds, :always_borrows, :stops_early]
  :two_borrows => [:adds, :flips, :borrows_once]
  :zero_below  => [:adds, :always_borrows, :zero_gobbles]
  :zero_lends  => [:adds, :flips, :borrows_once, :zero_lends]
  :clever      => muddles
}

fn Sum.example(self) -> Example {
  (top, bottom, answer) = @problem()
  written(top, bottom, answer)
}

type Child = ann | bo
type Action = teach(Child, Sum) | teach_first(Child, Sum) | slip(Child) | hatch(Child) | crash
type Actions = List<Action> where it.size <= 16

// Each lesson has the muddle that it cured.
data ModelDragon { lessons: List<(Sum, Method?)> = [], slips: Int = 0 }

fn ModelDragon.method(self) -> Method {
  Method.all.first_where(method => not @lessons.any(((sum, _)) => sum.rules_out().has(method)))
    else never
}

fn ModelDragon.teach(edit self, sum: Sum) -> Outcome {
  if @lessons.any(((known, _)) => known == sum) { return :repeated }
  method = @method()
  is_cure = sum.rules_out().has(method)
  @lessons.push((sum, if is_cure { method } else { none }))
  if is_cure { :cured(method) } else { :accepted }
}

fn expect_agreement(book: Notebook, model: ModelDragon) {
  expect book.dragon.method == model.method()
  expect book.dragon.cured == model.lessons.filter_map(((_, cured)) => cured)
  expect book.accepted.reversed().map(entry => (entry.example, entry.cured))
    == model.lessons.map(((sum, cured)) => (sum.example(), cured))
  expect book.sent_back.size == model.slips and book.dragon.slip_count == model.slips
}

fn play_against_model(actions: [Action]) {
  play(() => {
    (clients, tutor) = ([with_dragon("ann", "Pip"), with_dragon("bo", "Zog")], signed_in("admin"))
    ids = [id_of(tutor, "ann"), id_of(tutor, "bo")]
    var families = List.filled_by(2, _ => List.filled(1, ModelDragon {}))
    for action in actions {
      match action {
        :teach(child, sum) | :teach_first(child, sum) => {
          edit family = families[Int(child)]
          number = if action is :teach_first(_, _) { 1 } else { family.size }
          expect clients[Int(child)].send(Server.den.teach(number, sum.example()))
            == family[number - 1].teach(sum)
        }
        :slip(child) => {
          edit family = families[Int(child)]
          expect clients[Int(child)].send(Server.den.teach(family.size, written(52, 17, "45")))
            == :sent_back(Fault { place: :ones, kind: :missing_borrow })
          family[family.size - 1].slips += 1
        }
        :hatch(child) => {
          edit family = families[Int(child)]
          is_grown = family[family.size - 1].method() is :correct
          reply = clients[Int(child)].post_call(Server.den.hatch(:gold, "Rex"))
          expect reply.contains("You already have") == not is_grown
          if is_grown { family.push(ModelDragon {}) }
        }
        :crash => {
          kill()
          start([])
        }
      }

      wait(1s)  // to keep within the limit in routes.stet
      pupils = tutor.send(Server.classroom.pupils())
      expect pupils.map(pupil => (pupil.id, pupil.name)) == [(ids[0], "ann"), (ids[1], "bo")]
      for i, family in families {
        books = List.filled_by(family.size, n => clients[i].send(Server.notebook.read(none, n + 1)))
        summaries = books.map(book => book.dragon)
        for n, book in books {
          expect_agreement(book, family[n])
          expect book.child_name == Child.all[i].name and book.family == summaries
          expect tutor.send(Server.notebook.read(ids[i], n + 1)) == book
          expect clients[1 - i].send(Server.notebook.read(ids[i], n + 1)) fails e
            and e.kind is :not_found
        }

        expect dragon_of(clients[i]) == summaries.last() and pupils[i].dragon == summaries.last()
      }
    }
  })
}

test "what children and tutors are told agrees with a plain model" (actions: Actions) {
  set_time_limit(120s)
  play_against_model(actions)
}

test "the model agrees while one child raises three dragons and another raises one" {
  var actions: List<Action> = [
    :teach(:bo, :clever), :hatch(:bo), :slip(:bo), :teach(:bo, :clever), :hatch(:bo),
  ]
  for sum in Sum.all {
    actions.extend([:teach(:ann, sum), :teach_first(:bo, sum), :crash])
  }

  play_against_model(actions)
}
