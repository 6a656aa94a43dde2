// Plays runs of actions on the real server and on a plain model, and compares all that's read back.
import server/scenarios { kill, start, wait }
import ../share/levels { Level }
import ../share/methods { Method, muddles }
import ../share/subtraction { Example, Fault, Number, written }
import ./classroom
import ./den { Outcome }
import ./main { play }
import ./notebook { Notebook }
import ./support/accounts { id_of, signed_in }
import ./support/class { dragon_of, set_level, with_dragon }

with scenarios

type Sum =
  | easy
  | nothing_off
  | one_borrow
  | no_borrow
  | short
  | short_and_small
  | two_borrows
  | zero_below
  | zero_lends
  | clever

// These were worked by hand, so that the model shares no arithmetic with the server.
table Sum.problem(self) -> (Number, Number, Str) {
  :easy            => (6, 2, "4")
  :nothing_off     => (42, 0, "42")
  :one_borrow      => (52, 17, "3'5")
  :no_borrow       => (58, 23, "35")
  :short           => (345, 21, "324")
  :short_and_small => (47, 5, "42")
  :two_borrows     => (432, 156, "2'7'6")
  :zero_below      => (57, 20, "37")
  :zero_lends      => (503, 127, "3'7'6")
  :clever          => (5_403, 107, "52'9'6")
}

table Sum.rules_out(self) -> List<Method> {
  :easy            => [:adds]
  :nothing_off     => [:always_borrows, :stops_early, :zero_gobbles]
  :one_borrow      => [:adds, :flips]
  :no_borrow       => [:adds, :always_borrows]
  :short           => [:adds, :always_borrows, :stops_early]
  :short_and_small => [:always_borrows, :stops_early]  // Adding also writes 42, since 7 + 5 ends in 2.
  :two_borrows     => [:adds, :flips, :borrows_once]
  :zero_below      => [:adds, :always_borrows, :zero_gobbles]
  :zero_lends      => [:adds, :flips, :borrows_once, :zero_lends]
  :clever          => muddles
}

fn Sum.is_within(self, level: Level) -> Bool { "{@problem().0}".size <= Int(level) + 2 }

fn Sum.example(self) -> Example {
  (top, bottom, answer) = @problem()
  written(top, bottom, answer)
}

type Child = ann | bo

type Action =
  | teach(Child, Sum)
  | teach_first(Child, Sum)
  | rub_out(Child, Sum)
  | rub_out_first(Child, Sum)
  | slip(Child)
  | hatch(Child)
  | set_level(Child, Level)
  | crash

type Actions = List<Action> where it.size <= 16

// Each lesson has the muddle that it cured.
data ModelDragon {
  level: Level,
  lessons: List<(Sum, Method?)> = [],
  rubbed_out: Set<Sum> = Set(),
  slips: Int = 0,
  tries: Int = 0,
}

fn ModelDragon.method(self) -> Method {
  short_list: List<Method> = [:adds, :flips, :always_borrows, :stops_early, :zero_gobbles, :correct]
  list = if @level is :two_digits { short_list } else { muddles + [Method.correct] }
  list.first_where(method => not @lessons.any(((sum, _)) => sum.rules_out().has(method))) else never
}

fn ModelDragon.teach(edit self, sum: Sum) -> Outcome {
  if @rubbed_out.has(sum) {
    _ = @rubbed_out.swap_remove(sum)
    return :brought_back
  }

  if @lessons.any(((known, _)) => known == sum) { return :repeated }
  method = @method()
  is_cure = sum.rules_out().has(method)
  @lessons.push((sum, if is_cure { method } else { none }))
  @tries = if is_cure { 0 } else { @tries + 1 }
  if is_cure { :cured(method) } else { :accepted }
}

fn expect_agreement(book: Notebook, model: ModelDragon) {
  expect book.dragon.method == model.method() and book.dragon.level == model.level
  expect book.dragon.cured == model.lessons.filter_map(((_, cured)) => cured)

  cards = model.lessons.filter(((sum, _)) => not model.rubbed_out.has(sum))
  expect book.accepted.reversed().map(entry => (entry.example, entry.cured))
    == cards.map(((sum, cured)) => (sum.example(), cured))
  expect book.dragon.lesson_count == cards.size
  expect book.dragon.rubbed_out_count == model.rubbed_out.size
  expect book.dragon.tries_since_cure == model.tries
  expect book.sent_back.size == model.slips and book.dragon.slip_count == model.slips
}

// Ann starts at `anns_level`, and Bo at 4 digits.
fn play_against_model(anns_level: Level, actions: [Action]) {
  play(() => {
    clients = [with_dragon("ann", "Pip", level: anns_level), with_dragon("bo", "Zog")]
    tutor = signed_in("admin")
    ids = [id_of(tutor, "ann"), id_of(tutor, "bo")]
    var levels = [anns_level, Level.four_digits]
    var families = levels.map(level => List.filled(1, ModelDragon { level }))
    for action in actions {
      match action {
        :teach(child, sum) | :teach_first(child, sum) => {
          edit family = families[Int(child)]
          number = if action is :teach_first(_, _) { 1 } else { family.size }
          teaching = Server.den.teach(number, sum.example())
          if sum.is_within(family[number - 1].level) {
            expect clients[Int(child)].send(teaching) == family[number - 1].teach(sum)
          } else {
            expect clients[Int(child)].send(teaching) fails e and e.kind is :invalid
          }
        }
        :rub_out(child, sum) | :rub_out_first(child, sum) => {
          edit family = families[Int(child)]
          number = if action is :rub_out_first(_, _) { 1 } else { family.size }
          rubbing = Server.den.rub_out(number, sum.example())
          if family[number - 1].lessons.has((sum, none)) {
            clients[Int(child)].send(rubbing)
            _ = family[number - 1].rubbed_out.add(sum)
          } else {
            expect clients[Int(child)].send(rubbing) fails e and e.kind is :invalid
          }
        }
        :slip(child) => {
          edit family = families[Int(child)]
          expect clients[Int(child)].send(Server.den.teach(family.size, written(52, 17, "45")))
            == :sent_back(Fault { place: :ones, kind: :missing_borrow })
          family[family.size - 1].slips += 1
          family[family.size - 1].tries += 1
        }
        :hatch(child) => {
          edit family = families[Int(child)]
          (newest, level) = (family[family.size - 1], levels[Int(child)])
          may_hatch = newest.method() is :correct or newest.level != level
          reply = clients[Int(child)].post_call(Server.den.hatch(:gold, "Rex"))
          expect reply.contains("You already have") == not may_hatch
          if may_hatch { family.push(ModelDragon { level }) }
        }
        :set_level(child, level) => {
          tutor.send(Server.classroom.set_level(ids[Int(child)], level))
          levels[Int(child)] = level
        }
        :crash => {
          kill()
          start([])
        }
      }

      wait(1s)  // to keep within the limit in routes.stet
      pupils = tutor.send(Server.classroom.pupils())
      expect pupils.map(pupil => (pupil.id, pupil.name)) == [(ids[0], "ann"), (ids[1], "bo")]
      for i, family in families {
        books = List.filled_by(family.size, n => clients[i].send(Server.notebook.read(none, n + 1)))
        summaries = books.map(book => book.dragon)
        for n, book in books {
          expect_agreement(book, family[n])
          expect book.child_name == Child.all[i].name and book.family == summaries
          expect tutor.send(Server.notebook.read(ids[i], n + 1)) == book
          expect clients[1 - i].send(Server.notebook.read(ids[i], n + 1)) fails e
            and e.kind is :not_found
        }

        expect dragon_of(clients[i]) == summaries.last() and pupils[i].dragon == summaries.last()
        expect pupils[i].level == levels[i] and clients[i].send(Server.den.my_level()) == levels[i]
      }
    }
  })
}

test "what children and tutors are told agrees with a plain model" (
  level: Level,
  actions: Actions,
) {
  set_time_limit(120s)
  play_against_model(level, actions)
}

test "the model agrees while one child raises three dragons and another raises one" {
  var actions: List<Action> = [
    :teach(:bo, :clever), :hatch(:bo), :slip(:bo), :teach(:bo, :clever), :hatch(:bo),
  ]
  for sum in Sum.all {
    actions.extend([:teach(:ann, sum), :teach_first(:bo, sum), :crash])
  }

  play_against_model(each(Level.all), actions)
}

test "the model agrees while a child moves down and up, and hatches before a dragon is grown" {
  var actions = List<Action>()
  for level in [Level.two_digits, :three_digits, :four_digits] {
    actions.extend([:hatch(:ann), :set_level(:ann, level), :teach(:ann, :short), :hatch(:ann)])
    actions.extend([:teach(:ann, :short), :teach_first(:ann, :clever), :slip(:ann), :crash])
  }

  play_against_model(:three_digits, actions)
}

test "the model agrees while each card is rubbed out as it's taught, and later taught again" {
  set_time_limit(120s)
  var actions: List<Action> = [:teach(:bo, :clever), :hatch(:bo)]
  sums: [Sum] = if each(true, false) { Sum.all } else { Sum.all.reversed() }
  for sum in sums {
    actions.extend([:teach(:ann, sum), :teach_first(:bo, sum), :teach(:bo, sum)])
    actions.extend([:rub_out(:ann, sum), :rub_out_first(:bo, sum)])
  }

  actions.push(:crash)
  for sum in Sum.all { actions.extend([:rub_out(:ann, sum), :teach(:ann, sum)]) }
  play_against_model(each(Level.two_digits, Level.four_digits), actions)
}
