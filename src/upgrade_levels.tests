// What's left from before there were levels.
import server/backend
import server/http
import server/members
import server/private_rows { Private }
import server/saved_state
import server/scenarios { anonymous, kill, start }
import server/store
import server/verbs { Verbs }
import ../share/colors { Color }
import ../share/subtraction { Example, solved, written }
import ./den
import ./dragon { DragonName, Slip }
import ./main
import ./routes
import ./state { Assignment, Note, UserName }
import ./support/accounts { signed_in }
import ./support/class { dragon_of, five_cures }

// These are the types as that server saved them.
data Lesson { example: Example, at: Moment } where example.is_right()

data Dragon {
  name: DragonName,
  color: Color,
  hatched_at: Moment,
  lessons: List<Lesson> = [],
  slips: List<Slip> = [],
  slip_count: Int = 0,
  tries_since_cure: Int = 0,
}

type State {
  names: store.Table<Text, UserName> = store.Table(),
  dragons: store.Table<(Text, Int), Private<Dragon>> = store.Table(),
  homework: store.Table<Text, Assignment> = store.Table(),
  notes: store.Table<Text, Private<Note>> = store.Table(),
}

State is store.Tables

State is saved_state.Stored {
  keeps_members = true
  keeps_jobs = true

  fn rules(_before: State, _after: State, edit _tx: saved_state.Tx) {}
}

const database = saved_state.Database<State>.new()

fn earlier_dragon(at: Moment) -> Dragon {
  Dragon {
    name: "Pip",
    color: :moss,
    hatched_at: at,
    lessons: five_cures.map(((top, bottom)) => Lesson { example: solved(top, bottom), at }),
    slips: [Slip { example: written(5_403, 107, "5304"), at }],
    slip_count: 1,
    tries_since_cure: 2,
  }
}

// Stands in for that server. Its one route adds Ann and her dragon.
fn earlier_main() {
  with saved_state.Store = database.open(state.store_options) {
    http.serve(
      "127.0.0.1",
      scenarios.port,
      routes.config(),
      request => backend.identify(request, database.members()),
      backend.error_response,
      store: database.upkeep(),
      router => {
        router.write("POST /join", (_: http.Anyone<http.NoLimit>, request: http.Request) => {
          login = members.login_in(request, "email")
          members.sign_up(request, login, database, (saved_state.Draft { state, tx }, ann) => {
            members.confirm_address(edit tx, ann.id, ann.name, members.allowed_by_app(), database)
            state.dragons.insert((ann.id, 1), Private(ann.id, earlier_dragon(tx.now)))
            http.empty(204)
          })
        })
      },
    )
  }
}

fn either_build() -> u8 {
  if Env.get("BUILD") != "earlier" { return main.main() }
  earlier_main() catch _ { return 1 }
  0
}

test "a child and a dragon from before levels are at 4 digits, with the same method and counts"
    with scenarios {
  scenarios.run(either_build, settings: ["BUILD=earlier"], () => {
    joining = `{"email":"ann@example.com","password":"a-password"}`
    expect anonymous().post("/join", joining).status() == 204
    kill()
    start(["BUILD=now"])

    ann = signed_in("ann")
    pip = dragon_of(ann)
    expect ann.send(Server.den.my_level()) is :four_digits and pip.level is :four_digits
    expect pip.method is :borrows_once
    expect (pip.lesson_count, pip.slip_count, pip.tries_since_cure) == (5, 1, 2)

    // No card of theirs is rubbed out, until they do that.
    ann.send(Server.den.rub_out(1, solved(57, 20)))
    expect (pip.rubbed_out_count, dragon_of(ann).rubbed_out_count) == (0, 1)
    expect ann.send(Server.den.teach(1, solved(5_403, 107))) == :cured(:borrows_once)
  })
}
