// This build starts on what an earlier one saved.
import server/backend
import server/http
import server/members
import server/private_rows { Private }
import server/saved_state
import server/scenarios { anonymous, kill, start, wait }
import server/store
import server/verbs { Verbs }
import ../share/colors { Color }
import ../share/subtraction { Example, solved, written }
import ./den
import ./dragon { DragonName, Slip }
import ./main
import ./routes
import ./state { Assignment, Note, UserName }
import ./support/accounts { signed_in }
import ./support/class { dragon_of, five_cures }

// These are the types as they were saved before there were levels.
data Lesson { example: Example, at: Moment } where example.is_right()

data Dragon {
  name: DragonName,
  color: Color,
  hatched_at: Moment,
  lessons: List<Lesson> = [],
  slips: List<Slip> = [],
  slip_count: Int = 0,
  tries_since_cure: Int = 0,
}

type State {
  names: store.Table<Text, UserName> = store.Table(),
  dragons: store.Table<(Text, Int), Private<Dragon>> = store.Table(),
  homework: store.Table<Text, Assignment> = store.Table(),
  notes: store.Table<Text, Private<Note>> = store.Table(),
}

State is store.Tables

State is saved_state.Stored {
  keeps_members = true
  keeps_jobs = true

  fn rules(_before: State, _after: State, edit _tx: saved_state.Tx) {}
}

const database_before_levels = saved_state.Database<State>.new()

fn earlier_dragon(at: Moment) -> Dragon {
  Dragon {
    name: "Pip",
    color: :moss,
    hatched_at: at,
    lessons: five_cures.map(((top, bottom)) => Lesson { example: solved(top, bottom), at }),
    slips: [Slip { example: written(5_403, 107, "5304"), at }],
    slip_count: 1,
    tries_since_cure: 2,
  }
}

fn earlier_options() -> saved_state.Options {
  var options = copy state.store_options
  options.members.lifetime = 720h
  options
}

// Stands in for an earlier build, which anyone could join. `on_join` saves the rows of whoever
// does, given their id and the time.
fn serve_earlier<S: saved_state.Stored>(
  database: saved_state.Database<S>,
  add_routes: fn(edit backend.Router),
  on_join: concurrent fn(edit S, Str, Moment),
) {
  http.serve(
    "127.0.0.1",
    scenarios.port,
    routes.config(),
    request => backend.identify(request, database.members()),
    backend.error_response,
    store: database.upkeep(),
    router => {
      add_routes(edit router)
      router.write("POST /join", (_: http.Anyone<http.NoLimit>, request: http.Request) => {
        login = members.login_in(request, "email")
        members.sign_up(request, login, database, (saved_state.Draft { state, tx }, ann) => {
          members.confirm_address(edit tx, ann.id, ann.name, members.allowed_by_app(), database)
          on_join(edit state, ann.id, tx.now)
          http.empty(204)
        })
      })
    },
  )
}

fn main_before_invitations() {
  with saved_state.Store = state.database.open(earlier_options()) {
    serve_earlier(state.database, routes.add, (db, id, _) => db.names.insert(id, "Ann"))
  }
}

// Today's routes can't serve its State, so it has none of them.
fn main_before_levels() {
  with saved_state.Store = database_before_levels.open(earlier_options()) {
    serve_earlier(
      database_before_levels,
      _ => {},
      (db, id, now) => db.dragons.insert((id, 1), Private(id, earlier_dragon(now))),
    )
  }
}

fn chosen_build() -> u8 {
  match Env.get("BUILD") else "" {
    "before_invitations" => main_before_invitations() catch _ { return 1 }
    "before_levels" => main_before_levels() catch _ { return 1 }
    else => return main.main()
  }

  0
}

fn have_ann_join() {
  joining = `{"email":"ann@example.com","password":"a-password"}`
  expect anonymous().post("/join", joining).status() == 204
}

test "a child who joined by themselves keeps their dragon, but not their 30-day sign-in"
    with scenarios {
  scenarios.run(chosen_build, settings: ["BUILD=before_invitations"], () => {
    have_ann_join()
    ann = signed_in("ann")
    ann.send(Server.den.hatch(:moss, "Pip"))
    wait(3h)
    _ = ann.send(Server.den.teach(1, solved(86, 32)))

    kill()
    start(["BUILD=now"])
    expect ann.send(Server.den.mine()) fails e and e.kind is :signed_out
    pip = dragon_of(signed_in("ann"))
    expect pip.name == "Pip" and pip.cured == [:adds]
  })
}

test "a child and a dragon from before levels are at 4 digits, with the same method and counts"
    with scenarios {
  scenarios.run(chosen_build, settings: ["BUILD=before_levels"], () => {
    have_ann_join()
    kill()
    start(["BUILD=now"])

    ann = signed_in("ann")
    pip = dragon_of(ann)
    expect ann.send(Server.den.my_level()) is :four_digits and pip.level is :four_digits
    expect pip.method is :borrows_once
    expect (pip.lesson_count, pip.slip_count, pip.tries_since_cure) == (5, 1, 2)

    // No card of theirs is rubbed out, until they do that.
    ann.send(Server.den.rub_out(1, solved(57, 20)))
    expect (pip.rubbed_out_count, dragon_of(ann).rubbed_out_count) == (0, 1)
    expect ann.send(Server.den.teach(1, solved(5_403, 107))) == :cured(:borrows_once)
  })
}
