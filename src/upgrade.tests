// What's left from when anyone could join, and a sign-in lasted 30 days.
import server/backend
import server/http
import server/members
import server/saved_state
import server/scenarios { anonymous, kill, start, wait }
import server/verbs { Verbs }
import ../share/subtraction { solved }
import ./den
import ./main
import ./routes
import ./state { database }
import ./support/accounts { signed_in }
import ./support/class { dragon_of }

// Stands in for that server. Ann joins by a route of its own, which skips the mailed code.
fn earlier_main() {
  var options = copy state.store_options
  options.members.lifetime = 720h
  with saved_state.Store = database.open(options) {
    http.serve(
      "127.0.0.1",
      scenarios.port,
      routes.config(),
      routes.identify,
      backend.error_response,
      store: database.upkeep(),
      router => {
        routes.add(edit router)
        router.write("POST /join", (_: http.Anyone<http.NoLimit>, request: http.Request) => {
          login = members.login_in(request, "email")
          members.sign_up(request, login, database, (saved_state.Draft { state, tx }, ann) => {
            members.confirm_address(edit tx, ann.id, ann.name, members.allowed_by_app(), database)
            state.names.insert(ann.id, "Ann")
            http.empty(204)
          })
        })
      },
    )
  }
}

fn either_build() -> u8 {
  if Env.get("BUILD") != "earlier" { return main.main() }
  earlier_main() catch _ { return 1 }
  0
}

test "a child who joined by themselves keeps their dragon, but not their 30-day sign-in"
    with scenarios {
  scenarios.run(either_build, settings: ["BUILD=earlier"], () => {
    joining = `{"email":"ann@example.com","password":"a-password"}`
    expect anonymous().post("/join", joining).status() == 204
    ann = signed_in("ann")
    ann.send(Server.den.hatch(:moss, "Pip"))
    wait(3h)
    _ = ann.send(Server.den.teach(1, solved(86, 32)))

    kill()
    start(["BUILD=now"])
    expect ann.send(Server.den.mine()) fails e and e.kind is :signed_out
    pip = dragon_of(signed_in("ann"))
    expect pip.name == "Pip" and pip.cured == [:adds]
  })
}
