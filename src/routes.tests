// What one account can cost the server.
import server/scenarios { wait }
import ../share/subtraction { written }
import ./den { dragon_of, with_dragon }
import ./main { play }

with scenarios

test "a child who floods the server with examples is turned away, and others aren't" {
  set_time_limit(120s)
  play(() => {
    (ann, bo) = (with_dragon("ann", "Pip"), with_dragon("bo", "Zog"))
    teaching = Server.den.teach(1, written(52, 17, "45"))
    statuses = List.filled_by(300, _ => ann.post_call(teaching).status())
    expect statuses.has(429)
    expect bo.post_call(teaching).status() == 200

    wait(5s)
    expect dragon_of(ann).slip_count == statuses.count(status => status == 200)
  })
}
