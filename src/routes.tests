// What one account can cost the server.
import test_tabs { css }
import server/scenarios { wait }
import ../share/subtraction { solved, written }
import ./main { play }
import ./support/accounts { signed_in }
import ./support/class { dragon_of, sheet_of, with_dragon }
import ./support/pages { teach_pip }

with scenarios

test "a child who floods the server with examples is turned away, and others aren't" {
  set_time_limit(120s)
  play(() => {
    (ann, bo) = (with_dragon("ann", "Pip"), with_dragon("bo", "Zog"))
    teaching = Server.den.teach(1, written(52, 17, "45"))
    statuses = List.filled_by(300, _ => ann.post_call(teaching).status())
    expect statuses.has(429)
    expect bo.post_call(teaching).status() == 200

    wait(5s)
    expect dragon_of(ann).slip_count == statuses.count(status => status == 200)
  })
}

test "no account gets more than 100 calls at once and 20 a second, whatever it calls" {
  set_time_limit(120s)
  kind = each(0..5)
  play(() => {
    (ann, tutor) = (with_dragon("ann", "Pip"), signed_in("admin"))
    began = Clock.now()
    statuses = List.filled_by(200, i => match kind {
      0 => ann.post_call(Server.den.teach(1, solved(7, 3))).status()
      1 => ann.post_call(Server.den.hatch(:sky, "Zog")).status()
      2 => ann.post_call(Server.notebook.read(none, none)).status()
      3 => tutor.post_call(Server.classroom.pupils()).status()
      else => tutor.post_call(Server.homework.add(sheet_of("Week {i}", [(9, 4)]))).status()
    })

    expect statuses.count(status => status != 429) <= 100 + 20 * (Clock.now() - began).ms() / 1_000
    expect statuses[..50].all(status => status != 429)
  })
}

test "a child who teaches every second, with three tabs open, is never turned away" with test_tabs {
  set_time_limit(120s)
  play(() => {
    ann = with_dragon("ann", "Pip")
    tabs = [ann.open_tab("/notebook"), ann.open_tab("/"), ann.open_tab("/")]
    for top in 10..70 {
      teach_pip(tabs[2], top, 0, "{top}")
      expect tabs[2].value("Top number") == ""
      wait(1s)
    }

    expect dragon_of(ann).lesson_count == 60 and tabs[0].count(css(".entry")) == 60
  })
}
