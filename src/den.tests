import test_tabs { css, open_tab }
import server/scenarios { anonymous }
import ./account { join_by_form, joined, signed_in }
import ./main { play }

with scenarios

test "a child joins, and hatches a dragon with the name and color that they chose" with test_tabs {
  play(() => {
    tab = open_tab("/")
    join_by_form(tab, "ann")
    tab.click("Purple")
    tab.type("Your dragon's name", " ")
    tab.click("Hatch my egg")
    expect tab.is_visible("Choose a name of up to 20 letters.")
    tab.type("Your dragon's name", "Pip")
    tab.click("Hatch my egg")
    expect tab.texts(css("h1")) == ["Pip"]
    expect signed_in("ann").send(Server.den.mine())?.color == some(:plum)
  })
}

test "a second egg can't replace a dragon that's still learning" {
  play(() => {
    ann = joined("ann")
    ann.send(Server.den.hatch(:moss, "Pip"))
    expect ann.send(Server.den.hatch(:sky, "Zog")) fails e
      and e.message.contains("already have Pip")
    expect ann.send(Server.den.mine())?.name == "Pip"
  })
}

test "neither a tutor nor a visitor can hatch a dragon" {
  play(() => {
    hatching = Server.den.hatch(:moss, "Pip")
    expect signed_in("admin").send(hatching) fails e and e.kind is :forbidden
    expect anonymous().send(hatching) fails e and e.kind is :signed_out
  })
}
