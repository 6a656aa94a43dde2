// What someone has made on a screen, and not yet saved, is still there when they come back to it.
import test_tabs { BrowserTab, css }
import server/scenarios { wait }
import ./account { joined, signed_in }
import ./den { dragon_of, with_dragon }
import ./homework { set_homework }
import ./main { play }
import ./people { id_of }
import ./teaching { fill_slate, says }

with scenarios, test_tabs

test "a child can look in the notebook, and then teach the example that they had written" {
  play(() => {
    ann = with_dragon("ann", "Pip")
    tab = ann.open_tab("/")
    fill_slate(tab, 5_403, 107, "52'9'6")
    for link in ["Notebook", "Teach", "Teach Pip"] { tab.click(link) }
    expect dragon_of(ann).method is :correct
  })
}

test "a tutor can look up a muddle, and then save the sheet that they had written" {
  play(() => {
    tab = signed_in("admin").open_tab("/homework/new")
    tab.type("Title", "Week 1")
    tab.click("Suggest problems")
    tab.click("Muddles")
    tab.back()
    tab.click("Save")
    expect tab.texts(css("article h2")) == ["Week 1"] and tab.count(css(".problems li")) == 6
  })
}
