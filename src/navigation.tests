import test_tabs { BrowserTab, css }
import server/scenarios
import ./main { play }
import ./support/accounts { signed_in }
import ./support/class { with_dragon }

with scenarios, test_tabs

fn follow(tab: BrowserTab, link: Str, heading: Str) {
  tab.click(css("header nav a", text: link))
  expect tab.texts(css("h1")) == [heading] and tab.texts(css("header [aria-current]")) == [link]
}

test "each link in a child's bar leads to its screen" {
  play(() => {
    tab = with_dragon("ann", "Pip").open_tab("/")
    follow(tab, "Notebook", "Pip's notebook")
    follow(tab, "Teach", "Pip")
  })
}

test "each link in a tutor's bar leads to its screen" {
  play(() => {
    tab = signed_in("admin").open_tab("/")
    for link in ["Homework", "Muddles", "People"] { follow(tab, link, link) }
    follow(tab, "Class", "Your class")
  })
}
