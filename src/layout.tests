// These need a real layout, so they run in Chromium.
import calls { Edit }
import test_tabs { BrowserTab, css }
import server/scenarios { wait }
import ../share/subtraction { solved }
import ./den
import ./main { play }
import ./notes
import ./roles { Role }
import ./support/accounts { id_of, invited, signed_in }
import ./support/class { five_cures, set_homework, set_level, with_dragon }
import ./support/pages { fill_slate, holds, window_of }

with scenarios, test_tabs

// These are as wide as they can be, and have nowhere to wrap.
const longest_name = "W".repeat(100)
const longest_dragon_name = "W".repeat(20)

test "a long name doesn't push Sign out off the screen" {
  set_time_limit(120s)
  play(() => {
    tab = with_dragon("ann", longest_dragon_name, called: longest_name).open_tab("/account")
    tab.resize(1_280, 800)
    button = tab.bounding_box("Sign out")
    expect button.x + button.width <= 1_280.0
  })
}

test "the top bar fits at every width, with the whole of Sign out, however long the name is" {
  set_time_limit(180s)
  (role, name) = (each(Role.tutor, Role.child), each("Mo", longest_name))
  play(() => {
    tab = invited("mo", role, called: name).open_tab("/account")

    // The bar is tightest just above 768, 864 and 1056, where it begins to show more.
    for width in [320, 390, 768, 769, 800, 820, 864, 865, 900, 1_024, 1_056, 1_057, 1_280] {
      tab.resize(width, 800)
      button = tab.bounding_box("Sign out")
      expect (width, button.x + button.width <= F64(width - 16)) == (width, true)
      expect button.height < 30.0 and not tab.overflows_horizontally("Sign out")
      expect not tab.overflows_horizontally(css(".shell > header"))
      expect not tab.overflows_horizontally(css(".shell > header nav"))
    }
  })
}

fn expect_fit(tab: BrowserTab) {
  for width in [320, 390, 768, 800, 900, 1_280] {
    tab.resize(width, 800)
    spilling = [
      "html", ".slate", ".paper", ".cover", ".advice", ".meadow", ".coverage", "dialog",
    ].filter(part => {
      tab.is_visible(css(part)) and tab.overflows_horizontally(css(part))
    })

    expect (tab.address(), width, spilling) == (tab.address(), width, [])
  }
}

test "every screen fits a phone, a tablet and a laptop, with the longest words and numbers" {
  set_time_limit(180s)
  play(() => {
    (ann, tutor) =
      (with_dragon("ann", longest_dragon_name, called: longest_name), signed_in("admin"))
    (ann_id, sheet) = (id_of(tutor, "ann"), set_homework("W".repeat(60), [(5_403, 1_107)]))
    _ = tutor.send(Server.notes.write(ann_id, Edit.of("", "W".repeat(300))))
    set_level("ann", :three_digits)  // so that she's offered an egg, and her row has both levels

    tab = ann.open_tab("/")
    fill_slate(tab, 5_403, 1_107, "42'9'6")
    expect_fit(tab)
    tab.click(css(".tile"))
    expect_fit(tab)
    for path in ["/notebook", "/egg", "/account"] {
      tab.visit(path)
      expect_fit(tab)
    }

    office = tutor.open_tab("/muddles")
    expect_fit(office)
    for path in ["/class", "/class/{ann_id}", "/homework", "/homework/{sheet.id}", "/people"] {
      office.visit(path)
      expect_fit(office)
    }
  })
}

test "the whole of a namesake's address shows at every width, however long it and the name are" {
  set_time_limit(180s)
  name = each("Al", longest_name)
  play(() => {
    mailboxes = ["w".repeat(63) + "a", "w".repeat(63) + "b"]
    for mailbox in mailboxes { _ = with_dragon(mailbox, "Pip", called: name) }
    tutor = signed_in("admin")
    (office, id) = (tutor.open_tab("/class"), id_of(tutor, mailboxes[0]))
    expect_fit(office)
    for width in [320, 390, 768, 900, 1_280] {
      office.resize(width, 800)
      ladder = office.bounding_box(css(".ladder"))
      boxes = office.bounding_boxes(css(".email"))
      expect boxes.size == 4
      expect boxes.all(box => ladder.x <= box.x and box.x + box.width <= ladder.x + ladder.width)
      for end in ["a@example.com", "b@example.com"] {
        for place in [".pupil .email", "td .email"] {
          expect not office.overflows_horizontally(css(place, showing: end))
        }
      }
    }

    office.visit("/class/{id}")
    expect_fit(office)
  })
}

// Whether all of it is in the top half of a window of this size, and below the bar.
fn is_near_top(tab: BrowserTab, target: Str, width: Int, height: Int) -> Bool {
  (box, bar) = (tab.bounding_box(target), tab.bounding_box(css(".shell > header")))
  holds(window_of(width, height / 2), box) and bar.y + bar.height <= box.y
}

test "a child sees whose sign-in it is without scrolling, before and after they hatch an egg" {
  set_time_limit(120s)
  (name, (width, height)) = (each("Ann", longest_name), each((320, 480), (1_280, 800)))
  play(() => {
    tab = invited("ann", called: name).open_tab("/")
    tab.resize(width, height)
    expect tab.is_visible("Not {name}? Sign out")
      and is_near_top(tab, css(".not-you b"), width, height)
    tab.type("Your dragon's name", "Pip")
    tab.click("Hatch my egg")
    wait(1s)
    expect tab.texts(css("h1")) == ["Pip"]
    expect tab.is_visible("Not {name}? Sign out")
      and is_near_top(tab, css(".not-you b"), width, height)
    expect tab.overflows_horizontally(css(".not-you .name")) == (name != "Ann")
  })
}

test "Rub out is inside its card, and its question is on the screen, at every width" {
  set_time_limit(120s)
  play(() => {
    ann = with_dragon("ann", longest_dragon_name, called: longest_name)
    for example in [solved(6, 2), solved(9_999, 8_888), solved(9, 4)] {
      _ = ann.send(Server.den.teach(1, example))
    }

    (tab, button) = (ann.open_tab("/notebook"), "Rub out 9999 − 8888")
    for width in [320, 360, 390, 768, 800, 1_280] {
      tab.resize(width, 568)
      (box, card) = (tab.bounding_box(button), tab.bounding_boxes(css(".entry"))[1])
      expect card.x <= box.x and box.x + box.width <= card.x + card.width
      expect card.x + card.width <= F64(width) and not tab.overflows_horizontally(button)

      tab.click(button)
      wait(1s)
      parts = tab.bounding_boxes(css("dialog, dialog h2, dialog p, dialog button"))
      expect parts.size == 5 and not tab.overflows_horizontally(css("dialog"))
      for part in parts { expect holds(window_of(width, 568), part) }

      tab.click("Cancel")
      wait(1s)
    }
  })
}

test "each egg's color is named on one line, inside its own choice" {
  set_time_limit(120s)
  play(() => {
    tab = invited("ann").open_tab("/")
    expect_fit(tab)
    for width in [320, 360, 390, 480, 1_280] {
      tab.resize(width, 800)
      (names, choices) =
        (tab.bounding_boxes(css(".eggs span")), tab.bounding_boxes(css(".eggs label")))
      expect names.size == 5
      for i, name in names {
        expect name.height < 30.0
        expect choices[i].x <= name.x and name.x + name.width <= choices[i].x + choices[i].width
      }
    }
  })
}

test "a level can be seen and chosen in the class table at every width, without leaving it" {
  set_time_limit(120s)
  play(() => {
    _ = (with_dragon("ann", "Pip", five_cures, :two_digits), set_homework("Week 1", [(52, 17)]))
    office = signed_in("admin").open_tab("/class")
    expect_fit(office)
    for width in [320, 390, 768, 900, 1_280] {
      office.resize(width, 800)
      for box in office.bounding_boxes(css(".level select, .level small")) {
        expect 0.0 <= box.x and box.x + box.width <= F64(width)
      }

      office.click("Level for ann")  // The row's link covers the rest of it.
      office.press("escape")
      expect office.address() == "/class" and office.is_visible("Ready to move up")
    }
  })
}
