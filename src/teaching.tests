// A child teaches their dragon through the page.
import test_tabs { BrowserTab, css }
import server/scenarios { becomes_true, wait }
import ./den
import ./main { play }
import ./support/class { dragon_of, with_dragon }
import ./support/pages { fill_slate, says, teach_pip }

with scenarios, test_tabs

test "the dragon says whether an example cured it, fitted its muddle, or was a repeat" {
  play(() => {
    tab = with_dragon("ann", "Pip").open_tab("/")
    expect says(tab, "I've never seen a subtraction")
    teach_pip(tab, 58, 23, "35")
    expect says(tab, "take away, not add") and tab.value("Top number") == ""
    teach_pip(tab, 69, 14, "55")
    expect says(tab, "I'll keep my way")
    teach_pip(tab, 69, 14, "55")
    expect says(tab, "You've shown me that one before")
    teach_pip(tab, 5_403, 107, "52'9'6")
    expect says(tab, "I have to borrow! Now I can do them all!")
    teach_pip(tab, 9, 4, "5")
    expect says(tab, "That's right, and it's just how I'd do it!")
  })
}

test "a wrong example comes back with its faulty column marked, and can be mended" {
  play(() => {
    ann = with_dragon("ann", "Pip")
    tab = ann.open_tab("/")
    teach_pip(tab, 352, 117, "24'5")
    expect says(tab, "The digit in the tens column doesn't work out")
    expect tab.texts(css(".slate .marked .place-name")) == ["tens"]
    expect tab.value("Answer in the tens") == "4" and dragon_of(ann).lesson_count == 0

    tab.type("Answer in the tens", "3")
    tab.click("Teach Pip")
    expect dragon_of(ann).lesson_count == 1 and tab.count(css(".slate .marked")) == 0
  })
}

test "a right answer that doesn't show its borrow is sent back, and told how to" {
  play(() => {
    tab = with_dragon("ann", "Pip").open_tab("/")
    teach_pip(tab, 52, 17, "35")
    expect says(tab, "The ones column doesn't have enough on top. Try its Borrow button!")
    teach_pip(tab, 58, 23, "2'5")
    expect says(tab, "The ones column has enough on top. Does it need to borrow?")
  })
}

test "the slate rewrites the top digits as the child borrows, even across a zero" {
  play(() => {
    tab = with_dragon("ann", "Pip").open_tab("/")
    fill_slate(tab, 503, 27, "48'6")
    expect tab.texts(css(".slate .bottom")).join("") == "72"
    expect tab.texts(css(".slate .rewritten")).join(" ").trim() == "13 ?"
    tab.click("Borrow for the tens")
    expect tab.texts(css(".slate .rewritten")) == ["13", "9", "4"]

    tab.type("Top number", "504")
    expect tab.count(css(".slate .struck")) == 0 and tab.value("Answer in the ones") == ""
  })
}

test "an unfinished example isn't sent, but the front of an answer may be blank" {
  play(() => {
    ann = with_dragon("ann", "Pip")
    tab = ann.open_tab("/")
    tab.click("Teach Pip")
    expect tab.is_visible("Make up a problem first.")
    tab.type("Top number", "47")
    tab.type("Bottom number", "52")
    expect tab.is_visible("Put the bigger number first.")
    tab.type("Bottom number", "42")
    tab.click("Teach Pip")
    expect tab.is_visible("Write a digit in the ones column.")

    tab.type("Answer in the ones", "x")
    expect tab.value("Answer in the ones") == ""
    tab.type("Answer in the ones", "5")
    expect tab.is_focused("Answer in the tens")
    tab.click("Teach Pip")
    expect dragon_of(ann).lesson_count == 1 and dragon_of(ann).slip_count == 0
  })
}

test "a cure is told as a cure, whatever the network does" {
  play(() => {
    ann = with_dragon("ann", "Pip")
    tab = ann.open_tab("/")
    fill_slate(tab, 7, 3, "4")
    tab.set_network(each(:lost_request(1), :lost_reply(1), :repeat(5s)))
    tab.click("Teach Pip")
    wait(45s)
    expect says(tab, "take away, not add") and dragon_of(ann).lesson_count == 1
  })
}

test "the dragon tries the child's problem a column at a time, and learns nothing by it" {
  play(() => {
    ann = with_dragon("ann", "Pip", [(58, 23)])
    tab = ann.open_tab("/")
    tab.type("Top number", "748")
    tab.type("Bottom number", "263")
    tab.click("Let Pip try it")
    expect tab.texts(css(".thought")) == ["ones: 8 − 3 is 5."] and answer_so_far(tab) == "5"
    tab.click("Next column")
    expect tab.has_text(css(".thought.current"), "I'll flip it! 6 − 4 is 2.")
    expect answer_so_far(tab) == "25" and tab.count(css("dialog .marked")) == 0
    tab.click("Next column")
    tab.click("Is it right?")
    expect tab.is_visible("525 isn't right. It goes wrong in the tens column.")
    expect answer_so_far(tab) == "525" and tab.count(css("dialog .marked.tens")) == 1
    tab.click("Done")
    expect tab.value("Top number") == "748" and dragon_of(ann).lesson_count == 1
  })
}

test "a right answer with muddled working is called lucky" {
  play(() => {
    tab = with_dragon("ann", "Pip", [(52, 17)]).open_tab("/")
    tab.type("Top number", "15")
    tab.type("Bottom number", "12")
    for button in ["Let Pip try it", "Next column", "Is it right?"] { tab.click(button) }
    expect tab.is_visible("3 is right, but only by luck. The ones column is muddled.")
  })
}

fn answer_so_far(tab: BrowserTab) -> Text { tab.texts(css("dialog .answer")).reversed().join("") }

test "each clue gives away more, and they start again for the next muddle" {
  play(() => {
    tab = with_dragon("ann", "Pip", [(58, 23)]).open_tab("/")
    tab.click("Clue")
    expect says(tab, "I always take the smaller digit from the bigger one.")
    tab.click("Bigger clue")
    expect says(tab, "a top digit is smaller than the one under it")
    tab.click("Bigger clue")
    expect says(tab, "How would you do 52 − 17?") and tab.is_disabled("Bigger clue")
    teach_pip(tab, 52, 17, "3'5")
    tab.click("Clue")
    expect says(tab, "I stop as soon as the bottom number runs out.")
  })
}

test "the trail tells the muddles that were cured from the one that was skipped" {
  play(() => {
    tab = with_dragon("ann", "Pip", [(58, 23), (52, 17)]).open_tab("/")
    expect tab.has_text(css(".meadow"), "3 of 7 muddles beaten")
    for i, standing in ["cured", "cured", "skipped", "current", "ahead", "ahead", "ahead"] {
      expect tab.count(css(".meadow .stone:nth-child({i + 1}).{standing}")) == 1
    }
  })
}

test "a child whose dragon is grown can start again with a new egg" {
  play(() => {
    ann = with_dragon("ann", "Pip")
    tab = ann.open_tab("/")
    expect not tab.is_visible("New egg")
    teach_pip(tab, 5_403, 107, "52'9'6")
    tab.click("New egg")
    tab.type("Your dragon's name", "Zog")
    tab.click("Hatch my egg")
    expect tab.texts(css("h1")) == ["Zog"] and says(tab, "I've never seen a subtraction")
    fill_slate(tab, 7, 3, "4")
    tab.click("Teach Zog")
    expect dragon_of(ann).number == 2 and dragon_of(ann).method is :flips
  })
}

test "the dragon's borrows appear as it reaches them, and a 0 at the front isn't written" {
  play(() => {
    tab = with_dragon("ann", "Pip", [(432, 156), (345, 20)]).open_tab("/")
    tab.type("Top number", "1503")
    tab.type("Bottom number", "1427")
    tab.click("Let Pip try it")
    expect borrows_so_far(tab) == "13 9"  // Pip has Magic Nine, so the 5 isn't touched.
    tab.click("Close")

    tab.type("Top number", "1123")
    tab.type("Bottom number", "267")
    tab.click("Let Pip try it")
    expect borrows_so_far(tab) == "13 1"
    for _ in 0..3 { tab.click("Next column") }
    expect borrows_so_far(tab) == "13 11 10 0" and answer_so_far(tab) == "856"
  })
}

test "every digit of a long answer is drawn, with the zeros inside it" {
  play(() => {
    tab = with_dragon("ann", "Pip", [(5_403, 107)]).open_tab("/")
    tab.type("Top number", "5403")
    tab.type("Bottom number", "397")
    tab.click("Let Pip try it")
    for (digits, button) in [
      ("6", "Next column"), ("06", "Next column"), ("006", "Next column"), ("5006", "Is it right?"),
    ] {
      expect answer_so_far(tab) == digits
      tab.click(button)
    }

    expect answer_so_far(tab) == "5006" and tab.is_visible("5006 is right!")
    expect borrows_so_far(tab) == "13 9 3"
  })
}

test "only Magic Nine draws a 9 over a 0 that lends without borrowing" {
  play(() => {
    tab = with_dragon("ann", "Pip", [(52, 17), (345, 21)]).open_tab("/")
    tab.type("Top number", "503")
    tab.type("Bottom number", "127")
    for button in ["Let Pip try it", "Next column"] { tab.click(button) }
    expect tab.has_text(css(".thought.current"), "I've borrowed once already")
    expect borrows_so_far(tab) == "13 ?"
  })
}

fn borrows_so_far(tab: BrowserTab) -> Text { tab.texts(css("dialog .rewritten")).join(" ").trim() }

test "the mark doesn't carry over to another problem" {
  play(() => {
    tab = with_dragon("ann", "Pip").open_tab("/")
    teach_pip(tab, 9, 4, "6")
    expect tab.count(css(".slate .marked")) == 1
    tab.type("Bottom number", "3")
    expect tab.count(css(".slate .marked")) == 0
  })
}

test "a screen that's left open starts afresh when an egg is hatched on another device" {
  play(() => {
    ann = with_dragon("ann", "Pip")
    tab = ann.open_tab("/")
    teach_pip(tab, 5_403, 107, "52'9'6")
    ann.send(Server.den.hatch(:sky, "Zog"))
    expect becomes_true(15s, () => tab.texts(css("h1")) == ["Zog"])
    expect says(tab, "I've never seen a subtraction")
  })
}

test "the dragon's advice doesn't carry over to another problem" {
  play(() => {
    tab = with_dragon("ann", "Pip").open_tab("/")
    teach_pip(tab, 503, 127, "47'6")
    tab.type("Top number", "9")
    tab.type("Bottom number", "4")
    expect tab.count(css("button.borrow")) == 0 and not says(tab, "Borrow button")
    expect says(tab, "Your last example wasn't quite right. I've marked it in my notebook.")
  })
}

test "the advice stays with its mark through every clue, and the clue stays when they go" {
  play(() => {
    ann = with_dragon("ann", "Pip")
    tab = ann.open_tab("/")
    teach_pip(tab, 52, 17, "45")
    advice = "The ones column doesn't have enough on top. Try its Borrow button!"
    for (button, clue) in [
      ("Clue", "When I see two digits in a column, I add them up."),
      ("Bigger clue", "Try showing me almost any subtraction."),
      ("Bigger clue", "How would you do"),
    ] {
      tab.click(button)
      expect tab.texts(css(".slate .marked .place-name")) == ["ones"]
      expect says(tab, advice) and says(tab, clue)
      expect tab.texts(css("#speech p", showing: advice)) == ["Hmm. {advice}"]
    }

    tab.type("Top number", "53")
    expect tab.count(css(".slate .marked")) == 0 and not says(tab, "ones column")
    expect says(tab, "How would you do") and tab.is_disabled("Bigger clue")
    expect (dragon_of(ann).slip_count, dragon_of(ann).lesson_count) == (1, 0)
  })
}

test "teaching a marked example again starts the clues again" {
  play(() => {
    tab = with_dragon("ann", "Pip").open_tab("/")
    teach_pip(tab, 52, 17, "45")
    for button in ["Clue", "Bigger clue", "Borrow for the ones", "Teach Pip"] { tab.click(button) }
    expect tab.texts(css("#speech p"))
      == ["Hmm. The digit in the tens column doesn't work out. Can you check it?"]
    expect tab.texts(css(".meadow button")) == ["Clue"]
  })
}
