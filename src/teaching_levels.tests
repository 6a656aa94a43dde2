// What a child and a tutor are shown of a dragon at each level.
import test_tabs { BrowserTab, css }
import server/scenarios
import ../share/levels { Level }
import ../share/subtraction { Number, solved }
import ./den
import ./main { play }
import ./support/accounts { id_of, signed_in }
import ./support/class { dragon_of, five_cures, with_dragon }
import ./support/pages { says, sums, teach_pip }

with scenarios, test_tabs

test "five examples take a 2-digit dragon along its five muddles" {
  play(() => {
    tab = with_dragon("ann", "Pip", level: :two_digits).open_tab("/")
    expect tab.texts(css(".level")) == ["2 digits"] and tab.count(css(".stone")) == 5
    for beaten, (top, bottom, answer) in [
      (6, 2, "4"), (52, 17, "3'5"), (58, 23, "35"), (47, 5, "42"), (57, 20, "37"),
    ] {
      expect tab.is_visible("{beaten} of 5 muddles beaten")
      expect tab.count(css(".stone:nth-child({beaten + 1}).current")) == 1
      teach_pip(tab, top, bottom, answer)
    }

    expect tab.is_visible("5 of 5 muddles beaten") and tab.count(css(".stone.cured")) == 5
    expect says(tab, "Now I can do them all, with numbers up to 99!") and tab.is_visible("New egg")

    tab.click("Notebook")
    expect tab.texts(css(".level")) == ["2 digits"] and tab.texts(css(".stats dd"))[0] == "5 of 5"
    tab.click("Muddles")
    expect tab.texts(css(".muddle h3"))
      == ["1. Plus Muddle", "2. Flip-Flop", "3. Greedy Borrower", "4. Early Nap", "5. Hungry Zero"]
    expect sums(tab, ".muddle")[3] == "47 − 5 = 2, wrong in the tens"
  })
}

test "the same five leave a 4-digit dragon with One and Done" {
  play(() => {
    bo = with_dragon("bo", "Zog", five_cures)
    tab = bo.open_tab("/")
    expect tab.is_visible("4 of 7 muddles beaten") and tab.texts(css(".level")) == ["4 digits"]
    expect dragon_of(bo).method is :borrows_once and dragon_of(bo).tries_since_cure == 1
  })
}

test "the slate says how big numbers may be, and a bigger one can't be taught or tried" {
  (level, most, answer) = each((Level.two_digits, 99, "98"), (:three_digits, 999, "998"))
  play(() => {
    ann = with_dragon("ann", "Pip", level: level)
    tab = ann.open_tab("/")
    tab.type("Top number", "{most + 1}")
    tab.type("Bottom number", "1")
    expect tab.is_visible("Pip's numbers only go up to {most}.")
    expect tab.is_disabled("Teach Pip") and tab.is_disabled("Let Pip try it")
    tab.press_in("Bottom number", "enter")
    expect tab.count(css(".slate .sum")) == 0 and dragon_of(ann).tries_since_cure == 0

    teach_pip(tab, most, 1, answer)
    expect dragon_of(ann).cured == [:adds]
  })
}

// Asks for every clue, and returns the problem that the last one names.
fn last_clue(tab: BrowserTab) -> (Number, Number) {
  for button in ["Clue", "Bigger clue", "Bigger clue"] { tab.click(button) }
  numbers =
    tab.texts(css("#speech"))[0].replace("?", "").words().list().filter_map(it => it.to_int())
  (numbers[0], numbers[1])
}

test "a child who only ever teaches the last clue grows a dragon fully, within its level" {
  (level, most, count) =
    each((Level.two_digits, 99, 5), (:three_digits, 999, 7), (:four_digits, 9_999, 7))
  play(() => {
    ann = with_dragon("ann", "Pip", level: level)
    tab = ann.open_tab("/")
    for _ in 0..count {
      (top, bottom) = last_clue(tab)
      expect top <= most and ann.send(Server.den.teach(1, solved(top, bottom))) is :cured(_)
      tab.reload()
    }

    expect tab.is_visible("{count} of {count} muddles beaten")
  })
}

test "the cure for Early Nap that a child and a tutor are given is within the dragon's level" {
  (level, cure) = each((Level.two_digits, "47 − 5"), (:three_digits, "345 − 21"))
  play(() => {
    (ann, tutor) = (with_dragon("ann", "Pip", five_cures[..3], level), signed_in("admin"))
    (top, bottom) = last_clue(ann.open_tab("/"))
    office = tutor.open_tab("/class/{id_of(tutor, "ann")}")
    expect "{top} − {bottom}" == cure and office.texts(css(".diagnosis b")) == [cure]
    expect office.is_visible("Its muddle now: Early Nap")
    expect office.texts(css(".level")) == [level.label]
  })
}
