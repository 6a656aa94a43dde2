// A child can follow their dragon's working without scrolling. These run in Chromium.
import test_tabs { BrowserTab, css }
import server/scenarios { wait }
import ../share/methods { Method }
import ../share/subtraction { Number }
import ./main { play }
import ./support/class { dragon_of, set_homework, with_dragon }
import ./support/pages { holds, window_of }

with scenarios, test_tabs

const rounding = 0.5  // of a pixel
const latest_words = ".thought.current, .verdict"

// Those of the sum, the latest words and the buttons that a window of this size cuts off.
fn out_of_sight(tab: BrowserTab, width: Int, height: Int) -> List<Text> {
  window = window_of(width, height)
  dialog = tab.bounding_box(css("dialog"))
  parts: List<(Text, Text)> = [
    ("dialog .sum", ".desk"),
    (latest_words, "[role=log]"),
    ("[aria-label=Close]", "dialog"),
    ("dialog .primary", "dialog"),
  ]
  parts
    .filter(((part, frame)) => {
      box = tab.bounding_box(css(part))
      not [window, dialog, tab.bounding_box(css(frame))].all(
        outer => holds(outer, box, slack: rounding)
      )
    })
    .map(((part, _)) => copy part)
}

test "on a phone held sideways, the sum, the latest words and the buttons are in sight together" {
  set_time_limit(120s)
  (width, height) = each((844, 390), (667, 375), (1_024, 500))
  play(() => {
    _ = set_homework("Week 1", [(52, 17), (5_403, 107)])
    tab = with_dragon("ann", "Pip").open_tab("/")
    tab.resize(width, height)
    for is_homework in [false, true] {
      for (top, bottom, columns, answer) in [(52, 17, 2, 69), (5_403, 107, 4, 5_500)] {
        if is_homework {
          tab.click("Watch {top} − {bottom}, marked wrong")
        } else {
          tab.type("Top number", "{top}")
          tab.type("Bottom number", "{bottom}")
          tab.click("Let Pip try it")
        }

        wait(1s)
        for _ in 0..columns {
          expect out_of_sight(tab, width, height) == []
          tab.click(css("dialog .primary"))
        }

        expect tab.has_text(css(".verdict"), "{answer} isn't right.")
        expect out_of_sight(tab, width, height) == []
        tab.click("Close")
        wait(1s)
      }
    }
  })
}

fn lessons_for(method: Method) -> List<(Number, Number)> {
  match method {
    :adds => []
    :flips => [(6, 2)]
    :always_borrows => [(52, 17)]
    :stops_early => [(52, 17), (58, 23)]
    :borrows_once => [(52, 17), (345, 21)]
    :zero_gobbles => [(432, 156), (345, 21)]
    :zero_lends => [(432, 156), (345, 20)]
    :correct => [(5_403, 107)]
  }
}

// The smallest, the flattest, each side of where the layout changes, and three that are common.
const windows: [(Int, Int)] = [
  (667, 375), (844, 390), (1_024, 500), (1_920, 375), (667, 703), (667, 704), (1_280, 704),
  (768, 1_024), (1_280, 800), (390, 844),
]

test "every step of any dragon's working is in sight in any window, however much it has to say" {
  set_time_limit(600s)
  method = each(Method.all)
  play(() => {
    // The last two have a dragon lend and borrow in every column, and across zeros.
    _ = set_homework("Week 1", [(52, 17), (5_403, 107), (9_111, 1_999), (9_000, 1_009)])
    ann = with_dragon("ann", "W".repeat(20), lessons_for(method))
    expect dragon_of(ann).method == method
    tab = ann.open_tab("/")
    tab.click(css(".tile:first-child"))
    wait(1s)
    while tab.is_visible(css("dialog")) {
      for (width, height) in windows {
        tab.resize(width, height)
        expect (width, height, out_of_sight(tab, width, height)) == (width, height, [])
      }

      tab.click(css("dialog .primary"))
    }
  })
}

test "a child can scroll back to the earlier words, and the next press shows the latest again" {
  set_time_limit(120s)
  play(() => {
    _ = set_homework("Week 1", [(9_000, 1_009)])
    tab = with_dragon("ann", "Pip", lessons_for(:zero_gobbles)).open_tab("/")
    tab.resize(667, 375)
    tab.click(css(".tile"))
    wait(1s)
    for _ in 0..3 { tab.click("Next column") }
    (log, first) = (tab.bounding_box(css("[role=log]")), css(".thought:first-child"))
    expect not holds(log, tab.bounding_box(first), slack: rounding)
    tab.scroll_by(css("[role=log]"), 0.0, -500.0)
    wait(1s)
    expect holds(log, tab.bounding_box(first), slack: rounding)
    tab.click("Is it right?")
    expect out_of_sight(tab, 667, 375) == []
  })
}
