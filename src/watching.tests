// A child can follow their dragon's working without scrolling. These run in Chromium.
import test_tabs { BoundingBox, BrowserTab, css }
import server/scenarios { wait }
import ./den { with_dragon }
import ./homework { set_homework }
import ./main { play }

with scenarios, test_tabs

fn holds(outer: BoundingBox, inner: BoundingBox) -> Bool {
  outer.x <= inner.x + 0.5
    and outer.y <= inner.y + 0.5
    and inner.x + inner.width <= outer.x + outer.width + 0.5
    and inner.y + inner.height <= outer.y + outer.height + 0.5
}

const latest_words = ".thought.current, .verdict"

// Those of the sum, the latest words and the buttons that a window of this size cuts off.
fn out_of_sight(tab: BrowserTab, width: Int, height: Int) -> List<Text> {
  window = BoundingBox { x: 0.0, y: 0.0, width: F64(width), height: F64(height) }
  dialog = tab.bounding_box(css("dialog"))
  parts: List<(Text, Text)> = [
    ("dialog .sum", ".desk"),
    (latest_words, "[role=log]"),
    ("[aria-label=Close]", "dialog"),
    ("dialog .primary", "dialog"),
  ]
  parts
    .filter(((part, frame)) => {
      box = tab.bounding_box(css(part))
      not [window, dialog, tab.bounding_box(css(frame))].all(outer => holds(outer, box))
    })
    .map(((part, _)) => copy part)
}

test "on a phone held sideways, the sum, the latest words and the buttons are in sight together" {
  set_time_limit(120s)
  (width, height) = each((844, 390), (667, 375), (1_024, 500))
  play(() => {
    _ = set_homework("Week 1", [(52, 17), (5_403, 107)])
    tab = with_dragon("ann", "Pip").open_tab("/")
    tab.resize(width, height)
    for is_homework in [false, true] {
      for (top, bottom, columns, answer) in [(52, 17, 2, 69), (5_403, 107, 4, 5_500)] {
        if is_homework {
          tab.click("Watch {top} − {bottom}, marked wrong")
        } else {
          tab.type("Top number", "{top}")
          tab.type("Bottom number", "{bottom}")
          tab.click("Let Pip try it")
        }

        wait(1s)
        for _ in 0..columns {
          expect out_of_sight(tab, width, height) == []
          tab.click(css("dialog .primary"))
        }

        expect tab.has_text(css(".verdict"), "{answer} isn't right.")
        expect out_of_sight(tab, width, height) == []
        tab.click("Close")
        wait(1s)
      }
    }
  })
}
