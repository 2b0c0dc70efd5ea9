import test_tabs { BrowserTab, css, wait }

import ../rules/exchange { Move }
import ../rules/samples { exchanging, put }
import ../steps { open_after }

with test_tabs

// These are phones held both ways, parts of a laptop's screen, a tablet and a laptop.
const windows: List<(Int, Int)> = [
  (320, 568), (375, 553), (412, 780), (667, 330), (844, 390), (640, 560), (700, 700), (960, 600),
  (768, 950), (1280, 720),
]

// The cake has as much to say for itself as any gift, so the desk is at its tallest.
test "in any window, your whole palace and the desk are in view while you place" {
  set_time_limit(120s)
  (width, height) = each(windows)
  tab = open_in_window([:send(:cake)], width, height)
  expect_in_view_with_the_desk(tab, "Your palace", height)
  tab.press("up")
  wait(1s)
  expect_in_view_with_the_desk(tab, "Your palace", height)
}

test "in any window, the card that the keys choose is in view, and so is the desk" {
  set_time_limit(120s)
  (width, height) = each(windows)
  tab = open_in_window(exchanging([put(:giraffe, 3, 3)]), width, height)
  tab.focus("Organ")

  // The first press goes round to the catalog's last row, and the second comes back to its first.
  for key in ["left", "right"] {
    tab.press(key)
    wait(1s)
    expect_in_view_with_the_desk(tab, css(".entry:has(:checked)"), height)
  }
}

fn open_in_window(moves: [Move], width: Int, height: Int) -> BrowserTab {
  tab = open_after(moves)
  tab.resize(width, height)
  tab.set_reduced_motion(true)
  tab.reload()
  wait(1s)
  tab
}

fn expect_in_view_with_the_desk(tab: BrowserTab, target: Str, height: Int) {
  (box, desk) = (tab.bounding_box(target), tab.bounding_box(css(".desk")))
  expect not box.overlaps(desk)
  for part in [box, desk] { expect 0.0 <= part.y and part.y + part.height <= F64(height) }
  expect not tab.overflows_horizontally(css("html"))
}
