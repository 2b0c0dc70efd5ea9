import test_tabs { BrowserTab, css, wait }

import ../rules/exchange { Move }
import ../rules/samples { exchanging, put }
import ../steps { open_after, status, switch_to }
import ../windows { borderline, extremes, is_in_view, open_in, out_of_view }

with test_tabs

// These are phones held both ways, parts of a laptop's screen, a tablet and a laptop.
const usual_windows: List<(Int, Int)> = [
  (320, 568), (375, 553), (412, 780), (667, 330), (844, 390), (640, 560), (700, 700), (960, 600),
  (768, 950), (1280, 720),
]

// The cake has as much to say for itself as any gift, so the desk is at its tallest.
test "in any window, your whole palace and the desk are in view while you place" {
  set_time_limit(120s)
  (width, height) = each(usual_windows)
  tab = open_in_window([:send(:cake)], width, height)
  expect_in_view_with_the_desk(tab, "Your palace", height)
  tab.press("up")
  wait(1s)
  expect_in_view_with_the_desk(tab, "Your palace", height)
}

test "in any window, the card that the keys choose is in view, and so is the desk" {
  set_time_limit(120s)
  (width, height) = each(usual_windows)
  tab = open_in_window(exchanging([put(:giraffe, 3, 3)]), width, height)
  tab.focus("Organ")

  // The first press goes round to the catalog's last row, and the second comes back to its first.
  for key in ["left", "right"] {
    tab.press(key)
    wait(1s)
    expect_in_view_with_the_desk(tab, css(".entry:has(:checked)"), height)
  }
}

fn open_in_window(moves: [Move], width: Int, height: Int) -> BrowserTab {
  tab = open_after(moves)
  tab.resize(width, height)
  tab.set_reduced_motion(true)
  tab.reload()
  wait(1s)
  tab
}

fn expect_in_view_with_the_desk(tab: BrowserTab, target: Str, height: Int) {
  (box, desk) = (tab.bounding_box(target), tab.bounding_box(css(".desk")))
  expect not box.overlaps(desk)
  for part in [box, desk] { expect 0.0 <= part.y and part.y + part.height <= F64(height) }
  expect not tab.overflows_horizontally(css("html"))
}

test "on a short upright phone, a finger can turn, place and send with no scrolling" {
  set_time_limit(120s)
  window = each((360, 512), (320, 454), (375, 544), (500, 500))
  tab = open_in(window)
  tab.finger_down("Your palace", 140.0, 140.0)
  tab.finger_up()
  expect status(tab) == "That will do." and out_of_view(tab, window, for_placing) == []

  for _ in 0..2 { tab.tap("Turn it") }
  expect tab.attribute(css(".held"), "transform") == "translate(140 140) rotate(180)"
  expect status(tab) == "The giraffe needs its top under the dome."
  expect out_of_view(tab, window, for_placing) == []

  for target in ["Turn it", "Turn it", "Place it here"] { tab.tap(target) }
  wait(1s)
  tab.tap("Organ")
  expect tab.is_enabled("Send it") and is_in_view(tab, window, ".desk .primary")
}

const for_placing: List<Text> = [
  "#floor-you", ".desk h2", ".desk q", ".desk .traits", ".desk [role=status]",
  ".desk button:not(.primary)", ".desk .primary",
]

test "in any window, each step of a turn is in view with its buttons, wherever the last one was" {
  set_time_limit(120s)
  window = each(extremes + borderline)
  tab = open_in(window)
  placed = exchanging([put(:giraffe, 3, 3)])
  switch_to(tab, placed)
  tab.tap("Organ")
  expect out_of_view(tab, window, ["#entry-organ", ".desk .primary"]) == []
  tab.scroll_by("Organ", 0.0, 2000.0)
  tab.tap("Parrot")
  expect tab.is_checked("Parrot")
  expect out_of_view(tab, window, ["#entry-parrot", ".desk .primary"]) == []

  switch_to(tab, placed + exchanging([put(:organ, 6, 0)]) + [:send(:cake)])
  expect out_of_view(tab, window, for_placing) == []

  // If you've scrolled away a little, moving the present brings its palace back.
  tab.scroll_by("Your palace", 0.0, 100.0)
  tab.press("up")
  expect out_of_view(tab, window, for_placing) == []
  tab.scroll_by("Your palace", 0.0, -100.0)
  tab.finger_down("Your palace", 60.0, 20.0)
  tab.finger_up()
  expect status(tab) == "The cake needs to be out of sun and warmth."
  expect out_of_view(tab, window, for_placing) == []
  expect not tab.overflows_horizontally(css("html"))
}
