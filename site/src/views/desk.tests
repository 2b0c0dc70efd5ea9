import test_tabs { css, wait }

import ../rules/samples { exchanging, put }
import ../steps { status, switch_to }
import ../windows { borderline, extremes, is_in_view, open_in, out_of_view, usual }

with test_tabs

// The cake has as much to say for itself as any gift, so the desk is at its tallest.
test "in any window, your whole palace and the desk are in view while you place" {
  set_time_limit(120s)
  window = each(usual)
  tab = open_in(window, moves: [:send(:cake)], has_touch_screen: false)
  expect out_of_view(tab, window, ["#floor-you", ".desk"]) == []
  expect not tab.overflows_horizontally(css("html"))
  tab.press("up")
  wait(1s)
  expect out_of_view(tab, window, ["#floor-you", ".desk"]) == []
  expect not tab.overflows_horizontally(css("html"))
}

test "in any window, the card that the keys choose is in view, and so is the desk" {
  set_time_limit(120s)
  window = each(usual)
  tab = open_in(window, moves: exchanging([put(:giraffe, 3, 3)]), has_touch_screen: false)
  tab.focus("Organ")

  // The first press goes round to the catalog's last row, and the second comes back to its first.
  for (key, card) in [("left", "#entry-parrot"), ("right", "#entry-organ")] {
    tab.press(key)
    wait(1s)
    expect tab.count(css("{card} :checked")) == 1
    expect out_of_view(tab, window, [card, ".desk"]) == []
    expect not tab.overflows_horizontally(css("html"))
  }
}

test "on a short upright phone, a finger can turn, place and send with no scrolling" {
  set_time_limit(120s)
  window = each((360, 512), (320, 454), (375, 544), (500, 500))
  tab = open_in(window)
  tab.finger_down("Your palace", 140.0, 140.0)
  tab.finger_up()
  expect status(tab) == "That will do." and out_of_view(tab, window, for_placing) == []

  for _ in 0..2 { tab.tap("Turn it") }
  expect tab.attribute(css(".held"), "transform") == "translate(140 140) rotate(180)"
  expect status(tab) == "The giraffe needs its top under the dome."
  expect out_of_view(tab, window, for_placing) == []

  for target in ["Turn it", "Turn it", "Place it here"] { tab.tap(target) }
  wait(1s)
  tab.tap("Organ")
  expect tab.is_enabled("Send it") and is_in_view(tab, window, ".desk .primary")
}

const for_placing: List<Text> = [
  "#floor-you", ".desk h2", ".desk q", ".desk .traits", ".desk [role=status]",
  ".desk button:not(.primary)", ".desk .primary",
]

test "in any window, each step of a turn is in view with its buttons, wherever the last one was" {
  set_time_limit(120s)
  window = each(extremes + borderline)
  tab = open_in(window)
  placed = exchanging([put(:giraffe, 3, 3)])
  switch_to(tab, placed)
  tab.tap("Organ")
  expect out_of_view(tab, window, ["#entry-organ", ".desk .primary"]) == []
  tab.scroll_by("Organ", 0.0, 2000.0)
  tab.tap("Parrot")
  expect tab.is_checked("Parrot")
  expect out_of_view(tab, window, ["#entry-parrot", ".desk .primary"]) == []

  switch_to(tab, placed + exchanging([put(:organ, 6, 0)]) + [:send(:cake)])
  expect out_of_view(tab, window, for_placing) == []

  // If you've scrolled away a little, moving the present brings its palace back.
  tab.scroll_by("Your palace", 0.0, 100.0)
  tab.press("up")
  expect out_of_view(tab, window, for_placing) == []
  tab.scroll_by("Your palace", 0.0, -100.0)
  tab.finger_down("Your palace", 60.0, 20.0)
  tab.finger_up()
  expect status(tab) == "The cake needs to be out of sun and warmth."
  expect out_of_view(tab, window, for_placing) == []
  expect not tab.overflows_horizontally(css("html"))
}
