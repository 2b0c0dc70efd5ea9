import test_tabs { css, wait }

import ../rules/samples
import ../steps { heading, held, open_after, press_keys, status, switch_to }
import ../windows { borderline, extremes, open_in, out_of_view }

with test_tabs

// The parrot fills three squares of a block of four. There are 8 × 6 such blocks and four
// rotations, so 192 attempts are on the grid and 60 are off it. Another 3 + 4 + 3 are on the
// hearth.
test "sending a gift that she can't place wins, and the page shows why" {
  tab = open_after(samples.eve_of_victory())
  tab.click("Parrot")
  expect status(tab) == "She has nowhere at all to put it. How unfortunate."
  tab.click("Send it")
  expect heading(tab) == "Triumph!" and tab.is_visible("She has no place for the parrot.")
  expect tab.texts(css(".reason b")).sum(count => count.to_int() else 0) == 252
  expect tab.texts(css(".reason.wall")) == ["70 would be in the wall"]
  expect tab.count(css(".fits, .fits-if-turned")) == 0

  tab.click(css(".reason.noise"))
  expect tab.name_of(css("#floor-rival .held")) == "Holding: Parrot at column 5, row 1"
  expect status(tab) == "The python would hear the parrot."
  tab.type("Attempt", "252")
  expect held(tab) == "Holding: Parrot at column 9, row 7, turned 270°"
  expect status(tab) == "The parrot would be in the wall."
  tab.click("Try each in turn")
  expect tab.is_visible("1 of 252")
}

// The giraffe needs a block of 2 × 4, of which there are 8 × 4 one way and 6 × 6 the other. So 136
// attempts are on the grid and 116 are off it. Another 11 are on the hearth.
test "the slider shows each position and rotation once, under the reason that it's counted for" {
  set_time_limit(120s)
  tab = open_after(samples.defeat())
  var shown = Set<Text>(), tally = Map<Text, Int>()
  for attempt in reverse 1..=252 {
    tab.type("Attempt", "{attempt}")
    shown.add(held(tab))
    reason = tab.texts(css(".reason[aria-pressed=true]")).join(" and ")
    tally.get_or_insert("{reason}: {status(tab)}", 0) += 1
  }

  expect shown.size == 252
  expect tally.map((reason, count) => (count, reason)) == [
    (127, "127 would be in the wall: The giraffe would be in the wall."),
    (59, "59 would be on another gift: The harp is in the way."),
    (66, "66 would miss the dome: The giraffe needs its top under the dome."),
  ]
}

test "the reasons for a defeat begin with the nearest miss" {
  expect open_after(samples.late_defeat()).texts(css(".reason")) == [
    "4 would leave a gift with no path",
    "33 would miss the warmth",
    "89 would be on another gift",
    "126 would be in the wall",
  ]
}

test "a reason shows its first attempt, which R turns and the arrows don't move" {
  tab = open_after(samples.late_defeat())
  tab.click(css(".reason:first-of-type"))
  expect held(tab) == "Holding: Crocodile at column 2, row 4, turned 90°"
  expect status(tab) == "There would be no path to the organ."
  tab.press_in("Your palace", "right")
  expect held(tab) == "Holding: Crocodile at column 2, row 4, turned 90°"
  tab.press("r")
  expect held(tab) == "Holding: Crocodile at column 2, row 4, turned 180°"
}

test "after a defeat, the footmen try each position until they're stopped" {
  tab = open_after(samples.defeat())
  expect heading(tab) == "Disgrace!" and tab.is_visible("You have no place for the giraffe.")
  wait(3.5s)
  expect tab.is_visible("3 of 252")
  tab.click("Pause")
  wait(5s)
  expect tab.is_visible("3 of 252")
  tab.click("Try each in turn")
  expect tab.is_visible("4 of 252")

  // Taking the present from them stops them too, and it still can't be put down.
  press_keys(tab, "r enter")
  taken = held(tab)
  wait(5s)
  expect held(tab) == taken and tab.count(css("#floor-you .display")) == 1
}

test "once the footmen have been, the next match's present still waits inside the palace" {
  tab = open_after(samples.defeat())
  wait(2s)
  for target in ["Play again", "Begin"] { tab.click(target) }
  expect held(tab) == "Holding: Giraffe at column 5, row 5"
}

test "a present that you take from the footmen can't be pushed off the grid" {
  set_time_limit(120s)
  tab = open_after(samples.defeat())
  wait(2s)
  steps.point_at_square(tab, "Your palace", 0, 0)
  expect held(tab) == "Holding: Giraffe at column 2, row 2"
}

test "a double click that sends the winning gift doesn't go on to hide the verdict" {
  set_time_limit(120s)
  tab = open_after(samples.eve_of_victory())
  tab.click("Parrot")
  tab.double_click("Send it")
  expect heading(tab) == "Triumph!" and tab.count(css("dialog")) == 0
}

test "on a phone, your palace, the slider and its reason are in view together after a defeat" {
  set_time_limit(120s)
  window = each((844, 390), (667, 375), (568, 320), (360, 512), (320, 454))
  tab = open_in(window)
  switch_to(tab, samples.late_defeat())
  tab.type("Attempt", "5")
  expect tab.is_visible("5 of 252") and status(tab) == "The crocodile needs a warm square."
  expect out_of_view(tab, window, ["#floor-you", ".stepper", ".desk [role=status]"]) == []
}

// The page comes to one ending from its top, and to the other from its bottom.
test "in any window, the loser's palace, the slider and its reason stay in view, whoever lost" {
  set_time_limit(120s)
  window = each(extremes + borderline)
  tab = open_in(window)
  victory = samples.eve_of_victory() + [:send(:parrot)]
  for (moves, floor) in [(samples.late_defeat(), "#floor-you"), (victory, "#floor-rival")] {
    switch_to(tab, moves)
    watched: List<Text> = [floor, ".stepper", ".desk [role=status]"]
    expect out_of_view(tab, window, watched) == []

    // The first attempt under each reason shows each kind of wording.
    var attempt = 1
    for count in tab.texts(css(".reason b")) {
      tab.type("Attempt", "{attempt}")
      expect out_of_view(tab, window, watched) == []
      attempt += count.to_int() else panic("a reason has a count")
    }

    expect not tab.overflows_horizontally(css("html"))
    tab.scroll_by(css(floor), 0.0, 5000.0)
  }

  // The rest may take scrolling, but has to be within reach.
  for target in [css(".reason.wall"), "Play again"] { tab.click(target) }
  expect tab.is_visible("A new match")
}
