import test_tabs { css, open_tab }

import ../rules/samples { exchanging, put }
import ../steps { click_square, heading, held, open_after, point_at_square, press_keys, status }

with test_tabs

test "a giraffe is waiting at the door, and can't be left there" {
  tab = open_tab("/")
  expect heading(tab) == "She has sent you a giraffe"
  expect held(tab) == "Holding: Giraffe at column 5, row 5"
  expect tab.is_disabled("Place it here")
}

test "the keys move a present, turn it and put it down, but only where it's acceptable" {
  tab = open_tab("/")
  press_keys(tab, "left left enter")
  expect status(tab) == "The giraffe needs its top under the dome."
  expect tab.count(css(".display")) == 0
  press_keys(tab, "right up r enter")
  expect tab.name_of(css("#floor-you .display")) == "Giraffe at column 4, row 4, turned 90°"
  expect tab.attribute(css(".display"), "transform") == "translate(140 140) rotate(90)"
}

test "the present is drawn where it's held and as it's turned, and in red if it can't go there" {
  tab = open_tab("/")
  press_keys(tab, "up up left r")
  expect tab.attribute(css(".held"), "transform") == "translate(140 100) rotate(90)"
  expect tab.count(css(".held.refused")) == 0
  press_keys(tab, "down down")
  expect tab.attribute(css(".held"), "transform") == "translate(140 180) rotate(90)"
  expect tab.count(css(".held.refused")) == 1
}

test "the keys stop a present at the wall, and a new match sets it upright at the door" {
  tab = open_after([:send(:tapestry)])
  press_keys(tab, "r right right right right right")
  expect held(tab) == "Holding: Tapestry at column 9, row 5, turned 90°"
  for target in ["New match", "Begin"] { tab.click(target) }
  expect held(tab) == "Holding: Giraffe at column 5, row 5"
}

test "the mouse carries a present, turns it with its right button, and places it with a click" {
  set_time_limit(120s)
  tab = open_tab("/")
  point_at_square(tab, "Your palace", 0, 0)
  expect held(tab) == "Holding: Giraffe at column 2, row 2"
  point_at_square(tab, "Your palace", 3, 2)
  tab.right_click("Your palace")
  expect tab.count(css(".display")) == 0
  tab.double_click("Your palace")
  expect tab.name_of(css(".display")) == "Giraffe at column 4, row 3, turned 90°"
}

test "a click with Ctrl held only moves a present, and a plain click places it" {
  set_time_limit(120s)
  tab = open_tab("/")
  tab.key_down("ctrl")
  click_square(tab, 3, 3)
  tab.key_up("ctrl")
  expect held(tab) == "Holding: Giraffe at column 4, row 4" and status(tab) == "That will do."
  expect tab.count(css(".display")) == 0

  click_square(tab, 3, 3)
  expect tab.name_of(css(".display")) == "Giraffe at column 4, row 4"
}

test "a press that's let go outside the palace places nothing, and nor does one on hers" {
  set_time_limit(120s)
  tab = open_tab("/")
  point_at_square(tab, "Your palace", 3, 3)
  tab.pointer_down()
  point_at_square(tab, "Her palace", 3, 3)
  tab.pointer_up()
  tab.click("Her palace")
  expect not tab.is_disabled("Place it here")
  expect tab.count(css(".display")) == 0
}

test "a finger only moves a present, and the button places it" {
  set_time_limit(120s)
  tab = open_tab("/")
  tab.finger_down("Your palace", 140.0, 140.0)
  tab.finger_up()
  expect tab.count(css(".display")) == 0
  tab.tap("Place it here")
  expect tab.name_of(css(".display")) == "Giraffe at column 4, row 4"
}

test "the carpet leads to a present as soon as it's held somewhere acceptable" {
  tab = open_tab("/")
  expect tab.attribute(css("#floor-you .carpet"), "d") == ""
  press_keys(tab, "up")
  expect tab.attribute(css("#floor-you .carpet"), "d") == "M180 260L180 220"
  expect tab.attribute(css("#floor-rival .carpet"), "d") == ""
}

test "each palace has its own carpet" {
  tab = open_after(exchanging([put(:cake, 4, 5), put(:peacock, 4, 2)]))
  expect tab.attribute(css("#floor-you .carpet"), "d") == "M180 260L180 220"
  expect tab.attribute(css("#floor-rival .carpet"), "d") == "M180 260L180 220L180 180L180 140"
}

test "the floor shows how far a noise carries, and which gift is making it" {
  tab = open_after(exchanging([put(:clock, 8, 1), put(:organ, 3, 0)]) + [:send(:peacock)])
  expect tab.count(css(".in-earshot")) == 9 and tab.count(css(".objecting")) == 0
  press_keys(tab, "up up right right")
  expect status(tab) == "The peacock would hear the clock."
  expect tab.name_of(css(".objecting")) == "Clock at column 9, row 2"
}

test "the floor shows where a hungry gift could reach the cheese" {
  tab = open_after(exchanging([put(:cheese, 8, 1), put(:organ, 3, 0)]) + [:send(:poet)])
  expect tab.count(css(".in-reach")) == 4 and tab.count(css(".in-earshot")) == 0
  for point in ["300 20", "260 60", "300 100", "340 100"] {
    expect tab.count(css(".in-reach[transform='translate({point})']")) == 1
  }
}

// That square is beside her harp. In your palace it would be far from the peacock.
test "after her defeat, the marks are on her floor and are about her gifts" {
  tab = open_after(samples.eve_of_victory() + [:send(:parrot)])
  expect tab.count(css("#floor-rival .in-earshot[transform='translate(340 60)']")) == 1
  expect tab.count(css("#floor-you .in-earshot")) == 0
}

test "the squares that are painted warm, domed and sunlit are the ones in the plan" {
  tab = open_tab("/")
  expect painted(tab, "warm") == "M0 40;M40 40;M40 80;M40 120;M0 160;M40 160;"
  expect painted(tab, "domed") == "M120 80;M160 80;M120 120;M160 120;"
  expect painted(tab, "sunlit")
    == "M40 0;M80 0;M200 0;M240 0;M320 80;M320 120;M320 160;M40 240;M80 240;"
}

test "another floor plan is drawn with its own squares and door" {
  tab = open_after([:send(:cake)], plan: :winter)
  expect painted(tab, "domed") == "M200 160;M240 160;M200 200;M240 200;"
  expect tab.count(css("#floor-rival > g[transform='translate(100 260)']")) == 1
}

// The top left corner of each square that has this color.
fn painted(tab: test_tabs.BrowserTab, tile: Str) -> Text {
  (tab.attribute(css("#floor-you .{tile}"), "d") else "").replace("h40v40h-40z", ";")
}

test "a refusal names the heirloom, and Place again leaves it where it stands" {
  set_time_limit(120s)
  tab = open_after([:send(:tapestry)], season: 999)
  heirloom = "Portrait at column 1, row 6, turned 270°"
  press_keys(tab, "left left up up down")
  expect held(tab) == "Holding: Tapestry at column 3, row 6"
  expect status(tab) == "The portrait is in the way."
  expect tab.count(css(".objecting")) == 1 and tab.name_of(css("#floor-you .objecting")) == heirloom

  press_keys(tab, "up up up up up enter")
  tab.reload()
  tab.click("Place again")
  expect heading(tab) == "She has sent you a tapestry" and not tab.is_visible("Place again")
  expect tab.name_of(css("#floor-you .display")) == heirloom
  expect tab.name_of(css("#floor-rival .display")) == heirloom
  expect tab.is_visible("Season 999")
}

// In SVG, what comes later is drawn on top.
test "the door and every dot are drawn over the waiting present" {
  tab = open_tab("/")
  expect tab.count(css(".waiting ~ .door")) == 1
  expect tab.count(css(".waiting ~ g .fits")) == 3
    and tab.count(css(".waiting ~ g .fits-if-turned")) == 4
}

fn carpet(tab: test_tabs.BrowserTab, queen: Str) -> Text {
  tab.attribute(css("#floor-{queen} .carpet"), "d") else panic("every floor has a carpet")
}

// The floor has 61 squares, of which the giraffe and the gondola take six each.
test "a present that covers the door cuts off all the bare floor, and the carpet goes" {
  tab = open_tab("/")
  tab.store(:local, "match", samples.saved_before_seasons)
  tab.reload()
  (yours, hers) = (carpet(tab, "you"), carpet(tab, "rival"))
  expect yours != "" and tab.count(css(".cut-off")) == 0

  tab.press("right")
  expect held(tab) == "Holding: Gondola at column 6, row 7"
  expect status(tab) == "The gondola would block the door."
  expect tab.count(css("#floor-you .cut-off")) == 49 and carpet(tab, "you") == ""
  expect tab.count(css("#floor-rival .cut-off")) == 0 and carpet(tab, "rival") == hers

  tab.press("right")
  expect tab.count(css(".accepted")) == 1 and tab.count(css(".cut-off")) == 0
  expect carpet(tab, "you").starts_with(yours)
}

// The heirloom is just below the hearth. The python covers its top, and the poet would close off
// the two bare squares beside it.
test "only the floor that's cut off is marked, and the carpet still runs to the other gifts" {
  moves =
    exchanging([put(:python, 2, 4), put(:tapestry, 3, 0), put(:cheese, 7, 5), put(:clock, 8, 1)])
  tab = open_after(moves + [:send(:poet)], season: 999)
  press_keys(tab, "left left")
  expect status(tab) == "There would be no path to the portrait."
    and tab.count(css(".cut-off")) == 2
  for point in ["20 260", "100 220"] {
    expect tab.count(css(".cut-off[transform='translate({point})']")) == 1
  }

  expect carpet(tab, "you") == "M180 260L180 220L180 180M180 260L180 220L220 220L260 220"
  tab.press("up")
  expect status(tab) == "The portrait is in the way." and tab.count(css(".cut-off")) == 0
}

// She has walled off all but eight of her 46 bare squares, and the cheese would take three more.
test "after her defeat, the floor that's cut off is marked in her palace, for that reason alone" {
  moves = exchanging([
    put(:giraffe, 3, 2, rotation: :quarter),
    put(:organ, 6, 6, rotation: :half),
    put(:python, 2, 4),
    put(:elephant, 3, 4, rotation: :half),
    put(:parrot, 3, 0, rotation: :quarter),
  ])
  tab = open_after(moves + [:send(:cheese)], season: 999)
  tab.click(css(".reason.path"))
  expect tab.count(css("#floor-rival .cut-off")) == 35
    and tab.count(css("#floor-you .cut-off")) == 0
  tab.click(css(".reason.appetite"))
  expect tab.count(css(".cut-off")) == 0
}
