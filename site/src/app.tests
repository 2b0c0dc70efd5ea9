import json
import test_tabs { css, open_tab, wait }

import ./rules/gifts { Demand, Habit }
import ./rules/record { Record }
import ./rules/samples { exchanging, put }
import ./steps { open_after, heading, held, place_giraffe, point_at_square, press_keys, status }

with test_tabs

test "the page opens on two empty palaces" {
  tab = open_tab("/")
  expect tab.texts(css(".realm h2")) == ["Queen Adelaide (you)", "Queen Philippa"]
  expect tab.count(css(".floor")) == 2 and tab.count(css(".display")) == 0
}

test "a giraffe is waiting at the door, and can't be left there" {
  tab = open_tab("/")
  expect heading(tab) == "She has sent you a giraffe"
  expect held(tab) == "Holding: Giraffe at column 5, row 5"
  expect tab.is_disabled("Place it here")
}

test "the keys move a present, turn it and put it down, but only where it's acceptable" {
  tab = open_tab("/")
  press_keys(tab, "left left enter")
  expect status(tab) == "The giraffe needs its top under the dome."
  expect tab.count(css(".display")) == 0
  press_keys(tab, "right up r enter")
  expect tab.name_of(css("#floor-you .display")) == "Giraffe at column 4, row 4, turned 90°"
  expect tab.attribute(css(".display"), "transform") == "translate(140 140) rotate(90)"
}

test "the mouse carries a present, turns it with its right button, and places it with a click" {
  tab = open_tab("/")
  point_at_square(tab, "Your palace", 0, 0)
  expect held(tab) == "Holding: Giraffe at column 2, row 2"
  point_at_square(tab, "Your palace", 3, 2)
  tab.right_click("Your palace")
  expect tab.count(css(".display")) == 0
  tab.double_click("Your palace")
  expect tab.name_of(css(".display")) == "Giraffe at column 4, row 3, turned 90°"
}

test "a press that's let go outside the palace places nothing, and nor does one on hers" {
  tab = open_tab("/")
  point_at_square(tab, "Your palace", 3, 3)
  tab.pointer_down()
  point_at_square(tab, "Her palace", 3, 3)
  tab.pointer_up()
  tab.click("Her palace")
  expect not tab.is_disabled("Place it here")
  expect tab.count(css(".display")) == 0
}

test "a finger only moves a present, and the button places it" {
  tab = open_tab("/")
  tab.finger_down("Your palace", 140.0, 140.0)
  tab.finger_up()
  expect tab.count(css(".display")) == 0
  tab.tap("Place it here")
  expect tab.name_of(css(".display")) == "Giraffe at column 4, row 4"
}

test "nothing can be sent until the present is placed, and then only what hasn't been sent" {
  tab = open_tab("/")
  expect tab.is_disabled("Organ")
  place_giraffe(tab)
  expect not tab.is_disabled("Organ")
  expect tab.is_disabled("Giraffe") and tab.is_disabled("Send it")
}

test "she displays what you send, and sends something back" {
  tab = open_tab("/")
  place_giraffe(tab)
  tab.click("Cake")
  tab.click("Organ")
  tab.double_click("Send it")
  expect heading(tab) == "You have sent her an organ"

  // Nothing that you press during her turn has any effect.
  press_keys(tab, "up r enter")
  wait(3s)
  expect tab.name_of(css("#floor-rival .display")).starts_with("Organ at")
  expect heading(tab) == "She has sent you a chandelier"
  expect held(tab) == "Holding: Chandelier at column 5, row 6"
  expect tab.texts(css(".gone .caption")) == ["Giraffe", "Organ", "Chandelier"]
  expect tab.texts(css(".gone i")) == ["sent to you", "sent to her", "sent to you"]
}

test "a present can be placed again until you've sent one back" {
  tab = open_tab("/")
  place_giraffe(tab)
  tab.click("Organ")
  tab.click("Place again")
  expect tab.count(css(".display")) == 0 and not tab.is_checked("Organ")
  press_keys(tab, "right enter")
  expect tab.name_of(css(".display")) == "Giraffe at column 5, row 4"
  tab.click("Send it")
  expect not tab.is_visible("Place again")
}

test "a reload keeps the match, even while she's thinking" {
  tab = open_tab("/")
  place_giraffe(tab)
  tab.click("Organ")
  tab.click("Send it")
  tab.reload()
  wait(3s)
  expect tab.count(css(".display")) == 2
  expect heading(tab) == "She has sent you a chandelier"
}

test "two tabs show one match, and she moves just once between them" {
  (first, second) = (open_tab("/"), open_tab("/"))
  place_giraffe(first)
  second.click("Organ")
  second.click("Send it")
  wait(10s)
  for tab in [first, second] { expect heading(tab) == "She has sent you a chandelier" }
  saved = json.decode<Record>(first.stored(:local, "match") else "")
  expect saved.moves.size == 5
}

test "a saved match that's damaged, or that cheats, breaks no rule" {
  tab = open_after(exchanging([put(:giraffe, 7, 3), put(:giraffe, 3, 3)]))
  expect tab.name_of(css(".display")) == "Giraffe at column 4, row 4"
  tab.store(:local, "match", "not a match")
  tab.reload()
  expect heading(tab) == "She has sent you a giraffe"
}

test "the carpet leads to a present as soon as it's held somewhere acceptable" {
  tab = open_tab("/")
  expect tab.attribute(css("#floor-you .carpet"), "d") == ""
  press_keys(tab, "up")
  expect tab.attribute(css("#floor-you .carpet"), "d") == "M180 260L180 220"
  expect tab.attribute(css("#floor-rival .carpet"), "d") == ""
}

test "the floor shows how far a noise carries, and which gift is making it" {
  tab = open_after(exchanging([put(:clock, 8, 1), put(:organ, 3, 0)]) + [:send(:peacock)])
  expect tab.count(css(".in-earshot")) == 9 and tab.count(css(".objecting")) == 0
  press_keys(tab, "up up right right")
  expect status(tab) == "The peacock would hear the clock."
  expect tab.name_of(css(".objecting")) == "Clock at column 9, row 2"
}

// The chandelier can hang four ways from each of the dome's four squares. The giraffe takes two of
// those squares, and its back stops the chandelier from hanging toward the door.
test "the catalog counts each gift's places in both palaces, as the present moves" {
  tab = open_tab("/")
  expect tab.texts(css("#entry-chandelier .count")) == ["16", "16"]
  press_keys(tab, "left up")
  expect tab.texts(css("#entry-chandelier .you")) == ["4"]
  expect tab.texts(css("#entry-chandelier .rival")) == ["16"]
  expect tab.count(css("#entry-giraffe .count")) == 0
  tab.press("enter")
  tab.click("Chandelier")
  expect status(tab) == "She has 16 places for it."
}

test "dots mark where the present can go as it's turned" {
  tab = open_tab("/")
  expect tab.count(css(".fits")) == 3
  for point in ["140 140", "180 140", "140 180"] {
    expect tab.count(css(".fits[transform='translate({point})']")) == 1
  }

  tab.click("Turn it")
  tab.click("Turn it")
  expect tab.count(css(".fits")) == 2
}

test "the chamberlain warns of the gifts that you'd have no place for, unless he's dismissed" {
  tab = open_after([:send(:harp)])
  press_keys(tab, "up up")
  expect status(tab) == "That will do, but leaves no place for the giraffe or the chandelier."
  tab.click("Chamberlain’s advice")
  expect status(tab) == "That will do."
  tab.reload()
  expect tab.count(css(".count, .fits, .fits-if-turned")) == 0
}

// The parrot fills three squares of a block of four. There are 8 × 6 such blocks and four
// rotations, so 192 attempts are on the grid and 60 are off it. Another 3 + 4 + 3 are on the
// hearth.
test "sending a gift that she can't place wins, and the page shows why" {
  tab = open_after(samples.eve_of_victory())
  tab.click("Parrot")
  expect status(tab) == "She has nowhere at all to put it. How unfortunate."
  tab.click("Send it")
  expect heading(tab) == "Triumph!" and tab.is_visible("She has no place for the parrot.")
  expect tab.texts(css(".reason b")).sum(count => count.to_int() else 0) == 252
  expect tab.texts(css(".reason.wall")) == ["70 would be in the wall"]

  tab.click(css(".reason.noise"))
  expect tab.name_of(css("#floor-rival .held")) == "Holding: Parrot at column 5, row 1"
  expect status(tab) == "The python would hear the parrot."
  tab.type("Attempt", "252")
  expect held(tab) == "Holding: Parrot at column 9, row 7, turned 270°"
  expect status(tab) == "The parrot would be in the wall."
}

test "after a defeat, the footmen try each position until they're stopped" {
  tab = open_after(samples.defeat())
  expect heading(tab) == "Disgrace!" and tab.is_visible("You have no place for the giraffe.")
  wait(3.5s)
  expect tab.is_visible("3 of 252")
  tab.click("Pause")
  wait(5s)
  expect tab.is_visible("3 of 252")
  tab.click("Try each in turn")
  expect tab.is_visible("4 of 252")

  // Taking the present from them stops them too, and it still can't be put down.
  press_keys(tab, "r enter")
  taken = held(tab)
  wait(5s)
  expect held(tab) == taken and tab.count(css("#floor-you .display")) == 1
}

test "each queen thanks the other for what she was sent, and the loser makes her excuses" {
  tab = open_after(samples.defeat())
  expect tab.texts(css(".letter h2")) == ["My dearest Philippa,", "My dearest Adelaide,"]
  expect tab.texts(css(".letter b")) == ["Adelaide R.", "Philippa R."]
  (yours, hers) = (tab.texts(css(".letter.you p")), tab.texts(css(".letter.rival p")))
  expect yours[0] == "The harp has proved excellent for slicing eggs."
  expect yours[1].starts_with("As for the giraffe, the one spot that would do is taken up")
  expect hers[0] == "The cheese has made itself known in every room, and in parts of the town."
  expect hers[1].starts_with("I was desolate to hear that you have no room for the giraffe.")
}

test "a truce ends in letters too" {
  tab = open_after(samples.whole_catalog())
  expect heading(tab) == "An uneasy truce"
  expect tab.count(css(".display")) == 20 and tab.count(css(".letter")) == 2
}

// The floor has 61 squares, of which the harp takes six and the cheese three.
test "each queen's heading counts her own gifts and floor, and her face shows how she's faring" {
  tab = open_after(samples.defeat()[..4])
  expect tab.texts(css(".realm p"))
    == ["1 gift on display, 55 squares bare", "1 gift on display, 58 squares bare"]
  expect tab.name_of(css(".you .cameo")) == "Looking anxious"
  wait(2s)
  expect tab.name_of(css(".you .cameo")) == "Looking aghast"
  expect tab.name_of(css(".rival .cameo")) == "Looking smug"
}

test "a new match that's begun while she's thinking gets none of the old one" {
  tab = open_tab("/")
  place_giraffe(tab)
  tab.click("Organ")
  tab.click("Send it")
  for target in ["New match", "Hortensia", "The Folly", "Begin"] { tab.click(target) }
  wait(5s)
  expect tab.is_visible("Queen Hortensia") and tab.count(css(".display")) == 0
  expect held(tab) == "Holding: Tapestry at column 7, row 7"
}

test "a new match that's canceled changes nothing, and its keys don't reach the present" {
  tab = open_after(samples.eve_of_victory()[..13])
  before = held(tab)
  tab.click("New match")
  expect tab.is_visible("This ends the match that you’re playing.")
  tab.click("Brunhilde")
  press_keys(tab, "r up escape")
  expect tab.is_visible("Queen Philippa") and held(tab) == before
  tab.click("New match")
  expect tab.is_checked("Philippa")
}

test "a victory is remembered for that rival and that palace, and a defeat isn't one" {
  tab = open_after(samples.defeat())
  tab.click("Play again")
  expect tab.count(css(".honor")) == 0
  tab.close()

  winner = open_after(samples.eve_of_victory() + [:send(:parrot)])
  for target in ["Play again", "Begin"] { winner.click(target) }
  wait(5s)
  expect held(winner) == "Holding: Giraffe at column 5, row 5"
  winner.reload()
  winner.click("New match")
  expect winner.count(css(".honor")) == 1 and winner.is_visible(css(".honor.summer"))
  winner.click("Brunhilde")
  expect winner.count(css(".honor")) == 0
}

test "the guide explains every demand and habit" {
  tab = open_tab("/")
  tab.click("How to play")
  expect tab.count(css("dialog .emblem")) == Demand.all.size + Habit.all.size + 1
  tab.click("Very well")
  expect tab.count(css("dialog")) == 0
}

test "on a phone, the palace and the desk are both in view, and nothing is too wide" {
  set_time_limit(120s)
  tab = open_tab("/")
  tab.resize(360, 740)
  tab.reload()
  wait(2s)
  (floor, desk) = (tab.bounding_box("Your palace"), tab.bounding_box(css(".desk")))
  expect 0.0 <= floor.y and floor.y + floor.height <= desk.y and desk.y + desk.height <= 740.0
  expect not tab.overflows_horizontally(css("html"))
}
