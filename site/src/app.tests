import test_tabs { BrowserTab, css, open_tab, wait }

import ./rules/gifts { Demand, Habit }
import ./rules/samples
import ./steps { begin_match, heading, open_after, press_keys, send, status }
import ./windows { is_above, is_in_view, open_in, out_of_view }

with test_tabs

test "the page opens on two empty palaces" {
  tab = open_tab("/")
  expect tab.texts(css(".realm h2")) == ["Queen Adelaide (you)", "Queen Philippa"]
  expect tab.count(css(".floor")) == 2 and tab.count(css(".display")) == 0
}

test "the first turn goes as README.md says" {
  tab = open_tab("/")
  expect heading(tab) == "She has sent you a giraffe"
  press_keys(tab, "left up")
  expect status(tab) == "That will do."
  tab.press("enter")
  expect heading(tab) == "Return the compliment"
  tab.click("Organ")
  expect status(tab) == "She has 17 places for it."
  tab.click("Send it")
  wait(3s)
  expect heading(tab) == "She has sent you a chandelier"
}

// The floor has 61 squares, of which the harp takes six and the cheese three.
test "each queen's heading counts her own gifts and floor, and her face shows how she's faring" {
  tab = open_after(samples.defeat()[..4])
  expect tab.texts(css(".realm p"))
    == ["1 gift on display, 55 squares bare", "1 gift on display, 58 squares bare"]
  expect tab.name_of(css(".you .cameo")) == "Looking anxious"
  wait(2s)
  expect tab.name_of(css(".you .cameo")) == "Looking aghast"
  expect tab.name_of(css(".rival .cameo")) == "Looking smug"
}

// Your four gifts take 21 squares, and her three take 17.
test "the headings differ when one queen has a gift more" {
  expect open_after(samples.eve_of_victory()).texts(css(".realm p"))
    == ["4 gifts on display, 40 squares bare", "3 gifts on display, 44 squares bare"]
}

test "the guide explains every demand and habit" {
  tab = open_tab("/")
  tab.click("How to play")
  expect tab.count(css("dialog .emblem")) == Demand.all.size + Habit.all.size + 1
  tab.click("Very well")
  expect tab.count(css("dialog")) == 0
}

test "on a phone, the palace and the desk are both in view, and nothing is too wide" {
  set_time_limit(120s)
  window = (360, 740)
  tab = open_in(window, has_touch_screen: false, has_motion: true)
  expect out_of_view(tab, window, ["#floor-you", ".desk"]) == []
  expect is_above(tab, "#floor-you", ".desk")
  expect not tab.overflows_horizontally(css("html"))
}

test "in half of a laptop's screen, the desk doesn't hide the door, where the present waits" {
  set_time_limit(120s)
  window = (640, 700)
  tab = open_in(window, has_touch_screen: false, has_motion: true)
  expect is_in_view(tab, window, ".held")
}

test "a whole match can be played by following the dots" {
  set_time_limit(300s)
  tab = open_tab("/")
  begin_match(tab, ["Brunhilde", "Winter Palace"])
  play_until_a_defeat(tab)
}

test "a whole season can be played, with you sending first" {
  set_time_limit(300s)
  tab = open_after([], plan: :folly, rival: :merciless, season: 999, first_sender: :you)
  heirloom = tab.name_of(css("#floor-you .display"))
  send_first_gift(tab)
  play_until_a_defeat(tab, heirlooms: 1)
  expect tab.count(css(".display[aria-label='{heirloom}']")) == 2 and tab.is_visible("Season 999")
}

fn play_until_a_defeat(tab: BrowserTab, heirlooms: Int = 0) {
  var placed = 0
  while tab.count(css(".letter")) == 0 {
    place_on_first_dot(tab)
    placed += 1
    expect tab.count(css("#floor-you .display")) == heirlooms + placed
    send_first_gift(tab)
  }

  expect placed >= 2 and tab.is_visible("All 252 positions and rotations fail:")
}

fn place_on_first_dot(tab: BrowserTab) {
  for _ in 0..3 {
    if tab.count(css(".fits")) == 0 { tab.press("r") }
  }

  transform = tab.attribute(css("circle:nth-child(1 of .fits)"), "transform") else ""
  point = transform.replace("translate(", "").replace(")", "").words().list()
  [x, y] = point.filter_map(number => number.to_float()) else panic("a dot has a position")
  tab.point_at("Your palace", x, y)
  tab.pointer_down()
  tab.pointer_up()
}

// Sends the first gift that's left in the catalog, and waits for her answer.
fn send_first_gift(tab: BrowserTab) {
  send(tab, tab.texts(css(".entry:not(.gone) .caption"))[0])
  wait(3s)
}

test "clicking about at random breaks nothing" {
  set_time_limit(300s)
  moves = each(samples.eve_of_victory(), samples.defeat())
  tab = open_after(moves)
  tab.run_random_steps(40)
  expect tab.count(css(".floor")) == 2
}

test "the desk and the catalog show each gift's own demands and habits" {
  tab = open_tab("/")
  expect tab.texts(css(".desk li"))
    == ["Needs its top under the dome", "Eats any food beside it", "Needs a path from the door"]
  expect tab.count(css("#entry-organ .emblem")) == 2
  expect tab.count(css("#entry-organ .wall, #entry-organ .noisy")) == 2
  expect tab.count(css("#entry-poet .quiet, #entry-poet .hungry")) == 2

  steps.place_giraffe(tab)
  tab.click("Parrot")
  expect tab.texts(css(".desk li"))
    == ["Needs a sunlit square", "Is heard two steps away", "Needs a path from the door"]
}
