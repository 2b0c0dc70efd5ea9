import json
import test_tabs { css, open_tab, wait }

import ../rules/samples { put }
import ../steps {
  begin_match, cards_saying, heading, held, is_warned, open_after, place_giraffe, press_keys, send,
  store_match, warning,
}
import ../windows { extremes, is_in_view, open_in }

with test_tabs

test "a new match that's begun while she's thinking gets none of the old one" {
  tab = open_tab("/")
  place_giraffe(tab)
  tab.click("Organ")
  tab.click("Send it")
  for target in ["New match", "Hortensia", "The Folly", "Begin"] { tab.click(target) }
  wait(5s)
  expect tab.is_visible("Queen Hortensia") and tab.count(css(".display")) == 0
  expect held(tab) == "Holding: Tapestry at column 7, row 7"
}

test "a new match that's canceled changes nothing, and its keys don't reach the present" {
  tab = open_after(samples.eve_of_victory()[..13])
  before = held(tab)
  tab.click("New match")
  expect tab.is_visible(warning)
  tab.click("Brunhilde")
  press_keys(tab, "r up escape")
  expect tab.is_visible("Queen Philippa") and held(tab) == before
  tab.click("New match")
  expect tab.is_checked("Philippa")
}

test "a match isn't under way until you've placed something, whatever else was saved" {
  tab = open_after([:send(:giraffe), :send(:cake)])
  tab.click("New match")
  expect tab.is_visible("Begin") and not tab.is_visible(warning)
  tab.click("Cancel")
  place_giraffe(tab)
  tab.click("New match")
  expect tab.is_visible(warning)
}

test "a victory is remembered for that rival and that palace, and a defeat isn't one" {
  tab = open_after(samples.defeat())
  tab.click("Play again")
  expect tab.count(css(".honor")) == 0
  tab.close()

  winner = open_after(samples.eve_of_victory() + [:send(:parrot)])
  for target in ["Play again", "Begin"] { winner.click(target) }
  wait(5s)
  expect held(winner) == "Holding: Giraffe at column 5, row 5"
  winner.reload()
  winner.click("New match")
  expect winner.count(css(".honor")) == 1 and winner.is_visible(css(".honor.summer"))
  winner.click("Brunhilde")
  expect winner.count(css(".honor")) == 0
}

test "a victory in a season counts too, when you sent first" {
  moves = samples.exchanging([put(:elephant, 4, 3, rotation: :quarter), put(:tapestry, 3, 0)])
  tab = open_after(moves + [:send(:chandelier)], season: 999, first_sender: :you)
  expect heading(tab) == "Triumph!" and not is_warned(tab)
  for target in ["Play again", "Classic"] { tab.click(target) }
  expect tab.count(css(".honor")) == 1 and tab.is_visible(css(".honor.summer"))
}

test "a truce isn't a victory" {
  tab = open_after(samples.whole_catalog())
  tab.click("Play again")
  expect tab.is_visible("Begin") and tab.count(css(".honor")) == 0
}

// Her cannon has taken the whole dome when the giraffe arrives.
test "a victory over another rival, in another palace, is credited there" {
  moves = samples.exchanging([put(:cake, 3, 3), put(:cannon, 6, 4), put(:cheese, 6, 2)])
  tab = open_after(moves + [:send(:giraffe)], plan: :winter, rival: :shrewd)
  tab.click("Play again")
  expect tab.is_checked("Hortensia") and tab.is_checked("Winter Palace")
  expect tab.count(css(".honor")) == 1 and tab.is_visible(css(".honor.winter"))
  tab.click("Philippa")
  expect tab.count(css(".honor")) == 0
}

test "if you send first, you start by choosing, and the match is under way once you've sent" {
  set_time_limit(120s)
  tab = open_tab("/")
  begin_match(tab, ["You send first"])
  expect heading(tab) == "Pay the first compliment" and tab.count(css(".display, .held")) == 0
  expect tab.count(css(".entry input:not(:disabled)")) == 20 and not tab.is_visible("Place again")
  expect tab.texts(css("#entry-giraffe .count")) == ["11", "11"]
  expect not is_warned(tab)

  send(tab, "Giraffe")
  expect is_warned(tab)
  wait(3s)
  expect tab.name_of(css("#floor-rival .display")).starts_with("Giraffe at")
  expect heading(tab) == "She has sent you a tapestry"
  expect tab.texts(css(".gone i")) == ["sent to her", "sent to you"]
  expect is_warned(tab) and tab.count(css("#floor-you .display")) == 0
}

test "New match opens on who sent first, which a reload and another tab both know" {
  set_time_limit(120s)
  (tab, other) = (open_tab("/"), open_tab("/"))
  tab.click("New match")
  expect tab.is_checked("She sends first")
  for target in ["The Folly", "You send first", "Begin"] { tab.click(target) }
  send(other, "Peacock")
  tab.reload()
  wait(3s)
  expect heading(tab) == "She has sent you a tapestry"

  begin_match(tab, [])
  send(tab, "Tapestry")
  wait(3s)
  expect heading(other) == "She has sent you a giraffe"
}

test "a season starts fairly, and a friend gets the same deal against any rival" {
  set_time_limit(120s)
  (tab, friend) = (open_tab("/"), open_tab("/", browser: "friend"))
  begin_match(tab, ["Winter Palace", "Philippa", "You send first"], season: "7")
  counts = tab.texts(css(".entry .you")).filter_map(count => count.to_int())
  expect counts.size == 15 and counts.all(count => count >= 3)
  expect tab.texts(css(".entry .rival")) == tab.texts(css(".entry .you"))
  expect not is_warned(tab) and not tab.is_visible("Place again")

  begin_match(friend, ["Winter Palace", "Brunhilde"], season: "7")
  for page in [tab, friend] {
    expect page.is_visible("Season 7") and cards_saying(page, "heirloom") == ["Peacock"]
    expect cards_saying(page, "sold out") == ["Harp", "Orange tree", "Portrait", "Parrot"]
    for floor in ["you", "rival"] {
      expect page.name_of(css("#floor-{floor} .display")) == "Peacock at column 8, row 2"
    }
  }

  [opening] = cards_saying(friend, "sent to you") else panic("she has sent one gift")
  expect tab.texts(css(".entry:not(.gone) .caption")).find(opening) is some(card)
    and counts[card] == counts.min()
  expect not is_warned(friend)
}

test "anything but a season's number gets a message, and leaves the match alone" {
  set_time_limit(120s)
  message = "A season is a whole number from 1 to 999."
  tab = open_after(samples.eve_of_victory())
  before = tab.stored(:local, "match")
  for target in ["New match", "Season"] { tab.click(target) }
  for typed in ["0", "1000", "-3", "2.5", "abc", "", "7 7", "99999999999999999999"] {
    tab.type("Season number", typed)
    expect not tab.is_visible(message)
    tab.click("Begin")
    expect tab.is_visible(message) and tab.stored(:local, "match") == before
  }

  tab.click("Classic")
  expect not tab.is_visible(message)
  tab.click("Begin")
  expect heading(tab) == "She has sent you a giraffe" and tab.count(css(".season")) == 0
}

test "the first and last seasons begin, and New match then opens on them" {
  set_time_limit(120s)
  (typed, number) = each(("1", "1"), ("999", "999"), (" 042 ", "42"))
  (tab, other) = (open_tab("/"), open_tab("/"))
  begin_match(tab, [], season: typed)
  tab.reload()
  expect tab.is_visible("Season {number}") and other.is_visible("Season {number}")
  tab.click("New match")
  expect tab.is_checked("Season") and tab.value("Season number") == number
}

test "Draw chooses a season, and a different one each time" {
  tab = open_tab("/")
  tab.click("New match")
  expect tab.is_checked("Classic")
  tab.click("Draw")
  first = tab.value("Season number")
  tab.click("Draw")
  second = tab.value("Season number")
  expect read_season(first) is not none and second != first
  tab.click("Begin")
  expect tab.is_visible("Season {second}")
}

test "any season can be drawn, except the one that you have" {
  drawn = Set.of(List.filled_by(30_000, _ => draw_season(7)))
  expect drawn.size == 998 and not drawn.has(7)
}

const warning_in_dialog = "dialog [role=alert]:not(.mistake)"

test "in a short window, the warning is in view before Enter ends a match" {
  set_time_limit(120s)
  window = each((1280, 560), (375, 553), (320, 454), (844, 390), (568, 320))
  tab = open_in(window)
  place_giraffe(tab)
  for target in ["New match", "Season number"] { tab.click(target) }
  tab.press("7")
  expect tab.texts(css(warning_in_dialog)) == [warning]
  expect is_in_view(tab, window, warning_in_dialog)
  tab.press("enter")
  expect tab.is_visible("Season 7")
}

test "in a short window, the message that says why Enter began nothing is in view" {
  set_time_limit(120s)
  window = (844, 390)
  tab = open_in(window)
  place_giraffe(tab)
  before = tab.stored(:local, "match")
  for target in ["New match", "Season number"] { tab.click(target) }
  press_keys(tab, "0 enter")
  expect tab.texts(css(".mistake")) == ["A season is a whole number from 1 to 999."]
  expect is_in_view(tab, window, ".mistake") and tab.stored(:local, "match") == before
}

test "in a short window, one Enter begins a season if there's no match to lose" {
  set_time_limit(120s)
  tab = open_in((844, 390))
  for target in ["New match", "Season number"] { tab.click(target) }
  expect tab.count(css(warning_in_dialog)) == 0
  press_keys(tab, "7 enter")
  expect tab.is_visible("Season 7") and tab.count(css("dialog")) == 0
}

// Enter can begin a match from any control, so there's no safe moment for the warning to be hidden.
test "in any window, a dialog that could end your match has its warning in view throughout" {
  set_time_limit(120s)
  window = each(extremes)
  tab = open_in(window)
  place_giraffe(tab)
  for is_by_link in [false, true] {
    if is_by_link {
      tab.visit("/?season=999&plan=summer&rival=brunhilde&first=her")
    } else {
      tab.click("New match")
    }

    expect is_in_view(tab, window, warning_in_dialog)
    for _ in 1..tab.count(css("dialog :is(button, input:checked, #season-number)")) {
      tab.press("tab")
      expect is_in_view(tab, window, warning_in_dialog)
    }

    for distance in [-2000.0, 2000.0] {
      tab.scroll_by(css("dialog"), 0.0, distance)
      expect is_in_view(tab, window, warning_in_dialog)
    }
  }
}

test "in any window, whatever stops Enter from beginning a match is then in view" {
  set_time_limit(120s)
  window = each(extremes)
  tab = open_in(window)
  newer = samples.another_tabs_match()
  tab.click("New match")
  expect tab.is_focused("Philippa")
  store_match(tab, newer, is_heard: false)
  tab.press("enter")
  expect is_in_view(tab, window, warning_in_dialog)

  // The same refusal has to be brought back each time, from wherever the dialog has been scrolled.
  tab.type("Season number", "0")
  for control in ["Season number", "Philippa", "She sends first", "Begin"] {
    tab.press_in(control, "enter")
    wait(1s)
    expect [".mistake", "#season-number", warning_in_dialog].all(it => is_in_view(tab, window, it))
  }

  expect tab.stored(:local, "match") == json.encode(newer)
}
