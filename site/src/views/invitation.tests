import test_tabs { css, open_tab, wait }

import ../rules/samples { put }
import ../steps {
  begin_match, heading, held, is_warned, open_after, place_giraffe, press_keys, send,
}

with test_tabs

test "a new match that's begun while she's thinking gets none of the old one" {
  tab = open_tab("/")
  place_giraffe(tab)
  tab.click("Organ")
  tab.click("Send it")
  for target in ["New match", "Hortensia", "The Folly", "Begin"] { tab.click(target) }
  wait(5s)
  expect tab.is_visible("Queen Hortensia") and tab.count(css(".display")) == 0
  expect held(tab) == "Holding: Tapestry at column 7, row 7"
}

test "a new match that's canceled changes nothing, and its keys don't reach the present" {
  tab = open_after(samples.eve_of_victory()[..13])
  before = held(tab)
  tab.click("New match")
  expect tab.is_visible("This ends the match that you’re playing.")
  tab.click("Brunhilde")
  press_keys(tab, "r up escape")
  expect tab.is_visible("Queen Philippa") and held(tab) == before
  tab.click("New match")
  expect tab.is_checked("Philippa")
}

test "a match isn't under way until you've placed something, whatever else was saved" {
  tab = open_after([:send(:giraffe), :send(:cake)])
  tab.click("New match")
  expect tab.is_visible("Begin") and not tab.is_visible("This ends the match that you’re playing.")
  tab.click("Cancel")
  place_giraffe(tab)
  tab.click("New match")
  expect tab.is_visible("This ends the match that you’re playing.")
}

test "a victory is remembered for that rival and that palace, and a defeat isn't one" {
  tab = open_after(samples.defeat())
  tab.click("Play again")
  expect tab.count(css(".honor")) == 0
  tab.close()

  winner = open_after(samples.eve_of_victory() + [:send(:parrot)])
  for target in ["Play again", "Begin"] { winner.click(target) }
  wait(5s)
  expect held(winner) == "Holding: Giraffe at column 5, row 5"
  winner.reload()
  winner.click("New match")
  expect winner.count(css(".honor")) == 1 and winner.is_visible(css(".honor.summer"))
  winner.click("Brunhilde")
  expect winner.count(css(".honor")) == 0
}

test "a truce isn't a victory" {
  tab = open_after(samples.whole_catalog())
  tab.click("Play again")
  expect tab.is_visible("Begin") and tab.count(css(".honor")) == 0
}

// Her cannon has taken the whole dome when the giraffe arrives.
test "a victory over another rival, in another palace, is credited there" {
  moves = samples.exchanging([put(:cake, 3, 3), put(:cannon, 6, 4), put(:cheese, 6, 2)])
  tab = open_after(moves + [:send(:giraffe)], plan: :winter, rival: :shrewd)
  tab.click("Play again")
  expect tab.is_checked("Hortensia") and tab.is_checked("Winter Palace")
  expect tab.count(css(".honor")) == 1 and tab.is_visible(css(".honor.winter"))
  tab.click("Philippa")
  expect tab.count(css(".honor")) == 0
}

test "if you send first, you start by choosing, and the match is under way once you've sent" {
  set_time_limit(120s)
  tab = open_tab("/")
  begin_match(tab, ["You send first"])
  expect heading(tab) == "Pay the first compliment" and tab.count(css(".display, .held")) == 0
  expect tab.count(css(".entry input:not(:disabled)")) == 20 and not tab.is_visible("Place again")
  expect tab.texts(css("#entry-giraffe .count")) == ["11", "11"]
  expect not is_warned(tab)

  send(tab, "Giraffe")
  expect is_warned(tab)
  wait(3s)
  expect tab.name_of(css("#floor-rival .display")).starts_with("Giraffe at")
  expect heading(tab) == "She has sent you a tapestry"
  expect tab.texts(css(".gone i")) == ["sent to her", "sent to you"]
  expect is_warned(tab) and tab.count(css("#floor-you .display")) == 0
}

test "New match opens on who sent first, which a reload and another tab both know" {
  set_time_limit(120s)
  (tab, other) = (open_tab("/"), open_tab("/"))
  tab.click("New match")
  expect tab.is_checked("She sends first")
  for target in ["The Folly", "You send first", "Begin"] { tab.click(target) }
  send(other, "Peacock")
  tab.reload()
  wait(3s)
  expect heading(tab) == "She has sent you a tapestry"

  begin_match(tab, [])
  send(tab, "Tapestry")
  wait(3s)
  expect heading(other) == "She has sent you a giraffe"
}
