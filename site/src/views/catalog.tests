import test_tabs { css }

import ../steps { cards_saying, heading, open_after }

with test_tabs

test "the heirloom's card and the sold-out cards say so, have no counts and can't be chosen" {
  tab = open_after([], season: 999, first_sender: :you)
  expect cards_saying(tab, "heirloom") == ["Portrait"]
  expect cards_saying(tab, "sold out") == ["Orange tree", "Crocodile", "Cannon", "Cake"]
  expect tab.count(css(".gone .count")) == 0 and tab.count(css(".entry .count")) == 30
  expect tab.count(css(".gone input:disabled")) == 5
    and tab.count(css(".entry input:not(:disabled)")) == 15
}

test "saved moves that send the heirloom and a sold-out gift are passed over" {
  tab = open_after([:send(:portrait), :send(:cake), :send(:harp)], season: 999, first_sender: :you)
  expect heading(tab) == "You have sent her a harp" and cards_saying(tab, "sent to her") == ["Harp"]
}
