import test_tabs { css }

import ../steps { cards_saying, heading, open_after }

with test_tabs

test "the heirloom's card and the sold-out cards say so, have no counts and can't be chosen" {
  tab = open_after([], season: 999, first_sender: :you)
  expect cards_saying(tab, "heirloom") == ["Portrait"]
  expect cards_saying(tab, "sold out") == ["Orange tree", "Crocodile", "Cannon", "Cake"]
  expect tab.count(css(".gone .count")) == 0 and tab.count(css(".entry .count")) == 30
  expect tab.count(css(".gone input:disabled")) == 5
    and tab.count(css(".entry input:not(:disabled)")) == 15
}

test "saved moves that send the heirloom and a sold-out gift are passed over" {
  tab = open_after([:send(:portrait), :send(:cake), :send(:harp)], season: 999, first_sender: :you)
  expect heading(tab) == "You have sent her a harp" and cards_saying(tab, "sent to her") == ["Harp"]
}

// With the palaces empty, the counts are at their widest.
test "on a laptop, no gift's picture runs into its counts or its emblems" {
  set_time_limit(120s)
  (width, height) = each((1366, 768), (1280, 720), (1440, 900), (1920, 1080))
  tab = open_after([], first_sender: :you)
  tab.resize(width, height)
  pictures = tab.bounding_boxes(css(".entry .gift-picture > g"))
  labels = tab.bounding_boxes(css(".entry .count, .entry .emblem"))
  expect pictures.size == 20 and labels.size > 40
  expect pictures.all(picture => not labels.any(label => label.overlaps(picture)))
}
