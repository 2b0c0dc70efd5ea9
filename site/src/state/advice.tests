import test_tabs { css, open_tab }

import ../rules/samples { exchanging, put }
import ../steps { open_after, press_keys, status }

with test_tabs

// The chandelier can hang four ways from each of the dome's four squares. The giraffe takes two of
// those squares, and its back stops the chandelier from hanging toward the door.
test "the catalog counts each gift's places in both palaces, as the present moves" {
  tab = open_tab("/")
  expect tab.texts(css("#entry-chandelier .count")) == ["16", "16"]
  press_keys(tab, "left up")
  expect tab.texts(css("#entry-chandelier .you")) == ["4"]
  expect tab.texts(css("#entry-chandelier .rival")) == ["16"]
  expect tab.count(css("#entry-giraffe .count")) == 0
  tab.press("enter")
  tab.click("Chandelier")
  expect status(tab) == "She has 16 places for it."
}

test "the catalog counts positions and rotations, even where two cover the same squares" {
  expect open_tab("/").texts(css("#entry-portrait .count")) == ["24", "24"]
}

test "a count of three or fewer is marked as scarce, and a count of none as nowhere" {
  tab = open_after(samples.eve_of_victory())
  counts = tab.texts(css(".entry .count"))
  expect ["0", "3", "4"].all(count => counts.has(count))
  expect tab.texts(css(".count.nowhere")) == counts.filter(count => count == "0")
  expect tab.texts(css(".count.scarce")) == counts.filter(count => count is ("0" | "1" | "2" | "3"))
}

test "dots mark where the present can go as it's turned" {
  tab = open_tab("/")
  expect tab.count(css(".fits")) == 3 and tab.count(css(".fits-if-turned")) == 4
  for point in ["140 140", "180 140", "140 180"] {
    expect tab.count(css(".fits[transform='translate({point})']")) == 1
  }

  tab.click("Turn it")
  tab.click("Turn it")
  expect tab.count(css(".fits")) == 2
}

test "the chamberlain warns of the gifts that you'd have no place for, unless he's dismissed" {
  tab = open_after([:send(:harp)])
  press_keys(tab, "up up")
  expect status(tab) == "That will do, but leaves no place for the giraffe or the chandelier."
  tab.click("Chamberlain’s advice")
  expect status(tab) == "That will do."
  tab.reload()
  expect tab.count(css(".count, .fits, .fits-if-turned")) == 0
}

test "a dismissed chamberlain doesn't speak of green dots" {
  tab = open_tab("/")
  tab.click("Chamberlain’s advice")
  expect status(tab) == "Courtesy forbids refusing. Find it a place in your palace."
}

test "a dismissed chamberlain doesn't give away the gift that would win" {
  tab = open_after(samples.eve_of_victory())
  tab.click("Parrot")
  expect status(tab) == "She has nowhere at all to put it. How unfortunate."
  tab.click("Chamberlain’s advice")
  expect status(tab) == "Choose something from the catalog that she’ll find awkward."
}

// The chandelier is in her palace, so the giraffe is the only gift left that needs the dome.
test "the chamberlain says when there's one gift that you have to get rid of" {
  moves =
    exchanging([put(:cheese, 4, 2), put(:chandelier, 3, 3), put(:ice_swan, 4, 3, rotation: :half)])
  expect status(open_after(moves)) == "You have no place for the giraffe. Send it before she does."
}

test "the chamberlain says when sending one gift away won't save you" {
  tab = open_after(exchanging([put(:harp, 4, 3)]))
  expect status(tab)
    == "You have no place for the giraffe or the chandelier. Only a gift that she can’t place will save you."
  tab.click("Giraffe")
  expect status(tab) == "She has 11 places for it."
}
