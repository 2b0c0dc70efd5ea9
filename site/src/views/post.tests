import test_tabs { css }

import ../rules/samples { exchanging, put }
import ../steps { heading, open_after }

with test_tabs

test "each queen thanks the other for what she was sent, and the loser makes her excuses" {
  tab = open_after(samples.defeat())
  expect tab.texts(css(".letter h2")) == ["My dearest Philippa,", "My dearest Adelaide,"]
  expect tab.texts(css(".letter b")) == ["Adelaide R.", "Philippa R."]
  (yours, hers) = (tab.texts(css(".letter.you p")), tab.texts(css(".letter.rival p")))
  expect yours[0] == "The harp has proved excellent for slicing eggs."
  expect yours[1].starts_with("As for the giraffe, the one spot that would do is taken up")
  expect hers[0] == "The cheese has made itself known in every room, and in parts of the town."
  expect hers[1].starts_with("I was desolate to hear that you have no room for the giraffe.")
  expect tab.texts(css(".letter footer span:not(.seal)"))
    == ["With all the affection that you deserve,", "Yours, in the most spacious good humor,"]
}

// Most of the parrot's positions are out of the sun or in the wall, but the nearest misses are
// noisy.
test "a letter mentions the latest three gifts, and the loser blames her nearest miss" {
  tab = open_after(samples.eve_of_victory() + [:send(:parrot)])
  (yours, hers) = (tab.texts(css(".letter.you p")), tab.texts(css(".letter.rival p")))
  expect ["giraffe", "organ", "crocodile", "peacock"].map(gift => yours[0].contains(gift))
    == [false, true, true, true]
  expect yours[1].starts_with("I was desolate to hear that you have no room for the parrot.")
  expect hers[1].starts_with("As for the parrot, there has been an unpleasantness about the noise.")
}

test "a loser whose nearest miss had no path blames the furniture" {
  expect open_after(samples.late_defeat())
    .texts(css(".letter.you p"))[1]
    .starts_with(
      "As for the crocodile, my guests are not accustomed to climbing over the furniture."
    )
}

test "a truce ends in letters too" {
  tab = open_after(samples.whole_catalog())
  expect heading(tab) == "An uneasy truce"
  expect tab.count(css(".display")) == 20 and tab.count(css(".letter")) == 2
  news = "I am told that there is nothing left in the shops. I have ordered more shops."
  farewell = "Yours, until the spring catalog,"
  expect tab.texts(css(".letter p:last-of-type")) == [news, news]
  expect tab.texts(css(".letter footer span:not(.seal)")) == [farewell, farewell]
}

test "the letters thank nobody for the heirloom, and the season's number still shows" {
  moves = exchanging([put(:elephant, 4, 3, rotation: :quarter), put(:tapestry, 3, 0)])
  tab = open_after(moves + [:send(:chandelier)], season: 999)
  expect tab.texts(css(".letter p:first-of-type")) == [
    "We are all taking great care not to mention the elephant.",
    "The moths speak very highly of your tapestry.",
  ]
  expect tab.is_visible("Season 999")
}

// The only food in your palace is the cake, which is season 9's heirloom.
test "the loser doesn't call the heirloom a present" {
  moves = exchanging([
    put(:gondola, 2, 4, rotation: :quarter),
    put(:chandelier, 3, 2, rotation: :quarter),
    put(:ice_swan, 4, 2),
    put(:telescope, 6, 1, rotation: :quarter),
  ])
  tab = open_after(moves + [:send(:giraffe)], season: 9)
  expect tab.texts(css(".letter.you p"))[1]
    .starts_with("As for the giraffe, I cannot have my treasures eating one another.")
}

test "a season's truce comes after fifteen gifts" {
  tab = open_after(samples.whole_season(), season: 999)
  expect heading(tab) == "An uneasy truce" and tab.count(css(".display")) == 17
}
