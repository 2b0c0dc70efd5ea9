import ./samples { put }

const organ = put(:organ, 3, 0)
const cake = put(:cake, 3, 3)

test "each queen places her present, and then sends one back" {
  var exchange = Exchange(:summer)
  expect exchange.play(:send(:organ))
  expect (exchange.turn, exchange.phase) == (:you, :placing(:organ))
  expect exchange.play(:place(organ))
  expect exchange.play(:send(:cake))
  expect exchange.play(:place(cake))
  expect exchange.yours.displays == [organ] and exchange.hers.displays == [cake]
  expect (exchange.turn, exchange.phase) == (:rival, :choosing)
  expect exchange.catalog().size == 18
}

test "a present can't be refused, swapped, placed twice or sent again" {
  var exchange = Exchange(:summer)
  expect exchange.play(:send(:organ))
  expect not exchange.play(:send(:cake))
  expect not exchange.play(:place(cake))
  expect exchange.play(:place(organ))
  expect not exchange.play(:place(put(:organ, 8, 4, rotation: :quarter)))

  expect not exchange.play(:send(:organ))
}

test "a queen who has no place for her present has lost, and nothing more can be played" {
  var exchange = samples.after(samples.exchanging([put(:cannon, 4, 2), put(:cheese, 7, 5)]))
  expect exchange.play(:send(:giraffe))
  expect (exchange.turn, exchange.phase) == (:you, :lost(:giraffe))
  expect not exchange.play(:send(:cake))
}

test "there's a truce once the whole catalog is on display" {
  expect samples.after(samples.whole_catalog()).phase == :truce
}

test "a gift's recipient is the queen who displays it, holds it or lost by it" {
  exchange = samples.after(samples.defeat())
  expect [Gift.harp, :cheese, :giraffe, :cake].map(gift => exchange.recipient_of(gift))
    == [some(Queen.you), some(Queen.rival), some(Queen.you), none]
  expect samples.after(samples.defeat()[..3]).recipient_of(:cheese) == :rival
}

test "a season ends in a truce once its fifteen gifts are on display, whoever sent first" {
  first_sender = each(Queen.all)
  var exchange = Exchange(:summer, season: 999, first_sender: first_sender)
  for move in samples.whole_season() { expect exchange.play(move) }
  expect exchange.phase == :truce and exchange.sent.size == 15
  expect Queen.all.map(queen => exchange.presents_shown_by(queen).size)
    == if first_sender == :you { [7, 8] } else { [8, 7] }
}

// Season 3 has the peacock, with its fan down column 3. Season 9 has the cake, just inside the
// door.
test "an heirloom's demands count as any other gift's do" {
  palace = Exchange(:summer, season: 3).yours
  expect palace.objection_to(put(:elephant, 4, 3)) == :disturbs(:peacock, :noisy)
  expect palace.objection_to(put(:cheese, 2, 4)) == :collides(:peacock)
  expect Exchange(:summer, season: 9).hers.objection_to(put(:poet, 5, 3))
    == :disturbs(:cake, :hungry)
}
