import ./samples { put }

const organ = put(:organ, 3, 0)
const cake = put(:cake, 3, 3)

test "each queen places her present, and then sends one back" {
  var exchange = Exchange(:summer)
  expect exchange.play(:send(:organ))
  expect (exchange.turn, exchange.phase) == (:you, :placing(:organ))
  expect exchange.play(:place(organ))
  expect exchange.play(:send(:cake))
  expect exchange.play(:place(cake))
  expect exchange.yours.displays == [organ] and exchange.hers.displays == [cake]
  expect (exchange.turn, exchange.phase) == (:rival, :choosing)
  expect exchange.catalog().size == 18
}

test "a present can't be refused, swapped, placed twice or sent again" {
  var exchange = Exchange(:summer)
  expect exchange.play(:send(:organ))
  expect not exchange.play(:send(:cake))
  expect not exchange.play(:place(cake))
  expect exchange.play(:place(organ))
  expect not exchange.play(:place(put(:organ, 8, 4, rotation: :quarter)))

  expect not exchange.play(:send(:organ))
}

test "a queen who has no place for her present has lost, and nothing more can be played" {
  var exchange = samples.after(samples.exchanging([put(:cannon, 4, 2), put(:cheese, 7, 5)]))
  expect exchange.play(:send(:giraffe))
  expect (exchange.turn, exchange.phase) == (:you, :lost(:giraffe))
  expect not exchange.play(:send(:cake))
}

test "there's a truce once the whole catalog is on display" {
  expect samples.after(samples.whole_catalog()).phase == :truce
}

test "a gift's recipient is the queen who displays it, holds it or lost by it" {
  exchange = samples.after(samples.defeat())
  expect [Gift.harp, :cheese, :giraffe, :cake].map(gift => exchange.recipient_of(gift))
    == [some(Queen.you), some(Queen.rival), some(Queen.you), none]
  expect samples.after(samples.defeat()[..3]).recipient_of(:cheese) == :rival
}
