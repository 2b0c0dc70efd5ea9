import ./grid { Square }

const organ = Placement { gift: :organ, at: Square { x: 3, y: 0 } }
const cake = Placement { gift: :cake, at: Square { x: 3, y: 3 } }

test "each queen places her present, and then sends one back" {
  var exchange = Exchange(:summer)
  expect exchange.play(:send(:organ))
  expect (exchange.turn, exchange.phase) == (:you, :placing(:organ))
  expect exchange.play(:place(organ))
  expect exchange.play(:send(:cake))
  expect exchange.play(:place(cake))
  expect exchange.yours.displays == [organ] and exchange.hers.displays == [cake]
  expect (exchange.turn, exchange.phase) == (:rival, :choosing)
  expect exchange.catalog().size == 18
}

test "a present can't be refused, swapped, placed twice or sent again" {
  var exchange = Exchange(:summer)
  expect exchange.play(:send(:organ))
  expect not exchange.play(:send(:cake))
  expect not exchange.play(:place(cake))
  expect exchange.play(:place(organ))
  expect not exchange.play(:place(Placement {
    gift: :organ,
    at: Square { x: 7, y: 3 },
    rotation: :quarter,
  }))

  expect not exchange.play(:send(:organ))
}
