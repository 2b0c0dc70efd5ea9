test "an outline is measured from the square that the gift is held by" {
  expect Gift.peacock.shape().map(part => (part.x, part.y)) == [(-1, 0), (0, 0), (1, 0), (0, 1)]
  expect Gift.cheese.shape().map(part => (part.x, part.y)) == [(0, -1), (-1, 0), (0, 0)]
}

test "the giraffe's top is its head, and the organ's is its whole back" {
  expect Gift.giraffe.top() == [Offset { x: 0, y: -1 }]
  expect Gift.organ.top().map(part => (part.x, part.y)) == [(-1, 0), (0, 0), (1, 0)]
}

// This is why trying a gift on every square of the grid tries every position that it could have.
test "every gift covers the square that it's held by" {
  gift = each(Gift.all)
  expect gift.outline.bytes.count(mark => mark == '@') == 1
  expect gift.shape().has(Offset { x: 0, y: 0 })
}
