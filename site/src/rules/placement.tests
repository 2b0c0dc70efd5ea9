fn swan_squares(x: grid.Column, y: grid.Row, rotation: Rotation) -> List<(Int, Int)> {
  swan = Placement { gift: :ice_swan, at: Square { x, y }, rotation }
  swan.squares().map(square => (Int(square.x), Int(square.y)))
}

test "a gift turns clockwise about the square that it's held by" {
  expect swan_squares(3, 3, :upright) == [(2, 2), (2, 3), (3, 3), (4, 3)]
  expect swan_squares(3, 3, :quarter) == [(4, 2), (3, 2), (3, 3), (3, 4)]
  expect swan_squares(3, 3, :half) == [(4, 4), (4, 3), (3, 3), (2, 3)]
  expect swan_squares(3, 3, :three_quarters) == [(2, 4), (3, 4), (3, 3), (3, 2)]
}

test "the parts that are off the grid cover nothing" {
  expect swan_squares(0, 0, :upright) == [(0, 0), (1, 0)]
}

test "each position and rotation is listed once" {
  placements = all_placements(:giraffe)
  expect placements.size == 9 * 7 * 4
  expect Set.of(placements).size == placements.size
}

test "a nudge brings a gift onto the grid, and leaves one that's already there" (
  placement: Placement,
) {
  size = placement.gift.shape().size
  expect placement.nudged_inside().squares().size == size
  expect (placement.nudged_inside() == placement) == (placement.squares().size == size)
}

test "the next rotation is a quarter turn on, both as it's drawn and as it's played" (
  part: Offset,
  rotation: Rotation,
) {
  expect rotation.next().degrees == (rotation.degrees + 90) % 360
  expect part.rotated(rotation.next()) == part.rotated(rotation).rotated(:quarter)
}
