test "every plan fills the grid, and has one door, in its bottom wall" {
  plan = each(Plan.all)
  expect plan.drawing().lines().map(line => line.size) == [9, 9, 9, 9, 9, 9, 9]
  expect grid.all_squares().filter(square => plan.tile(square) == :doorway) == [plan.doorway()]
  expect plan.doorway().y == grid.rows - 1
}

test "the floor ends at the grid's edge, at masonry and at the hearth" {
  expect Plan.winter.ends_at(Square { x: 1, y: 0 }, grid.up)
  expect Plan.folly.ends_at(Square { x: 1, y: 6 }, grid.left)
  expect Plan.winter.ends_at(Square { x: 2, y: 0 }, grid.right)
  expect not Plan.winter.ends_at(Square { x: 1, y: 0 }, grid.right)
}
