test "every plan fills the grid, and has one door, in its bottom wall" {
  plan = each(Plan.all)
  expect plan.drawing().lines().map(line => line.size) == [8, 8, 8, 8, 8, 8]
  expect grid.all_squares().filter(square => plan.tile(square) == :doorway) == [plan.doorway()]
  expect plan.doorway().y == grid.rows - 1
}

test "the floor ends at the grid's edge, at masonry and at the hearth" {
  expect Plan.winter.ends_at(Square { x: 1, y: 0 }, grid.up)
  expect Plan.winter.ends_at(Square { x: 1, y: 0 }, grid.left)
  expect Plan.winter.ends_at(Square { x: 3, y: 0 }, grid.right)
  expect not Plan.winter.ends_at(Square { x: 1, y: 0 }, grid.right)
}
