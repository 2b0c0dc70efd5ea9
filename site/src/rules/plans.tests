test "every plan fills the grid, and has one door, in its bottom wall" {
  plan = each(Plan.all)
  expect plan.drawing().lines().map(line => line.size) == [9, 9, 9, 9, 9, 9, 9]
  expect grid.all_squares().filter(square => plan.tile(square) == :doorway) == [plan.doorway()]
  expect plan.doorway().y == grid.rows - 1
}

test "the floor ends at the grid's edge, at masonry and at the hearth" {
  expect Plan.winter.ends_at(Square { x: 1, y: 0 }, grid.up)
  expect Plan.folly.ends_at(Square { x: 1, y: 6 }, grid.left)
  expect Plan.winter.ends_at(Square { x: 2, y: 0 }, grid.right)
  expect not Plan.winter.ends_at(Square { x: 1, y: 0 }, grid.right)
}

// The proofs hold for any floor plan, so only the tests below would notice a change to these.

fn squares_that_are(plan: Plan, tile: Tile) -> Text {
  plan.squares_of(tile).map(square => "{square.x},{square.y}").join(" ")
}

test squares_that_are {
  :summer, :doorway => "4,6"
  :summer, :sunlit  => "1,0 2,0 5,0 6,0 8,2 8,3 8,4 1,6 2,6"
  :summer, :warm    => "0,1 1,1 1,2 1,3 0,4 1,4"
  :summer, :domed   => "3,2 4,2 3,3 4,3"
  :summer, :hearth  => "0,2 0,3"
  :summer, :masonry => ""
  :winter, :doorway => "2,6"
  :winter, :sunlit  => "0,1 8,1 0,2 8,2 0,4 8,4 0,5 8,5"
  :winter, :warm    => "2,0 5,0 2,1 3,1 4,1 5,1"
  :winter, :domed   => "5,4 6,4 5,5 6,5"
  :winter, :hearth  => "3,0 4,0"
  :winter, :masonry => ""
  :folly, :doorway  => "6,6"
  :folly, :sunlit   => "1,0 2,0 3,0 0,2 0,3 8,4 8,5 2,6 3,6"
  :folly, :warm     => "6,0 6,1 6,2 7,2 8,2"
  :folly, :domed    => "2,2 3,2 2,3 3,3"
  :folly, :hearth   => "7,0 7,1"
  :folly, :masonry  => "8,0 8,1 0,6"
}

test "every square is floor, apart from the hearth and the masonry" {
  floors = Plan.all.map(plan => grid.all_squares().count(square => plan.is_floor(square)))
  expect floors == [63 - 2, 63 - 2, 63 - 5]
}
