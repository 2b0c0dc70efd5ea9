fn count_reachable(plan: Plan, displays: [Placement]) -> Int {
  reached = reachable(plan, displays)
  grid.all_squares().count(square => reached.has(square))
}

test "a visitor can walk all over an empty palace" {
  plan = each(Plan.all)
  expect count_reachable(plan, []) == grid.all_squares().count(square => plan.is_floor(square))
}

test "a visitor walks around whatever is in the way" {
  tapestry = Placement { gift: :tapestry, at: Square { x: 6, y: 3 }, rotation: :quarter }
  expect count_reachable(:summer, [tapestry]) == count_reachable(:summer, []) - 4
}

test "a visitor can't squeeze between two corners" {
  down_from_the_top = Placement { gift: :clock, at: Square { x: 5, y: 1 } }
  in_from_the_right = Placement { gift: :clock, at: Square { x: 7, y: 3 }, rotation: :quarter }
  reached = reachable(:summer, [down_from_the_top, in_from_the_right])
  expect reached.has(Square { x: 5, y: 3 })
  expect not reached.has(Square { x: 6, y: 2 })
}

test "a visitor who can't get in at the door gets nowhere" {
  expect count_reachable(:summer, [Placement { gift: :cake, at: Plan.summer.doorway() }]) == 0
}
