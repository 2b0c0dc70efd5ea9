// Why the search in paths.stet finds exactly the squares that a visitor can walk to.
part of paths

// Every bare neighbor of the square has been reached.
spec fn is_explored(plan: Plan, displays: [Placement], reached: SquareSet, square: Square) -> Bool {
  every next: Square {
    if square.steps_to(next) == 1 and is_bare_floor(plan, displays, next) { reached.has(next) }
  }
}

spec fn is_finished(plan: Plan, displays: [Placement], reached: SquareSet) -> Bool {
  every square: Square {
    (if square == plan.doorway() and is_bare_floor(plan, displays, square) { reached.has(square) })
      and (if reached.has(square) { is_explored(plan, displays, reached, square) })
  }
}

proof fn walk_exists(plan: Plan, displays: [Placement], end: Square, steps: Steps) {
  require can_walk_in(plan, displays, end, steps.count)
  claim can_walk_to(plan, displays, end)
}

proof fn walk_goes_on(plan: Plan, displays: [Placement], here: Square, next: Square) {
  require can_walk_to(plan, displays, here)
  require here.steps_to(next) == 1 and is_bare_floor(plan, displays, next)
  claim can_walk_to(plan, displays, next)

  prove every steps: Steps {
    if can_walk_in(plan, displays, here, steps.count) { can_walk_to(plan, displays, next) }
  } by {
    prove can_walk_in(plan, displays, here, max(steps.count, 0))
    walk_exists(plan, displays, next, Steps { count: max(steps.count, 0) + 1 })
  }
}

proof fn nothing_is_missed(plan: Plan, displays: [Placement], reached: SquareSet) {
  require is_finished(plan, displays, reached)
  claim every square: Square {
    if can_walk_to(plan, displays, square) { reached.has(square) }
  }

  prove every steps: Steps {
    every square: Square {
      if can_walk_in(plan, displays, square, steps.count) { reached.has(square) }
    }
  } by {
    walks_are_followed(plan, displays, reached, steps)
  }
}

proof fn walks_are_followed(plan: Plan, displays: [Placement], reached: SquareSet, steps: Steps) {
  require is_finished(plan, displays, reached)
  claim every end: Square {
    if can_walk_in(plan, displays, end, steps.count) { reached.has(end) }
  }

  decreases max(steps.count, 0)

  if steps.count > 0 {
    walks_are_followed(plan, displays, reached, Steps { count: steps.count - 1 })

    // A walk ends one step beyond a shorter walk, whose end has been explored.
    prove every before: Square {
      if can_walk_in(plan, displays, before, steps.count - 1) {
        is_explored(plan, displays, reached, before)
      }
    }
  }
}

spec fn count_outside(area: SquareSet, squares: [Square]) -> Int {
  squares.count(square => not area.has(square))
}

// The search ends, because each square that it finds leaves one fewer to find.
proof fn fewer_are_outside(before: SquareSet, after: SquareSet, squares: [Square]) {
  require every square: Square {
    if before.has(square) { after.has(square) }
  }

  claim count_outside(after, squares) <= count_outside(before, squares)
  claim if (any square in squares { after.has(square) and not before.has(square) }) {
    count_outside(after, squares) < count_outside(before, squares)
  }

  if squares.size > 0 { fewer_are_outside(before, after, squares[1..]) }
}
