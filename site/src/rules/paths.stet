// Where a visitor can walk, between the gifts that are on display.
import ./grid { Square, SquareSet }
import ./placement { Placement }
import ./plans { Plan }

part paths_proof

pub spec fn is_bare_floor(plan: Plan, displays: [Placement], square: Square) -> Bool {
  plan.is_floor(square) and every display in displays { not display.covers(square) }
}

pub spec data Steps { count: Int }

// There's a walk from the door to this square, a step at a time, that never leaves bare floor.
pub spec fn can_walk_to(plan: Plan, displays: [Placement], end: Square) -> Bool {
  any steps: Steps { can_walk_in(plan, displays, end, steps.count) }
}

pub spec fn can_walk_in(plan: Plan, displays: [Placement], end: Square, steps: Int) -> Bool {
  decreases max(steps, 0)

  if not is_bare_floor(plan, displays, end) { return false }
  if steps <= 0 { return end == plan.doorway() }
  any before: Square {
    before.steps_to(end) == 1 and can_walk_in(plan, displays, before, steps - 1)
  }
}

pub fn reachable(plan: Plan, displays: [Placement]) -> SquareSet {
  claim every square: Square { result.has(square) == can_walk_to(plan, displays, square) }

  covered = covered_by(displays)
  door = plan.doorway()
  var reached = SquareSet(), pending = List<Square>()
  if plan.is_floor(door) and not covered.has(door) {
    reached.add(door)
    pending.push(door)
  }

  while pending.pop() is some(here) {
    decreases (count_outside(reached, grid.all_squares()), pending.size)
    invariant if is_bare_floor(plan, displays, door) { reached.has(door) }
    invariant every square in pending { reached.has(square) }
    invariant every square: Square {
      if reached.has(square) { can_walk_to(plan, displays, square) }
    }

    invariant every square: Square {
      if reached.has(square) {
        pending.has(square) or is_explored(plan, displays, reached, square)
      }
    }

    prove every next: Square {
      if here.steps_to(next) == 1 and is_bare_floor(plan, displays, next) {
        can_walk_to(plan, displays, next)
      }
    } by {
      walk_goes_on(plan, displays, here, next)
    }

    found = here.neighbors()
      .filter(next => plan.is_floor(next) and not covered.has(next) and not reached.has(next))
    spec before = reached
    reached.add_all(found)
    proof fewer_are_outside(before, reached, grid.all_squares())
    prove if not found.is_empty() {
      reached.has(found[0]) and not before.has(found[0]) and grid.all_squares().has(found[0])
    }

    prove if not found.is_empty() {
      count_outside(reached, grid.all_squares()) < count_outside(before, grid.all_squares())
    }

    pending.extend(found)
  }

  proof nothing_is_missed(plan, displays, reached)
  reached
}

fn covered_by(displays: [Placement]) -> SquareSet {
  claim every square: Square {
    result.has(square) == any display in displays { display.covers(square) }
  }

  var covered = SquareSet()
  for display in displays { covered.add_all(display.squares()) }

  covered
}
