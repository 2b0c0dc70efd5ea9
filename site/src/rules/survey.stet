// What the page marks on a floor. These only illustrate the rules, and decide nothing.
import ./gifts { Gift, Habit }
import ./grid { Square }
import ./palace { Palace }
import ./paths
import ./placement { Placement }

// For each gift, a shortest walk from the door, whose last step is onto the gift. A gift that the
// obstacles cut off has none.
pub fn walks(palace: Palace, obstacles: [Placement] = []) -> List<List<Square>> {
  open = paths.reachable(palace.plan, palace.displays + obstacles)
  var found: List<List<Square>> = [[palace.plan.doorway()]], seen = Set.of([palace.plan.doorway()])
  var explored = 0
  while explored < found.size {
    walk = copy found[explored]
    explored += 1
    if not open.has(end_of(walk)) { continue }
    for next in end_of(walk).neighbors() {
      if seen.has(next) { continue }
      seen.add(next)
      found.push(walk + [next])
    }
  }

  palace.displays.filter_map(display => found.first_where(walk => display.covers(end_of(walk))))
}

fn end_of(walk: [Square]) -> Square { walk[walk.size - 1] }

pub fn bare_squares(palace: Palace) -> List<Square> {
  grid.all_squares().filter(
    square => palace.plan.is_floor(square)
      and not palace.displays.any(display => display.covers(square))
  )
}

// The floor that would still be bare with the obstacle in place, and that nobody could walk to.
pub fn cut_off(palace: Palace, obstacle: Placement) -> List<Square> {
  spec together = palace.displays + [obstacle]
  claim every square: Square {
    result.has(square)
      == (paths.is_bare_floor(palace.plan, together, square)
        and not paths.can_walk_to(palace.plan, together, square))
  }

  open = paths.reachable(palace.plan, palace.displays + [obstacle])
  bare_squares(palace).filter(square => not obstacle.covers(square) and not open.has(square))
}

// The bare squares that a gift has to keep off because of this habit, whether it's the gift's own
// or a neighbor's.
pub fn too_close(palace: Palace, gift: Gift, habit: Habit) -> List<Square> {
  unfriendly = palace.displays
    .filter(other => offends(other.gift, gift, habit) or offends(gift, other.gift, habit))
    .flat_map(other => other.squares())
  bare_squares(palace)
    .filter(square => unfriendly.any(other => other.steps_to(square) <= habit.reach()))
}

fn offends(culprit: Gift, victim: Gift, habit: Habit) -> Bool {
  culprit.habits.has(habit) and victim.demands.has(habit.offends())
}
