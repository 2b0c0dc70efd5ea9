// What makes an arrangement of gifts acceptable. None of this runs. It's the statement of the rules
// that palace.stet is proved to keep.
import ./gifts { Demand, Habit }
import ./grid { Square }
import ./paths
import ./placement { Placement }
import ./plans { Plan, Tile }

pub spec fn is_acceptable(plan: Plan, displays: [Placement]) -> Bool {
  (every display in displays {
    is_on_the_floor(plan, display) and suits_the_room(plan, display)
  })
    and (every display in displays { has_path(plan, displays, display) })
    and every later in 0..displays.size {
      every earlier in 0..later { get_along(displays[earlier], displays[later]) }
    }
}

pub spec fn is_on_the_floor(plan: Plan, display: Placement) -> Bool {
  every part in display.gift.shape() {
    display.square_of(part) is some(square) and plan.is_floor(square)
  }
}

pub spec fn suits_the_room(plan: Plan, display: Placement) -> Bool {
  every demand in display.gift.demands { room_meets(plan, display, demand) }
}

pub spec fn room_meets(plan: Plan, display: Placement, demand: Demand) -> Bool {
  match demand {
    :wall => every part in display.gift.top() {
      display.square_of(part) is some(square)
        and plan.ends_at(square, grid.up.rotated(display.rotation))
    }
    :headroom => every part in display.gift.top() {
      display.square_of(part) is some(square) and plan.tile(square) == :domed
    }
    :window => stands_on(plan, display, :sunlit)
    :warmth => stands_on(plan, display, :warm)
    :cool => not stands_on(plan, display, :sunlit) and not stands_on(plan, display, :warm)
    // These two are about the other gifts, and are part of `get_along`.
    :quiet | :safety => true
  }
}

pub spec fn stands_on(plan: Plan, display: Placement, tile: Tile) -> Bool {
  any square: Square { display.covers(square) and plan.tile(square) == tile }
}

// A visitor can walk from the door to a square beside the gift.
pub spec fn has_path(plan: Plan, displays: [Placement], display: Placement) -> Bool {
  any square: Square {
    display.covers(square) and any beside: Square {
      square.steps_to(beside) == 1 and paths.can_walk_to(plan, displays, beside)
    }
  }
}

pub spec fn get_along(a: Placement, b: Placement) -> Bool {
  not are_within(a, b, 0)
    and every habit: Habit { not bothers(a, b, habit) and not bothers(b, a, habit) }
}

pub spec fn bothers(culprit: Placement, victim: Placement, habit: Habit) -> Bool {
  culprit.gift.habits.has(habit)
    and victim.gift.demands.has(habit.offends())
    and are_within(culprit, victim, habit.reach())
}

// Two gifts that are within no steps of each other overlap.
pub spec fn are_within(a: Placement, b: Placement, steps: Int) -> Bool {
  any here: Square {
    a.covers(here) and any there: Square { b.covers(there) and here.steps_to(there) <= steps }
  }
}
