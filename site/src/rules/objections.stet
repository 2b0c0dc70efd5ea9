// Finds what's wrong, if anything, with adding a gift to those that are on display.
import ./etiquette
import ./gifts { Demand, Gift, Habit }
import ./grid { Square, SquareSet }
import ./paths
import ./placement { Placement }
import ./plans { Plan, Tile }

pub type Objection =
  | in_the_wall
  | collides(other: Gift)
  | lacks(Demand)
  | suffers(culprit: Gift, habit: Habit)
  | disturbs(victim: Gift, habit: Habit)
  | blocks_the_door
  | cuts_off(stranded: Gift)

// The gift that an objection names, if it names one.
pub fn Objection.subject(self) -> Gift? {
  match self {
    :collides(gift) | :suffers(gift, _) | :disturbs(gift, _) | :cuts_off(gift) => gift
    :in_the_wall | :lacks(_) | :blocks_the_door => none
  }
}

expect [
  Objection.collides(:harp), :suffers(:harp, :noisy), :disturbs(:harp, :noisy), :cuts_off(:harp),
].all(objection => objection.subject() == :harp)

// What each objection alleges.
pub spec fn is_true(
  objection: Objection,
  plan: Plan,
  displays: [Placement],
  new: Placement,
) -> Bool {
  match objection {
    :in_the_wall => not etiquette.is_on_the_floor(plan, new)
    :collides(gift) => any other in displays {
      other.gift == gift and etiquette.are_within(other, new, 0)
    }
    :lacks(demand) => new.gift.demands.has(demand) and not etiquette.room_meets(plan, new, demand)
    :suffers(gift, habit) => any other in displays {
      other.gift == gift and etiquette.bothers(other, new, habit)
    }
    :disturbs(gift, habit) => any other in displays {
      other.gift == gift and etiquette.bothers(new, other, habit)
    }
    :blocks_the_door => new.covers(plan.doorway())
    :cuts_off(gift) => any display in displays + [new] {
      display.gift == gift and not etiquette.has_path(plan, displays + [new], display)
    }
  }
}

// A placement may have several faults. This gives the plainest, which is also the quickest to find.
pub fn first_objection(plan: Plan, displays: [Placement], new: Placement) -> Objection? {
  proved require etiquette.is_acceptable(plan, displays)
  claim (result is none) == etiquette.is_acceptable(plan, displays + [new])
  claim if result is some(objection) { is_true(objection, plan, displays, new) }

  if not is_on_the_floor(plan, new) { return :in_the_wall }
  if displays.first_where(other => are_within(other, new, 0)) is some(other) {
    return :collides(other.gift)
  }

  if new.gift.demands.first_where(demand => not room_meets(plan, new, demand)) is some(demand) {
    return :lacks(demand)
  }

  if nuisance(plan, displays, new) is some(objection) { return objection }
  stranded = try first_stranded(plan, displays + [new])
  if new.covers(plan.doorway()) { :blocks_the_door } else { :cuts_off(stranded.gift) }
}

fn is_on_the_floor(plan: Plan, new: Placement) -> Bool {
  claim result == etiquette.is_on_the_floor(plan, new)

  new.gift.shape().all(part => new.square_of(part) is some(square) and plan.is_floor(square))
}

fn are_within(a: Placement, b: Placement, steps: Int) -> Bool {
  claim result == etiquette.are_within(a, b, steps)

  others = b.squares()
  a.squares().any(here => others.any(there => here.steps_to(there) <= steps))
}

fn room_meets(plan: Plan, new: Placement, demand: Demand) -> Bool {
  claim result == etiquette.room_meets(plan, new, demand)

  behind = grid.up.rotated(new.rotation)
  match demand {
    :wall => new.gift.top()
      .all(part => new.square_of(part) is some(square) and plan.ends_at(square, behind))
    :headroom => new.gift.top()
      .all(part => new.square_of(part) is some(square) and plan.tile(square) == :domed)
    :window => stands_on(plan, new, :sunlit)
    :warmth => stands_on(plan, new, :warm)
    :cool => not (stands_on(plan, new, :sunlit) or stands_on(plan, new, :warm))
    :quiet | :safety => true
  }
}

fn stands_on(plan: Plan, new: Placement, tile: Tile) -> Bool {
  claim result == etiquette.stands_on(plan, new, tile)

  new.squares().any(square => plan.tile(square) == tile)
}

fn nuisance(plan: Plan, displays: [Placement], new: Placement) -> Objection? {
  claim if result is some(objection) {
    objection is (:suffers(_, _) | :disturbs(_, _)) and is_true(objection, plan, displays, new)
  }

  claim if result is none {
    every other in displays {
      every habit: Habit {
        not etiquette.bothers(other, new, habit) and not etiquette.bothers(new, other, habit)
      }
    }
  }

  for other in displays {
    if bad_habit(other, new) is some(habit) { return :suffers(other.gift, habit) }
    if bad_habit(new, other) is some(habit) { return :disturbs(other.gift, habit) }
  }

  none
}

fn bad_habit(culprit: Placement, victim: Placement) -> Habit? {
  claim if result is some(habit) { etiquette.bothers(culprit, victim, habit) }
  claim if result is none {
    every habit: Habit { not etiquette.bothers(culprit, victim, habit) }
  }

  culprit.gift.habits.first_where(
    habit => victim.gift.demands.has(habit.offends()) and are_within(culprit, victim, habit.reach())
  )
}

fn first_stranded(plan: Plan, displays: [Placement]) -> Placement? {
  claim if result is some(display) {
    displays.has(display) and not etiquette.has_path(plan, displays, display)
  }

  claim if result is none {
    every display in displays { etiquette.has_path(plan, displays, display) }
  }

  reached = paths.reachable(plan, displays)
  displays.first_where(display => not borders(display, reached))
}

fn borders(display: Placement, area: SquareSet) -> Bool {
  claim result == any square: Square {
    display.covers(square)
      and any beside: Square { square.steps_to(beside) == 1 and area.has(beside) }
  }

  display.squares().any(square => square.neighbors().any(beside => area.has(beside)))
}
