// Why a gift has no place: its positions and rotations, sorted by what's wrong with them.
import ./etiquette
import ./gifts { Gift, Habit }
import ./objections { Objection }
import ./palace { Palace }
import ./placement { Placement, all_placements }

part faults_proof

// The near misses come first.
pub type Fault = path | noise | appetite | room | overlap | wall

// What each fault alleges. This goes straight to the rules, so that it doesn't rely on `fault_of`.
pub spec fn Fault.is_true_of(self, palace: Palace, attempt: Placement) -> Bool {
  together = palace.displays + [attempt]
  match self {
    :path => any display in together { not etiquette.has_path(palace.plan, together, display) }
    :noise => causes_a_quarrel(palace, attempt, :noisy)
    :appetite => causes_a_quarrel(palace, attempt, :hungry)
    :room => not etiquette.suits_the_room(palace.plan, attempt)
    :overlap => any other in palace.displays { etiquette.are_within(other, attempt, 0) }
    :wall => not etiquette.is_on_the_floor(palace.plan, attempt)
  }
}

pub spec fn causes_a_quarrel(palace: Palace, attempt: Placement, habit: Habit) -> Bool {
  any other in palace.displays {
    etiquette.bothers(other, attempt, habit) or etiquette.bothers(attempt, other, habit)
  }
}

pub fn fault_of(objection: Objection) -> Fault {
  match objection {
    :blocks_the_door | :cuts_off(_) => :path
    :suffers(_, :noisy) | :disturbs(_, :noisy) => :noise
    :suffers(_, :hungry) | :disturbs(_, :hungry) => :appetite
    :lacks(_) => :room
    :collides(_) => :overlap
    :in_the_wall => :wall
  }
}

pub data Finding { key fault: Fault, attempts: List<Placement> }

pub fn findings(palace: Palace, gift: Gift) -> List<Finding> {
  claim never panics
  claim terminates

  // Each position and rotation that fails is listed once, and nothing else is.
  claim every attempt: Placement {
    has_failed = attempt.gift == gift and not palace.would_accept(attempt)
    result.flat_map(finding => finding.attempts).count_of(attempt) == if has_failed { 1 } else { 0 }
  }

  // After a defeat, the tally adds up.
  claim if palace.has_no_place_for(gift) { result.sum(finding => finding.attempts.size) == 252 }

  // No queen is given a false reason, an empty one, or the same one twice.
  claim every finding in result {
    every attempt in finding.attempts { finding.fault.is_true_of(palace, attempt) }
  }

  claim every finding in result { not finding.attempts.is_empty() }
  claim result.all_distinct(finding => finding.fault)

  tally = Fault.all.map(fault => Finding { fault, attempts: attempts_with(fault, palace, gift) })
  proof counts_add_up(tally)
  proof empty_ones_add_nothing(tally)
  prove every attempt: Placement {
    has_failed = attempt.gift == gift and not palace.would_accept(attempt)
    tally.flat_map(finding => finding.attempts).count_of(attempt) == if has_failed { 1 } else { 0 }
  }

  prove every attempt: Placement {
    all_placements(gift).count_of(attempt) == if attempt.gift == gift { 1 } else { 0 }
  }

  prove if palace.has_no_place_for(gift) {
    is_permutation(tally.flat_map(finding => finding.attempts), all_placements(gift))
  }

  tally.filter(finding => not finding.attempts.is_empty())
}

fn attempts_with(fault: Fault, palace: Palace, gift: Gift) -> List<Placement> {
  claim every attempt in result { fault.is_true_of(palace, attempt) }
  claim result.all_distinct(attempt => attempt)
  claim every attempt: Placement {
    result.has(attempt)
      == (attempt.gift == gift
        and palace.objection_to(attempt) is some(objection)
        and fault_of(objection) == fault)
  }

  claim every attempt: Placement {
    result.count_of(attempt) == if result.has(attempt) { 1 } else { 0 }
  }

  all_placements(gift).filter(
    attempt => palace.objection_to(attempt) is some(objection) and fault_of(objection) == fault
  )
}
