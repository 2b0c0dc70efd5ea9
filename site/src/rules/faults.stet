// Why a gift has no place: its positions and rotations, sorted by what's wrong with them.
import ./gifts { Gift }
import ./objections { Objection }
import ./palace { Palace }
import ./placement { Placement, all_placements }

// The near misses come first.
pub type Fault = path | noise | appetite | room | overlap | wall

pub fn fault_of(objection: Objection) -> Fault {
  match objection {
    :blocks_the_door | :cuts_off(_) => :path
    :suffers(_, :noisy) | :disturbs(_, :noisy) => :noise
    :suffers(_, :hungry) | :disturbs(_, :hungry) => :appetite
    :lacks(_) => :room
    :collides(_) => :overlap
    :in_the_wall => :wall
  }
}

pub data Finding { key fault: Fault, attempts: List<Placement> }

pub fn findings(palace: Palace, gift: Gift) -> List<Finding> {
  Fault.all
    .map(fault => Finding { fault, attempts: attempts_with(fault, palace, gift) })
    .filter(finding => not finding.attempts.is_empty())
}

fn attempts_with(fault: Fault, palace: Palace, gift: Gift) -> List<Placement> {
  all_placements(gift).filter(
    attempt => palace.objection_to(attempt) is some(objection) and fault_of(objection) == fault
  )
}
