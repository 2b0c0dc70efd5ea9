// The four things that you choose for a match, in New match or by opening a link.
import ./exchange { Queen }
import ./plans { Plan }
import ./rival { Rival }
import ./seasons { Season }

// A match with no season is Classic.
pub data Choices { season: Season?, plan: Plan, rival: Rival, first_sender: Queen }

pub const for_a_first_visit = Choices {
  season: none,
  plan: :summer,
  rival: :careless,
  first_sender: :rival,
}
