// Finds an heirloom a place that leaves room for every other gift.
import random { Rng }

import ./gifts { Gift }
import ./palace { Palace }
import ./placement { Placement, all_placements }
import ./plans { Plan }

const fewest_places = 3

// A palace that shows just the heirloom, in one of its fair places. The generator picks which.
pub fn palace_with(heirloom: Gift, plan: Plan, edit rng: Rng) -> Palace {
  claim never panics
  claim terminates
  claim result.plan == plan and result.displays is [only] and only.gift == heirloom
  claim every gift: Gift { gift == heirloom or result.places_for(gift).size >= 3 }

  var places = all_placements(heirloom)
  rng.shuffle(edit places)
  place =
    places.first_where(place => is_fair(plan, place)) else panic("every gift has a fair place")
  Palace(plan).showing(place) else panic("a fair place is acceptable")
}

fn is_fair(plan: Plan, heirloom: Placement) -> Bool {
  palace = Palace(plan).showing(heirloom) else return false
  Gift.all.all(gift => gift == heirloom.gift or has_enough_places(palace, gift))
}

// This stops counting as soon as it can, since a season is dealt again for each replay.
fn has_enough_places(palace: Palace, gift: Gift) -> Bool {
  claim result == (palace.places_for(gift).size >= fewest_places)

  var count = 0
  for place in all_placements(gift) {
    if palace.objection_to(place) is none { count += 1 }
    if count == fewest_places { return true }
  }

  false
}
