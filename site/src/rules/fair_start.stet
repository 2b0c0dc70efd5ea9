// Finds an heirloom a place that leaves room for every other gift.
import random { Rng }

import ./gifts { Gift }
import ./palace { Palace }
import ./placement { Placement, all_placements }
import ./plans { Plan }

const fewest_places = 3

// A palace that shows just the heirloom, in one of its fair places. The generator picks which.
pub fn palace_with(heirloom: Gift, plan: Plan, edit rng: Rng) -> Palace {
  claim never panics
  claim terminates
  claim result.plan == plan and result.displays is [only] and only.gift == heirloom
  claim every gift: Gift { gift == heirloom or result.places_for(gift).size >= 3 }

  var places = all_placements(heirloom)
  rng.shuffle(edit places)
  proof has_a_fair_place(heirloom, plan)
  place =
    places.first_where(place => is_fair(plan, place)) else panic("every gift has a fair place")
  Palace(plan).showing(place) else panic("a fair place is acceptable")
}

fn is_fair(plan: Plan, heirloom: Placement) -> Bool {
  palace = Palace(plan).showing(heirloom) else return false
  Gift.all.all(gift => gift == heirloom.gift or has_enough_places(palace, gift))
}

// This stops counting as soon as it can, since a season is dealt again for each replay.
fn has_enough_places(palace: Palace, gift: Gift) -> Bool {
  claim result == (palace.places_for(gift).size >= fewest_places)

  attempts = all_placements(gift)
  var count = 0
  for tried, place in attempts {
    invariant count == attempts[..tried].count(new => palace.objection_to(new) is none)
    invariant count < fewest_places

    if palace.objection_to(place) is none { count += 1 }
    if count == fewest_places { return true }
  }

  false
}

// The build finds a fair place for each gift in each plan, which shows that the search can't fail.
// That takes it about half a second, and only the proof uses them.
type Precedent { plan: Plan, heirloom: Placement }
  claim is_fair(@plan, @heirloom)

const precedents: List<List<Precedent>> =
  Plan.all.map(plan => Gift.all.map(gift => precedent_for(gift, plan)))

fn precedent_for(gift: Gift, plan: Plan) -> Precedent {
  heirloom = all_placements(gift).first_where(place => is_fair(plan, place))
    else panic("a gift has no fair place")
  Precedent { plan, heirloom }
}

proof fn has_a_fair_place(gift: Gift, plan: Plan) {
  claim any place: Placement { place.gift == gift and is_fair(plan, place) }

  spec precedent = precedents[Int(plan)][Int(gift)]
  prove precedent.plan == plan and precedent.heirloom.gift == gift
  prove is_fair(plan, precedent.heirloom)
}
