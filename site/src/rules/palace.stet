// A palace and the gifts on display in it.
import ./etiquette
import ./gifts { Gift }
import ./objections { Objection }
import ./placement { Placement, all_placements }
import ./plans { Plan }

pub type Palace { pub readonly plan: Plan, pub readonly displays: List<Placement> }
  // Every gift on display has all that it demands, whatever has been placed since.
  claim etiquette.is_acceptable(@plan, @displays)

pub fn Palace.new(plan: Plan) -> Palace { Palace { plan, displays: [] } }

pub spec fn Palace.would_accept(self, new: Placement) -> Bool {
  etiquette.is_acceptable(@plan, @displays + [new])
}

// Every position and rotation of the gift fails.
pub spec fn Palace.has_no_place_for(self, gift: Gift) -> Bool {
  every new: Placement {
    if new.gift == gift { not @would_accept(new) }
  }
}

pub fn Palace.objection_to(self, new: Placement) -> Objection? {
  claim never panics
  claim terminates
  claim (result is none) == @would_accept(new)
  claim if result is some(objection) { objections.is_true(objection, @plan, @displays, new) }

  objections.first_objection(@plan, @displays, new)
}

// The palace with one more gift on display, or none if that gift can't go there.
pub fn Palace.showing(self, new: Placement) -> Palace? {
  claim never panics
  claim terminates
  claim (result is not none) == @would_accept(new)
  claim if result is some(after) { after.plan == @plan and after.displays == @displays + [new] }

  if @objection_to(new) is not none { return none }
  Palace { plan: @plan, displays: @displays + [new] }
}

// A place is a position and a rotation, so two places may cover the same squares.
pub fn Palace.places_for(self, gift: Gift) -> List<Placement> {
  claim never panics
  claim terminates
  claim every new: Placement { result.has(new) == (new.gift == gift and @would_accept(new)) }
  claim result.all_distinct(new => new)

  all_placements(gift).filter(new => @objection_to(new) is none)
}

pub fn Palace.has_room_for(self, gift: Gift) -> Bool {
  claim result != @has_no_place_for(gift)

  all_placements(gift).any(new => @objection_to(new) is none)
}
