// A match: whose turn it is, what has been sent, and who has lost.
import json { Json }

import ./gifts { Gift }
import ./palace { Palace }
import ./placement { Placement }
import ./plans { Plan }
import ./protocol { Situation }
import ./seasons { Deal, Season }

pub type Queen = you | rival
pub Queen is Json

pub table Queen.other(self) -> Queen {
  :you   => :rival
  :rival => :you
}

// What the queen whose turn it is has before her. There's a truce if the whole catalog is on
// display.
pub type Phase = choosing | placing(Gift) | lost(Gift) | truce

// The present that has been sent, and isn't on display.
pub fn Phase.present(self) -> Gift? {
  match self {
    :placing(gift) | :lost(gift) => gift
    :choosing | :truce => none
  }
}

pub fn Phase.is_over(self) -> Bool { self is (:lost(_) | :truce) }

pub type Move = send(Gift) | place(Placement)
pub Move is Json

pub type Exchange {
  pub readonly deal: Deal,
  pub readonly first_sender: Queen,
  pub readonly yours: Palace,
  pub readonly hers: Palace,
  pub readonly sent: List<Gift>,
  pub readonly turn: Queen,
  pub readonly phase: Phase,
}
  claim @yours.plan == @hers.plan
  // The heirloom stays where it was dealt, in both palaces.
  claim if @deal.heirloom() is some(heirloom) {
    @yours.displays.first() == heirloom and @hers.displays.first() == heirloom
  }
  // Neither it nor a gift that's sold out is ever sent.
  claim every gift in @sent {
    @deal.heirloom()?.gift != gift and not @deal.sold_out.has(gift)
  }
  // Each item in the catalog is sent once at most.
  claim every later in 0..@sent.size {
    every earlier in 0..later { @sent[earlier] != @sent[later] }
  }
  // A queen loses only when every position and rotation of her present fails, and is never left
  // trying to place one that has nowhere to go.
  claim if @phase is :lost(gift) {
    (if @turn == :you { @yours } else { @hers }).has_no_place_for(gift)
  }
  claim if @phase is :placing(gift) {
    not (if @turn == :you { @yours } else { @hers }).has_no_place_for(gift)
  }
  // No present is refused, and nothing but the heirloom appears without being sent.
  claim every gift: Gift {
    (@sent.has(gift) or @deal.heirloom()?.gift == gift)
      == (shows(@yours, gift) or shows(@hers, gift) or @phase.present() == gift)
  }
  claim @sent.size + 2 * @deal.palace.displays.size
    == @yours.displays.size + @hers.displays.size + (if @phase.present() is none { 0 } else { 1 })
  // The presents go to each queen in turn, and stay with her.
  claim (@turn == @first_sender) == (@sent.size % 2 == 0)
  claim every position in 0..@sent.size {
    is_in_hand = @phase.present() == @sent[position]
    is_yours = (position % 2 == 0) == (@first_sender == :rival)
    is_in_hand == (position == @sent.size - 1 and @phase.present() is not none)
      and shows(@yours, @sent[position]) == (is_yours and not is_in_hand)
      and shows(@hers, @sent[position]) == (not is_yours and not is_in_hand)
  }
  // A queen is never left choosing from nothing, and nobody escapes by a truce while a gift is
  // left.
  claim if @phase == :choosing {
    any gift: Gift { @deal.offers(gift) and not @sent.has(gift) }
  }
  claim if @phase == :truce {
    every gift: Gift { @sent.has(gift) == @deal.offers(gift) }
  }

spec fn shows(palace: Palace, gift: Gift) -> Bool {
  any display in palace.displays { display.gift == gift }
}

pub spec fn Exchange.situation(self) -> Situation {
  Situation {
    plan: @yours.plan,
    heirloom: @deal.heirloom(),
    sold_out: @deal.sold_out,
    yours: @yours.displays,
    hers: @hers.displays,
    sent: @sent,
    turn: @turn,
    phase: @phase,
  }
}

pub fn Exchange.new(plan: Plan, season: Season? = none, first_sender: Queen = :rival) -> Exchange {
  claim result.situation() == protocol.start(Deal(plan, season), first_sender)

  // Every season starts fairly.
  claim identical(result.yours, result.hers)
  claim every gift: Gift {
    if season is not none and result.is_in_catalog(gift) { result.yours.places_for(gift).size >= 3 }
  }

  deal = Deal(plan, season)
  Exchange {
    first_sender,
    yours: deal.palace,
    hers: deal.palace,
    deal,
    sent: [],
    turn: first_sender,
    phase: :choosing,
  }
}

pub fn Exchange.palace_of(self, queen: Queen) -> read Palace {
  if queen == :you { @yours } else { @hers }
}

// What the queen has been sent and has put on display, which leaves out the heirloom.
pub fn Exchange.presents_shown_by(self, queen: Queen) -> List<Placement> {
  claim every display: Placement {
    result.has(display)
      == (@palace_of(queen).displays.has(display) and @deal.heirloom()?.gift != display.gift)
  }

  @palace_of(queen).displays.filter(display => @sent.has(display.gift))
}

// Whether you have something to lose by starting again, having placed or sent a gift.
pub fn Exchange.is_under_way(self) -> Bool {
  has_moved = if @first_sender == :you {
    not @sent.is_empty()
  } else {
    not @presents_shown_by(:you).is_empty()
  }

  has_moved and not @phase.is_over()
}

// Whether the latest move was yours, and placed a present.
pub fn Exchange.have_you_just_placed(self) -> Bool {
  @turn == :you and @phase == :choosing and not @sent.is_empty()
}

// The gifts that can still be sent.
pub fn Exchange.catalog(self) -> List<Gift> {
  claim every gift: Gift { result.has(gift) == @situation().is_in_catalog(gift) }

  Gift.all.filter(gift => @is_in_catalog(gift))
}

pub fn Exchange.is_in_catalog(self, gift: Gift) -> Bool {
  claim result == @situation().is_in_catalog(gift)

  @deal.offers(gift) and not @sent.has(gift)
}

// Who has been sent this gift, if anyone. The queens take turns.
pub fn Exchange.recipient_of(self, gift: Gift) -> Queen? {
  claim every queen: Queen {
    (result == queen) == (@situation().is_with(queen, gift) and @deal.heirloom()?.gift != gift)
  }

  claim (result is not none) == @sent.has(gift)

  position = try @sent.find(gift)
  if position % 2 == 0 { @first_sender.other() } else { @first_sender }
}

// Makes a move for the queen whose turn it is. Returns false, and changes nothing, if she may not.
pub fn Exchange.play(edit self, move: Move) -> Bool {
  claim result == (old self).situation().allows(move)
  claim if result { @situation() == (old self).situation().after(move) }
  claim if not result { identical(self, old self) }
  claim if (old @phase).is_over() { not result }

  // No move, lawful or not, shifts or removes a gift that's on display.
  claim every display in old @yours.displays { @yours.displays.has(display) }
  claim every display in old @hers.displays { @hers.displays.has(display) }

  match move {
    :send(gift) => @send(gift)
    :place(new) => @place(new)
  }
}

// A match never gets stuck, and the page never calls it over while there's a move to make.
pub proof fn goes_on_until_it_is_over(exchange: Exchange) {
  claim exchange.phase.is_over() != any move: Move { exchange.situation().allows(move) }

  prove every gift: Gift {
    exchange.situation().allows(:send(gift))
      == (exchange.phase == :choosing and exchange.is_in_catalog(gift))
  }

  prove every new: Placement {
    exchange.situation().allows(:place(new))
      == (exchange.phase == :placing(new.gift)
        and exchange.palace_of(exchange.turn).would_accept(new))
  }
}

fn Exchange.send(edit self, gift: Gift) -> Bool {
  claim result == (old @phase == :choosing and (old self).is_in_catalog(gift))
  claim identical(@yours, old @yours) and identical(@hers, old @hers)
  claim if result {
    @sent == old @sent + [gift]
      and @turn != old @turn
      and (@phase == :placing(gift) or @phase == :lost(gift))
  }

  if @phase != :choosing or not @is_in_catalog(gift) { return false }
  receiver = @turn.other()
  has_room = @palace_of(receiver).has_room_for(gift)
  @sent.push(gift)
  @turn = receiver
  @phase = if has_room { :placing(gift) } else { :lost(gift) }
  true
}

fn Exchange.place(edit self, new: Placement) -> Bool {
  claim result
    == (old @phase == :placing(new.gift) and (old self).palace_of(@turn).would_accept(new))
  claim @turn == old @turn and @sent == old @sent
  claim identical(@palace_of(@turn.other()), (old self).palace_of(@turn.other()))
  claim if result {
    @phase.present() is none
      and @palace_of(@turn).displays == (old self).palace_of(@turn).displays + [new]
  }

  if @phase != :placing(new.gift) { return false }
  after = @palace_of(@turn).showing(new) else return false
  is_last = @catalog().is_empty()
  if @turn == :you { @yours = after } else { @hers = after }
  @phase = if is_last { :truce } else { :choosing }
  true
}
