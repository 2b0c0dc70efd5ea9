// How a match goes from one move to the next. None of this runs. It's the statement of the rules
// that exchange.stet and record.stet are proved to keep, so it calls none of their functions.
import ./etiquette
import ./exchange { Move, Phase, Queen }
import ./gifts { Gift }
import ./placement { Placement }
import ./plans { Plan }
import ./seasons { Deal }

// All that there is to know about a match at one moment.
pub spec data Situation {
  plan: Plan,
  heirloom: Placement?,
  sold_out: List<Gift>,
  yours: List<Placement>,
  hers: List<Placement>,
  sent: List<Gift>,
  turn: Queen,
  phase: Phase,
}

pub spec fn start(deal: Deal, first_sender: Queen) -> Situation {
  Situation {
    plan: deal.palace.plan,
    heirloom: deal.heirloom(),
    sold_out: deal.sold_out,
    yours: deal.palace.displays,
    hers: deal.palace.displays,
    sent: [],
    turn: first_sender,
    phase: :choosing,
  }
}

// Where a list of moves leads. One that isn't allowed when its turn comes is passed over.
pub spec fn outcome(opening: Situation, moves: [Move]) -> Situation {
  last = moves.last() else return opening
  before = outcome(opening, moves[..moves.size - 1])
  if before.allows(last) { before.after(last) } else { before }
}

// Whether the queen whose turn it is may make this move.
pub spec fn Situation.allows(self, move: Move) -> Bool {
  match move {
    :send(gift) => @phase == :choosing and @is_in_catalog(gift)
    :place(new) => @phase == :placing(new.gift) and @could_display(@turn, new)
  }
}

pub spec fn Situation.is_in_catalog(self, gift: Gift) -> Bool {
  @heirloom?.gift != gift and not @sold_out.has(gift) and not @sent.has(gift)
}

// What comes of a move that's allowed.
pub spec fn Situation.after(self, move: Move) -> Situation {
  match move {
    :send(gift) => @after_sending(gift)
    :place(new) => @after_placing(new)
  }
}

pub spec fn Situation.after_sending(self, gift: Gift) -> Situation {
  receiver = if @turn == :you { Queen.rival } else { Queen.you }
  has_a_place = any new: Placement { new.gift == gift and @could_display(receiver, new) }
  phase = if has_a_place { Phase.placing(gift) } else { Phase.lost(gift) }
  Situation { ..self, sent: @sent + [gift], turn: receiver, phase }
}

pub spec fn Situation.after_placing(self, new: Placement) -> Situation {
  was_the_last = every gift: Gift { not @is_in_catalog(gift) }
  phase = if was_the_last { Phase.truce } else { Phase.choosing }
  match @turn {
    :you => Situation { ..self, yours: @yours + [new], phase }
    :rival => Situation { ..self, hers: @hers + [new], phase }
  }
}

pub spec fn Situation.could_display(self, queen: Queen, new: Placement) -> Bool {
  match queen {
    :you => etiquette.is_acceptable(@plan, @yours + [new])
    :rival => etiquette.is_acceptable(@plan, @hers + [new])
  }
}

// The queen has the gift on display, or has it in her hands.
pub spec fn Situation.is_with(self, queen: Queen, gift: Gift) -> Bool {
  displays = if queen == :you { @yours } else { @hers }
  (any display in displays { display.gift == gift })
    or (@turn == queen and (@phase == :placing(gift) or @phase == :lost(gift)))
}
