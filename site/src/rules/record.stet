// A match as its choices and its moves. All else about it is worked out by playing them again.
import json { Json }

import ./choices { Choices }
import ./exchange { Exchange, Move, Queen }
import ./gifts { Gift }
import ./plans { Plan }
import ./protocol { Situation }
import ./rival { Rival, most_troublesome }
import ./seasons { Deal, Season }

// This is what's saved, so the choices are fields of its own. The defaults are those of a match
// that was saved before there were seasons.
pub data Record {
  plan: Plan,
  rival: Rival,
  seed: Int,
  moves: List<Move>,
  season: Season? = none,
  first_sender: Queen = :rival,
}

pub Record is Json

// If she sends first, a new match begins with her present already at your door.
pub fn Record.new(choices: Choices, seed: Int) -> Record {
  claim never panics
  claim terminates
  claim result.plan == choices.plan
    and result.rival == choices.rival
    and result.season == choices.season
    and result.first_sender == choices.first_sender
    and result.seed == seed
  claim if choices.first_sender == :you { result.moves.is_empty() }
  claim if choices.first_sender == :rival {
    deal = Deal(choices.plan, choices.season)
    result.moves is [:send(first)] and deal.offers(first) and every other: Gift {
      if deal.offers(other) {
        deal.palace.places_for(first).size <= deal.palace.places_for(other).size
      }
    }
  }

  Choices { season, plan, rival, first_sender } = choices
  blank = Record { plan, rival, seed, season, first_sender, moves: [] }
  if first_sender == :you { return blank }
  gift = most_troublesome(blank.start()) else panic("the catalog starts full")
  Record { ..blank, moves: [:send(gift)] }
}

pub fn Record.choices(self) -> Choices {
  Choices { season: @season, plan: @plan, rival: @rival, first_sender: @first_sender }
}

pub spec fn Record.opening(self) -> Situation {
  protocol.start(Deal(@plan, @season), @first_sender)
}

// The match before its first move.
fn Record.start(self) -> Exchange {
  claim result.situation() == @opening()

  Exchange(@plan, season: @season, first_sender: @first_sender)
}

// A move that breaks the rules is passed over.
pub fn Record.replay(self) -> Exchange {
  claim never panics
  claim terminates
  claim result.situation() == protocol.outcome(@opening(), @moves)

  // However the record was tampered with, it's played in its own palace, and nothing is made up.
  claim result.yours.plan == @plan and result.hers.plan == @plan
  claim every gift in result.sent { @moves.has(:send(gift)) }
  claim every display in result.yours.displays + result.hers.displays {
    @moves.has(:place(display)) or Deal(@plan, @season).heirloom() == display
  }

  var exchange = @start()
  for move in @moves { _ = exchange.play(move) }
  exchange
}

// The match with your move added, or none if it isn't your turn or the rules don't allow it.
pub fn Record.with_your_move(self, move: Move) -> Record? {
  claim never panics
  claim terminates

  spec now = protocol.outcome(@opening(), @moves)
  claim (result is not none) == (now.turn == :you and now.allows(move))
  claim if result is some(later) {
    later == Record { ..self, moves: later.moves }
      and protocol.outcome(@opening(), later.moves) == now.after(move)
  }

  // You can never arrange her palace for her.
  claim if result is some(later) { protocol.outcome(@opening(), later.moves).hers == now.hers }

  var exchange = @replay()
  if exchange.turn != :you or not exchange.play(move) { return none }
  Record { ..self, moves: @moves + [move] }
}

// The match as it was before you placed your latest present, or none if you haven't placed it or
// have since sent one back. The moves that were passed over after it go too, since one of them
// might be lawful once the present is back in your hands.
pub fn Record.taken_back(self) -> Record? {
  claim never panics
  claim terminates

  spec now = protocol.outcome(@opening(), @moves)
  claim (result is not none)
    == (now.turn == :you and now.phase == :choosing and not now.sent.is_empty())
  claim if result is some(earlier) {
    earlier == Record { ..self, moves: earlier.moves }
      and now.yours.last() is some(latest)
      and protocol.outcome(@opening(), earlier.moves)
        == Situation { ..now, yours: now.yours[..now.yours.size - 1], phase: :placing(latest.gift) }
  }

  // The heirloom is never lifted.
  claim if result is some(earlier) and now.heirloom is some(heirloom) {
    protocol.outcome(@opening(), earlier.moves).yours.first() == heirloom
  }

  var exchange = @start(), last_lawful = 0
  for index, move in @moves {
    invariant exchange.situation() == protocol.outcome(@opening(), @moves[..index])
    invariant if exchange.have_you_just_placed() {
      before = protocol.outcome(@opening(), @moves[..last_lawful])
      0 <= last_lawful < index
        and before.allows(@moves[last_lawful])
        and before.after(@moves[last_lawful]) == exchange.situation()
    }

    if exchange.play(move) { last_lawful = index }
  }

  if not exchange.have_you_just_placed() { return none }
  Record { ..self, moves: @moves[..last_lawful] }
}
