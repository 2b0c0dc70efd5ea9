// A match as its settings and its moves. All else about it is worked out by playing them again.
import json { Json }

import ./exchange { Exchange, Move }
import ./gifts { Gift }
import ./palace { Palace }
import ./plans { Plan }
import ./protocol { Situation }
import ./rival { Rival, most_troublesome }

pub data Record { plan: Plan, rival: Rival, seed: Int, moves: List<Move> }
pub Record is Json

// A new match begins with her first present already at your door.
pub fn Record.new(plan: Plan, rival: Rival, seed: Int) -> Record {
  claim never panics
  claim terminates
  claim result == Record { plan, rival, seed, moves: result.moves }
  claim result.moves is [:send(first)] and every other: Gift {
    Palace(plan).places_for(first).size <= Palace(plan).places_for(other).size
  }

  opening = most_troublesome(Exchange(plan)) else panic("the catalog starts full")
  Record { plan, rival, seed, moves: [:send(opening)] }
}

// A move that breaks the rules is passed over.
pub fn Record.replay(self) -> Exchange {
  claim never panics
  claim terminates
  claim result.situation() == protocol.outcome(@plan, @moves)

  // However the record was tampered with, it's played in its own palace, and nothing is made up.
  claim result.yours.plan == @plan and result.hers.plan == @plan
  claim every gift in result.sent { @moves.has(:send(gift)) }
  claim every display in result.yours.displays + result.hers.displays {
    @moves.has(:place(display))
  }

  var exchange = Exchange(@plan)
  for move in @moves { _ = exchange.play(move) }
  exchange
}

// The match with your move added, or none if it isn't your turn or the rules don't allow it.
pub fn Record.with_your_move(self, move: Move) -> Record? {
  claim never panics
  claim terminates

  spec now = protocol.outcome(@plan, @moves)
  claim (result is not none) == (now.turn == :you and now.allows(move))
  claim if result is some(later) {
    later == Record { ..self, moves: later.moves }
      and protocol.outcome(@plan, later.moves) == now.after(move)
  }

  // You can never arrange her palace for her.
  claim if result is some(later) { protocol.outcome(@plan, later.moves).hers == now.hers }

  var exchange = @replay()
  if exchange.turn != :you or not exchange.play(move) { return none }
  Record { ..self, moves: @moves + [move] }
}

// The match as it was before you placed your latest present, or none if you haven't placed it or
// have since sent one back. The moves that were passed over after it go too, since one of them
// might be lawful once the present is back in your hands.
pub fn Record.taken_back(self) -> Record? {
  claim never panics
  claim terminates

  spec now = protocol.outcome(@plan, @moves)
  claim (result is not none) == (now.turn == :you and now.phase == :choosing)
  claim if result is some(earlier) {
    earlier == Record { ..self, moves: earlier.moves }
      and now.yours.last() is some(latest)
      and protocol.outcome(@plan, earlier.moves)
        == Situation { ..now, yours: now.yours[..now.yours.size - 1], phase: :placing(latest.gift) }
  }

  var exchange = Exchange(@plan), last_lawful = 0
  for index, move in @moves {
    invariant exchange.situation() == protocol.outcome(@plan, @moves[..index])
    invariant if exchange.turn == :you and exchange.phase == :choosing {
      before = protocol.outcome(@plan, @moves[..last_lawful])
      0 <= last_lawful < index
        and before.allows(@moves[last_lawful])
        and before.after(@moves[last_lawful]) == exchange.situation()
    }

    if exchange.play(move) { last_lawful = index }
  }

  if exchange.turn != :you or exchange.phase != :choosing { return none }
  Record { ..self, moves: @moves[..last_lawful] }
}
