// A match as its settings and its moves. All else about it is worked out by playing them again.
import json { Json }

import ./exchange { Exchange, Move }
import ./plans { Plan }
import ./protocol
import ./rival { Rival, most_troublesome }

pub data Record { plan: Plan, rival: Rival, seed: Int, moves: List<Move> }
pub Record is Json

// A new match begins with her first present already at your door.
pub fn Record.new(plan: Plan, rival: Rival, seed: Int) -> Record {
  opening = most_troublesome(Exchange(plan)) else panic("the catalog starts full")
  Record { plan, rival, seed, moves: [:send(opening)] }
}

// A move that breaks the rules is passed over.
pub fn Record.replay(self) -> Exchange {
  claim result.situation() == protocol.outcome(@plan, @moves)

  // However the record was tampered with, it's played in its own palace, and nothing is made up.
  claim result.yours.plan == @plan and result.hers.plan == @plan
  claim every gift in result.sent { @moves.has(:send(gift)) }
  claim every display in result.yours.displays + result.hers.displays {
    @moves.has(:place(display))
  }

  var exchange = Exchange(@plan)
  for move in @moves { _ = exchange.play(move) }
  exchange
}
