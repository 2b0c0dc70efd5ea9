// Which rivals you have beaten, and in which palaces.
import json { Json }
import storage

import ../rules/plans { Plan }
import ../rules/rival { Rival }
import ./game

data Victory { rival: Rival, plan: Plan }
Victory is Json

live victories = storage.slot("victories", List<Victory>())

pub fn has_beaten(rival: Rival, plan: Plan) -> Bool {
  @victories.value.has(Victory { rival, plan })
}

task note_victory {
  run while game.exchange.turn == :rival and game.exchange.phase is :lost(_)

  victory = Victory { rival: game.record.rival, plan: game.record.plan }
  @victories.change(it => if not it.has(victory) { it.push(victory) })
}
