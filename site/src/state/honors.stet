// Which rivals you have beaten, and in which palaces.
import json { Json }
import storage

import ../rules/plans { Plan }
import ../rules/rival { Rival }
import ./game

data Victory { rival: Rival, plan: Plan }
Victory is Json

live victories = storage.slot("victories", List<Victory>())

pub fn has_beaten(rival: Rival, plan: Plan) -> Bool {
  @victories.value.has(Victory { rival, plan })
}

live is_won = game.exchange.turn == :rival and game.exchange.phase is :lost(_)

pub fn note_any_victory() {
  if not @is_won { return }
  victory = Victory { rival: game.record.rival, plan: game.record.plan }
  @victories.change(it => if not it.has(victory) { it.push(victory) })
}

task note_victory {
  run while @is_won

  note_any_victory()
}
