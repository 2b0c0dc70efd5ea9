// The match that's being played.
import worker

import ../rules/exchange { Move }
import ../rules/record { Record }

pub var record = Record(:summer, :careless, new_seed())
pub live exchange = @record.replay()

fn new_seed() -> Int { Random.below(1_000_000) }

// Makes a move for you, if it's your turn and the rules allow it.
pub fn play(move: Move) {
  var next = copy @exchange
  if next.turn == :you and next.play(move) { @record.moves.push(move) }
}

pub live is_your_choice = @exchange.turn == :you and @exchange.phase == :choosing

// This changes whenever a present is sent, or another match begins.
pub live delivery = (@record.seed, @exchange.sent.size)

// You may move your latest present until you've sent one back.
pub fn take_back() {
  if @is_your_choice { _ = @record.moves.pop() }
}

// She pauses before each move, so that you can follow what she does.
const rivals_pause = 1.2s

task rivals_turn {
  run while @exchange.turn == :rival and not @exchange.phase.is_over()
  restart on @record

  await sleep(rivals_pause)
  (rival, position, seed) = (@record.rival, @exchange, @record.seed)

  // If no worker can be started, she thinks on the page's own thread.
  move =
    await worker.run(() => rival.next_move(position, seed)) else rival.next_move(position, seed)
  @record.moves.push(move else panic("she always has a move on her turn"))
}
