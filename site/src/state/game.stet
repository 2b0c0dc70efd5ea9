// The match that's being played.
import ../rules/exchange { Move }
import ../rules/record { Record }

pub var record = Record(:summer, :careless, new_seed())
pub live exchange = @record.replay()

fn new_seed() -> Int { Random.below(1_000_000) }

// Makes a move for you, if it's your turn and the rules allow it.
pub fn play(move: Move) -> Bool {
  var next = copy @exchange
  if next.turn != :you or not next.play(move) { return false }
  @record.moves.push(move)
  true
}
