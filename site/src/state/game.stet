// The match that's being played. It's kept in the browser, and is the same in every tab.
import storage

import ../rules/choices { Choices, for_a_first_visit }
import ../rules/exchange { Move }
import ../rules/record { Record }

var first_match = Record(for_a_first_visit, new_seed())
live saved = storage.slot("match", @first_match)

pub live record = @saved.value
pub live exchange = @record.replay()

fn new_seed() -> Int { Random.below(1_000_000) }

// Returns false, and catches up, if that would end a match that this tab didn't know was under way.
pub fn begin(choices: Choices) -> Bool {
  fresh = Record(choices, new_seed())

  // New match and a link's offer show their warning whenever this tab knows that a match is under
  // way. So if it knows, you've been warned. If not, it may have missed another tab's moves.
  was_warned = @is_under_way
  @saved.change(it => if was_warned or not it.replay().is_under_way() { it = copy fresh })
  @record == fresh
}

// Makes a move for you, if it's your turn and the rules allow it.
pub fn play(move: Move) {
  if @record.with_your_move(move) is some(later) { save_moves(@record, later.moves) }
}

pub live is_over = @exchange.phase.is_over()
pub live is_under_way = @exchange.is_under_way()
pub live is_your_choice = @exchange.turn == :you and @exchange.phase == :choosing

// This changes whenever a present is sent, or another match begins.
pub live delivery = (@record.seed, @exchange.sent.size)

// You may move your latest present until you've sent one back.
pub fn take_back() {
  if @record.taken_back() is some(earlier) { save_moves(@record, earlier.moves) }
}

// Adds the move that the rival chose for the match as she had `seen` it.
pub fn play_for_rival(seen: Record, move: Move) { save_moves(seen, seen.moves + [move]) }

// Does nothing if another tab has moved since the match was `seen`.
fn save_moves(seen: Record, moves: List<Move>) {
  @saved.change(it => if it == seen { it.moves = moves })
}
