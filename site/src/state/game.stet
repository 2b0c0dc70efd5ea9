// The match that's being played. It's kept in the browser, and is the same in every tab.
import storage
import worker

import ../rules/choices { Choices, for_a_first_visit }
import ../rules/exchange { Move }
import ../rules/record { Record }

var first_match = Record(for_a_first_visit, new_seed())
live saved = storage.slot("match", @first_match)

pub live record = @saved.value
pub live exchange = @record.replay()

fn new_seed() -> Int { Random.below(1_000_000) }

// Returns false, and catches up, if that would end a match that this tab didn't know was under way.
pub fn begin(choices: Choices) -> Bool {
  fresh = Record(choices, new_seed())
  was_warned = @is_under_way
  @saved.change(it => if was_warned or not it.replay().is_under_way() { it = copy fresh })
  @record == fresh
}

// Makes a move for you, if it's your turn and the rules allow it.
pub fn play(move: Move) {
  if @record.with_your_move(move) is some(later) { save_moves(@record, later.moves) }
}

pub live is_over = @exchange.phase.is_over()
pub live is_under_way = @exchange.is_under_way()
pub live is_your_choice = @exchange.turn == :you and @exchange.phase == :choosing

// This changes whenever a present is sent, or another match begins.
pub live delivery = (@record.seed, @exchange.sent.size)

// You may move your latest present until you've sent one back.
pub fn take_back() {
  if @record.taken_back() is some(earlier) { save_moves(@record, earlier.moves) }
}

// She pauses before each move, so that you can follow what she does.
const rivals_pause = 1.2s

task rivals_turn {
  run while @exchange.turn == :rival and not @is_over
  restart on @record

  (has_worker, _) =
    await all(() => await finds_worker_within(rivals_pause), () => await sleep(rivals_pause))
  (seen, position) = (@record, @exchange)
  from_worker = if has_worker {
    await worker.run(() => seen.rival.next_move(position, seen.seed))
  } else {
    none
  }

  // Without a worker, she thinks on the page's own thread, and comes to the same move.
  move = from_worker else seen.rival.next_move(position, seen.seed)
  save_moves(seen, seen.moves + [move else panic("she always has a move on her turn")])
}

// A new worker has to fetch its script, which may never come. It's tried with a job that takes no
// time, so that a slow device isn't mistaken for a stalled connection.
fn finds_worker_within(time: Duration) -> Bool {
  await race(
    () => await worker.run(() => true) else false,
    () => {
      await sleep(time)
      false
    },
  )
}

// Does nothing if another tab has moved since the match was `seen`.
fn save_moves(seen: Record, moves: List<Move>) {
  @saved.change(it => if it == seen { it.moves = moves })
}
