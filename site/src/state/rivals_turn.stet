// The rival's turn: she pauses, thinks and moves.
import worker

import ./game

// She pauses before each move, so that you can follow what she does.
const pause = 1.2s

task move_for_her {
  run while game.exchange.turn == :rival and not game.is_over
  restart on game.record

  // The search for a worker happens during her pause, so it never delays her.
  started = Clock.monotonic()
  has_worker = await finds_worker_within(pause)
  rest_of_pause = pause - (Clock.monotonic() - started)
  if rest_of_pause > 0s { await sleep(rest_of_pause) }

  (seen, position) = (game.record, game.exchange)
  from_worker = if has_worker {
    await worker.run(() => seen.rival.next_move(position, seen.seed))
  } else {
    none
  }

  // Without a worker, she thinks on the page's own thread, and comes to the same move.
  move = from_worker else seen.rival.next_move(position, seen.seed)
  game.play_for_rival(seen, move else panic("she always has a move on her turn"))
}

// A new worker has to fetch its script, which may never come. It's tried with a job that takes no
// time, so that a slow device isn't mistaken for a stalled connection.
fn finds_worker_within(time: Duration) -> Bool {
  await race(
    () => await worker.run(() => true) else false,
    () => {
      await sleep(time)
      false
    },
  )
}
