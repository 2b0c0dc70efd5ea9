// After a defeat, the footmen carry the last present to each position, to show that none will do.
import ../rules/faults { Finding }
import ../rules/placement { Placement }
import ./aim
import ./game

const time_for_each_attempt = 1.1s

pub live findings: List<Finding> = if game.exchange.phase is :lost(gift) {
  faults.findings(game.exchange.palace_of(game.exchange.turn), gift)
} else {
  []
}

pub live attempts: List<Placement> = @findings.flat_map(finding => finding.attempts)

// Which attempt is being shown, whether it's the footmen who are holding the present or you.
pub live current: Int = @attempts.find_where(attempt => attempt == aim.attempt) else 0

pub live is_parading = parade.running

pub fn show(attempt: Placement) {
  parade.stop()
  aim.hold_exactly(attempt)
}

pub fn pause_or_resume() {
  if parade.running { parade.stop() } else { parade((@current + 1) % @attempts.size) }
}

// The footmen stand aside as soon as you move the present yourself.
action parade(first: Int) {
  restart if running

  for attempt in copy @attempts[first..] {
    aim.hold_exactly(attempt)
    await sleep(time_for_each_attempt)
    if aim.attempt != attempt { return }
  }
}

task begin_unasked {
  restart on @attempts

  parade.stop()
  if @attempts.is_empty() { return }
  await sleep(time_for_each_attempt)
  if not aim.has_moved { parade(0) }
}
