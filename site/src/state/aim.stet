// Where you're holding the present, before you put it down.
import ../rules/faults
import ../rules/gifts { Gift }
import ../rules/grid { Offset, Rotation, Square }
import ../rules/objections { Objection }
import ../rules/palace { Palace }
import ../rules/placement { Placement }
import ./game

// The present waits at the door until you point somewhere.
var target: Square? = none
var rotation = Rotation.upright

// You can't push a present off the grid, but the footmen do, since they try every position.
var may_stick_out = false

// After a defeat, you can try the last present in the loser's palace, even if that's hers.
pub live gift: Gift? = if game.exchange.turn == :you or game.is_over {
  game.exchange.phase.present()
} else {
  none
}

pub live has_moved = @target is not none
pub live attempt: Placement? = @gift.map(gift => position_of(gift))

fn position_of(present: Gift) -> Placement {
  exact = Placement {
    gift: present,
    at: @target else game.record.plan.doorway(),
    rotation: @rotation,
  }

  if @may_stick_out { exact } else { exact.nudged_inside() }
}

pub live objection: Objection? = if @attempt is some(attempt) {
  game.exchange.palace_of(game.exchange.turn).objection_to(attempt)
} else {
  none
}

// The present, while the desk says that it's refused for want of a path. One that's only waiting at
// the door hasn't been refused, unless the match is lost.
pub live obstacle: Placement? = if (@has_moved or game.is_over)
    and @objection.map(faults.fault_of) == :path {
  @attempt
} else {
  none
}

pub fn point_at(square: Square) {
  @target = square
  @may_stick_out = false
}

pub fn hold_exactly(placement: Placement) {
  @target = placement.at
  @rotation = placement.rotation
  @may_stick_out = true
}

pub fn step(direction: Offset) {
  from = @attempt?.at else return
  point_at(from.moved(direction) else from)
}

pub fn turn() { @rotation = @rotation.next() }

pub live can_put_down = @has_moved and @attempt is not none and @objection is none

// Your palace as it would be if you put the present down now.
pub live preview: Palace = with_attempt() else game.exchange.yours

fn with_attempt() -> Palace? {
  if @can_put_down { game.exchange.yours.showing(try @attempt) } else { none }
}

pub fn put_down() {
  new = @attempt else return
  if @can_put_down { game.play(:place(new)) }
}

task return_to_the_door {
  restart on game.delivery

  @target = none
  @rotation = :upright
  @may_stick_out = false
}
