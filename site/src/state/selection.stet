// The gift that you've picked from the catalog, and not yet sent.
import ../rules/gifts { Gift }
import ./game

var picked: Gift? = none

pub live gift: Gift? = if game.is_your_choice { @picked } else { none }

pub fn pick(next: Gift) {
  if game.is_your_choice and game.exchange.is_in_catalog(next) { @picked = next }
}

pub fn send() {
  if @gift is some(gift) { game.play(:send(gift)) }
}

task forget {
  restart on game.delivery

  @picked = none
}
