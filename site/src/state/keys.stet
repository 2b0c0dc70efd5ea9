// The keyboard's shortcuts.
import widgets/shortcuts { Command }

import ../layouts
import ../rules/grid { Offset }
import ./aim
import ./game

pub type Shortcut = turn | step(Offset)

const turning: List<Command<Shortcut>> = [
  Command { id: Shortcut.turn, label: "Turn the present", keys: "r" },
]

const moving: List<Command<Shortcut>> = [
  Command { id: Shortcut.step(grid.up), label: "Move it up", keys: "up" },
  Command { id: Shortcut.step(grid.down), label: "Move it down", keys: "down" },
  Command { id: Shortcut.step(grid.left), label: "Move it left", keys: "left" },
  Command { id: Shortcut.step(grid.right), label: "Move it right", keys: "right" },
]

pub const all: List<Command<Shortcut>> = turning + moving

var listener = shortcuts.Listener()

pub fn press(event: KeyEvent) {
  if aim.gift is none { return }

  // Once the match is over, the arrows are left for the slider and for scrolling.
  commands = if game.is_over { turning } else { all }
  shortcut = @listener.press(event, commands) else return
  match shortcut {
    :turn => aim.turn()
    :step(direction) => aim.step(direction)
  }

  // Enter should now put the present down, and not press whichever button was last used.
  floor = layouts.floor_id(game.exchange.turn)
  Window.focus(floor)
  Window.scroll_into_view(floor)
}
