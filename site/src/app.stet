import widgets/shortcuts { Command }
import widgets/tooltips

import ./rules/grid { Offset }
import ./state/aim
import ./state/game
import ./views/catalog { Catalog }
import ./views/desk { Desk }
import ./views/invitation { Invitation }
import ./views/post { Post }
import ./views/realm { Realm }

type Shortcut = turn | step(Offset)

const turning: List<Command<Shortcut>> = [
  Command { id: Shortcut.turn, label: "Turn the present", keys: "r" },
]

const moving: List<Command<Shortcut>> = [
  Command { id: Shortcut.step(grid.up), label: "Move it up", keys: "up" },
  Command { id: Shortcut.step(grid.down), label: "Move it down", keys: "down" },
  Command { id: Shortcut.step(grid.left), label: "Move it left", keys: "left" },
  Command { id: Shortcut.step(grid.right), label: "Move it right", keys: "right" },
]

var listener = shortcuts.Listener()

fn press(event: KeyEvent) {
  if aim.gift is none { return }

  // Once the match is over, the arrows are left for the slider and for scrolling.
  commands = if game.is_over { turning } else { turning + moving }
  shortcut = @listener.press(event, commands) else return
  match shortcut {
    :turn => aim.turn()
    :step(direction) => aim.step(direction)
  }

  // Enter should now put the present down, and not press whichever button was last used.
  Window.focus("floor-{game.exchange.turn.name}")
}

view Page() {
  var is_inviting = false

  <div class="court light" on.keydown={press(event)}>
    <header>
      <hgroup>
        <h1>"With the Queen’s Compliments"</h1>
        <p>"Display every present. Send back something worse."</p>
      </hgroup>
      <div class="row">
        <button on.click={@is_inviting = true}>"New match"</button>
      </div>
    </header>
    <main>
      <Realm queen={:you}/>
      <Realm queen={:rival}/>
      if game.is_over { <Post/> } else { <Catalog/> }
      <Desk on.play_again={@is_inviting = true}/>
    </main>
    if @is_inviting { <Invitation on.close={@is_inviting = false}/> }
    <tooltips.Tooltips/>
  </div>
}
