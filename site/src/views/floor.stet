// A palace's floor, with the gifts that are on it.
import ../art/gift_art { GiftArt }
import ../art/room { Room }
import ../rules/exchange { Queen }
import ../rules/placement { Placement }
import ../state/game
import ../words/names

pub view Floor(queen: Queen) {
  live palace = game.exchange.palace_of(queen)

  <svg
    class="floor"
    id="floor-{queen.name}"
    viewBox={room.view_box}
    role="group"
    aria-label={if queen == :you { "Your palace" } else { "Her palace" }}
  >
    <Room plan={@palace.plan}/>
    for display in @palace.displays key display.gift { <Display display={display}/> }
  </svg>
}

view Display(display: Placement) {
  <g
    class="display"
    role="img"
    aria-label={names.title(display.gift)}
    transform="translate({room.middle(display.at)}) rotate({display.rotation.degrees})"
  >
    <g class="landing"><GiftArt gift={display.gift}/></g>
  </g>
}
