// A palace's floor, with the gifts that are on it and the one that's being held over it.
import ../art/gift_art { GiftArt }
import ../art/room { Door, Room }
import ../layouts { floor_id }
import ../rules/exchange { Queen }
import ../rules/grid { Square }
import ../rules/placement { Placement }
import ../state/advice
import ../state/aim
import ../state/game
import ../words/demands
import ../words/names
import ./markings { Carpet, CutOffFloor, Hints, NoGoAreas }

pub view Floor(queen: Queen) {
  live palace = game.exchange.palace_of(queen)
  live is_active = aim.gift is not none and game.exchange.turn == queen
  live obstacle = if @is_active { aim.obstacle } else { none }

  // A mouse shows where the present would go before it clicks. A finger can't, so it only moves it.
  var click_places = false

  fn follow(event: PointerEvent) {
    if @is_active and square_under(event) is some(square) { aim.point_at(square) }
  }

  <svg
    class="floor"
    class.active={@is_active}
    id={floor_id(queen)}
    viewBox={room.view_box}
    role="application"
    aria-label={if queen == :you { "Your palace" } else { "Her palace" }}
    tabindex={if @is_active { 0 } else { -1 }}
    on.pointerdown={
      @click_places = @is_active and is_plain_click(event)
      follow(event)
    }
    on.pointermove={follow(event)}
    on.pointerup={
      if @click_places and square_under(event) is not none { aim.put_down() }
      @click_places = false

      // Scrolling any sooner would move the floor under the finger.
      if @is_active and (event.touch or event.pen) { Window.scroll_into_view(floor_id(queen)) }
    }
    on.contextmenu={
      if not @is_active { return }
      event.prevent_default()
      aim.turn()
    }
    on.keydown.enter={if @is_active { aim.put_down() }}
  >
    <Room plan={@palace.plan}/>
    if @is_active and aim.gift is some(gift) { <NoGoAreas palace={@palace} gift={gift}/> }
    if @obstacle is some(obstacle) { <CutOffFloor palace={@palace} obstacle={obstacle}/> }
    <Carpet palace={if queen == :you { aim.preview } else { @palace }} obstacle={@obstacle}/>
    for display in @palace.displays key display.gift {
      <Display
        display={display}
        is_objecting={@is_active and aim.has_moved and aim.objection?.subject() == display.gift}
      />
    }
    if @is_active and aim.attempt is some(attempt) { <Held attempt={attempt}/> }

    // These come last, so that the present can't hide them.
    <Door plan={@palace.plan}/>
    if @is_active and advice.is_on and aim.attempt is some(attempt) {
      <Hints palace={@palace} gift={attempt.gift} rotation={attempt.rotation}/>
    }
  </svg>
}

// On a Mac, a click with Ctrl held is a right click.
fn is_plain_click(event: PointerEvent) -> Bool {
  event.button == 0 and not (event.ctrl or event.touch or event.pen)
}

fn square_under(event: PointerEvent) -> Square? {
  room.square_at(event.x / event.width, event.y / event.height)
}

fn position(placement: Placement) -> Text {
  "translate({room.middle(placement.at)}) rotate({placement.rotation.degrees})"
}

view Display(display: Placement, is_objecting: Bool) {
  <g
    class="display"
    class.objecting={is_objecting}
    role="img"
    aria-label={names.whereabouts(display)}
    data-tip={demands.summary(display.gift)}
    transform={position(display)}
  >
    <g class="landing"><GiftArt gift={display.gift}/></g>
  </g>
}

view Held(attempt: Placement) {
  <g
    class="held"
    class.waiting={not aim.has_moved}
    class.refused={aim.objection is not none}
    role="img"
    aria-label="Holding: {names.whereabouts(attempt)}"
    transform={position(attempt)}
  >
    <g><GiftArt gift={attempt.gift}/></g>
  </g>
}
