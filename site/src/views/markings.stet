// What's drawn on a floor, apart from the room and the gifts.
import ../art/room
import ../rules/gifts { Gift }
import ../rules/grid { Rotation, Square }
import ../rules/palace { Palace }
import ../rules/placement { Placement }
import ../rules/survey

// A red carpet from the door to every gift. It's relaid whenever something is put on it.
pub view Carpet(palace: Palace, obstacle: Placement?) {
  live obstacles: List<Placement> = if obstacle is some(held) { [held] } else { [] }
  live route = survey.walks(palace, obstacles: @obstacles).map(walk => line_through(walk)).join("")

  <g fill="none" stroke-linejoin="round">
    <path class="carpet" d={@route} stroke="#d9a63c" stroke-width="12"/>
    <path d={@route} stroke="#b02b3f" stroke-width="9"/>
  </g>
}

fn line_through(walk: [Square]) -> Text { "M{walk.map(square => room.middle(square)).join("L")}" }

// Red stripes, on the bare floor that guests couldn't reach if the obstacle stayed where it is.
pub view CutOffFloor(palace: Palace, obstacle: Placement) {
  for square in survey.cut_off(palace, obstacle) key room.middle(square) {
    <g class="cut-off" transform="translate({room.middle(square)})">
      <rect x="-20" y="-20" width="40" height="40" fill="#35211a" opacity="0.25"/>
      <path d="M-20 0L0-20M-20 20L20-20M0 20L20 0" stroke="#c01f2c" stroke-width="2" opacity="0.6"/>
    </g>
  }
}

// Notes and forks, on the squares where the gift would be too close to another.
pub view NoGoAreas(palace: Palace, gift: Gift) {
  for square in survey.too_close(palace, gift, :noisy) key room.middle(square) {
    <g class="in-earshot" transform="translate({room.middle(square)})" fill="#64409a">
      <rect x="-20" y="-20" width="40" height="40" opacity="0.2"/>
      <path opacity="0.6" d="M0-9q8 2 7 9q-1-4-5-5V5a4.5 3.5 0 1 1-2-3z"/>
    </g>
  }
  for square in survey.too_close(palace, gift, :hungry) key room.middle(square) {
    <g class="in-reach" transform="translate({room.middle(square)})" fill="#48701f">
      <rect x="-20" y="-20" width="40" height="40" opacity="0.24"/>
      <path opacity="0.7" d="M-5-9h2v6h2v-6h2v6h2v-6h2v7q0 3-4 3V10h-2V1q-4 0-4-3z"/>
    </g>
  }
}

// A dot wherever the present could be held as it's turned now, and a ring where it would have to
// turn first.
pub view Hints(palace: Palace, gift: Gift, rotation: Rotation) {
  live places = palace.places_for(gift)

  <g stroke="#14834a" stroke-width="2" pointer-events="none">
    for square in grid.all_squares() key room.middle(square) {
      rotations = @places.filter(place => place.at == square).map(place => place.rotation)
      if rotations.has(rotation) {
        <circle
          class="fits"
          transform="translate({room.middle(square)})"
          r="6"
          fill="#14834a"
          stroke="white"
        />
      } else if not rotations.is_empty() {
        <circle
          class="fits-if-turned"
          transform="translate({room.middle(square)})"
          r="4"
          fill="white"
        />
      }
    }
  </g>
}
