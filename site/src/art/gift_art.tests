import test_tabs { BoundingBox, css }

import ../rules/exchange { Queen }
import ../rules/grid { Square }
import ../rules/samples
import ../steps { open_after }
import ../words/names
import ./room

with test_tabs

// The proofs are about the squares that a gift covers, and a player has only the picture to go by.
test "every gift is drawn on just the squares that it covers, with its bricks against the wall" {
  set_time_limit(120s)
  tab = open_after(samples.whole_catalog())
  tab.set_reduced_motion(true)
  for queen in Queen.all {
    floor = tab.bounding_box(css("#floor-{queen.name}"))
    palace = copy samples.after(samples.whole_catalog()).palace_of(queen)
    for display in palace.displays {
      art = ".display[aria-label^='{names.title(display.gift)}'] .landing > g"
      patches = tab.bounding_boxes(css("{art} > rect"))
      expect patches.map(patch => square_under(patch, floor)) == display.squares().map(s => some(s))

      rug = tab.bounding_box(css("{art} > .rug-edge"))
      expect patches.all(patch => patch.overlaps(rug))

      if not display.gift.demands.has(:wall) { continue }
      bricks = tab.bounding_box(css("{art} > [stroke-dasharray]"))
      behind = grid.up.rotated(display.rotation)
      beyond = BoundingBox {
        ..bricks,
        x: bricks.x + F64(8 * behind.x),
        y: bricks.y + F64(8 * behind.y),
      }

      expect square_under(bricks, floor) is some(square) and display.covers(square)
      expect not (square_under(beyond, floor) is some(square) and palace.plan.is_floor(square))
    }
  }
}

fn square_under(box: BoundingBox, floor: BoundingBox) -> Square? {
  room.square_at(
    (box.x + box.width / 2.0 - floor.x) / floor.width,
    (box.y + box.height / 2.0 - floor.y) / floor.height,
  )
}
