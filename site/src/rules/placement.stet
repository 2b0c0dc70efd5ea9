// A gift at some position and rotation, whether or not it's allowed there.
import json { Json }

import ./gifts { Gift }
import ./grid { Offset, Rotation, Square }

pub data Placement { gift: Gift, at: Square, rotation: Rotation = :upright }
pub Placement is Json

// Where a part of the gift's shape lands, or none if that's off the grid.
pub fn Placement.square_of(self, part: Offset) -> Square? { @at.moved(part.rotated(@rotation)) }

pub fn Placement.covers(self, square: Square) -> Bool {
  @gift.shape().any(part => @square_of(part) == square)
}

pub fn Placement.squares(self) -> List<Square> {
  claim every square: Square { result.has(square) == @covers(square) }

  @gift.shape().filter_map(part => @square_of(part))
}

// Every position and rotation of a gift, once each.
pub fn all_placements(gift: Gift) -> List<Placement> {
  claim every placement: Placement { result.has(placement) == (placement.gift == gift) }
  claim result.size == 252 and result.all_distinct(placement => placement)

  squares = grid.all_squares()
  Rotation.all.flat_map(rotation => squares.map(at => Placement { gift, at, rotation }))
}

// A gift that's held off the grid would stick out of it, so those are all the positions worth
// trying.
pub proof fn covers_its_own_position(placement: Placement) { claim placement.covers(placement.at) }

// The nearest placement to this one that has no part off the grid.
pub fn Placement.nudged_inside(self) -> Placement {
  var x: Int = @at.x, y: Int = @at.y
  for part in @gift.shape() {
    offset = part.rotated(@rotation)
    x = x.clamp(-offset.x, grid.columns - 1 - offset.x)
    y = y.clamp(-offset.y, grid.rows - 1 - offset.y)
  }

  Placement { ..self, at: Square { x, y } }
}
