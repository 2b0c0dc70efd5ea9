// The floor plans. In a match, both palaces have the same one.
import json { Json }

import ./grid { Offset, Square }

pub type Tile = parquet | doorway | sunlit | warm | domed | masonry | hearth

table tile_marked(mark: u8) -> Tile {
  'D'  => :doorway
  's'  => :sunlit
  'w'  => :warm
  'o'  => :domed
  '#'  => :masonry
  'H'  => :hearth
  else => :parquet
}

pub type Plan = summer | winter | folly
pub Plan is Json

fn Plan.drawing(self) -> Str {
  match self {
    :summer => """
      .ss..ss..
      ww.......
      Hw.oo...s
      Hw.oo...s
      ww......s
      .........
      .ss.D....
      """
    :winter => """
      ..wHHw...
      s.wwww..s
      s.......s
      .........
      s....oo.s
      s....oo.s
      ..D......
      """
    :folly => """
      .sss..wH#
      ......wH#
      s.oo..www
      s.oo.....
      ........s
      ........s
      #.ss..D..
      """
  }
}

const layouts: List<List<List<Tile>>> =
  Plan.all.map(plan => plan.drawing().lines().map(line => line.bytes.map(tile_marked)))

pub fn Plan.tile(self, square: Square) -> Tile { layouts[Int(self)][square.y][square.x] }

const doorways: List<Square> =
  Plan.all.map(plan => plan.squares_of(:doorway).first() else panic("every plan has a door"))

// The square just inside the door, where every path begins.
pub fn Plan.doorway(self) -> Square { doorways[Int(self)] }

pub fn Plan.is_floor(self, square: Square) -> Bool { @tile(square) is not (:masonry | :hearth) }

// Whether there's no more floor on that side of a square.
pub fn Plan.ends_at(self, square: Square, side: Offset) -> Bool {
  beyond = square.moved(side) else return true
  not @is_floor(beyond)
}

pub fn Plan.squares_of(self, tile: Tile) -> List<Square> {
  grid.all_squares().filter(square => @tile(square) == tile)
}
