// The grid that every palace is laid out on. x runs to the right, and y runs down.
import json { Json }

pub const columns = 9
pub const rows = 7

pub type Column = Int where 0 <= it < columns
pub type Row = Int where 0 <= it < rows
pub data Square { x: Column, y: Row }
pub Square is Json

pub type Distance = Int where -columns <= it <= columns
pub data Offset { x: Distance, y: Distance }

pub const up = Offset { x: 0, y: -1 }
pub const right = Offset { x: 1, y: 0 }
pub const down = Offset { x: 0, y: 1 }
pub const left = Offset { x: -1, y: 0 }
pub const directions = [up, right, down, left]

// How far something has been turned clockwise.
pub table Rotation | degrees: Int {
  upright          | 0
  quarter          | 90
  half             | 180
  three_quarters   | 270
}

pub Rotation is Json

pub table Rotation.next(self) -> Rotation {
  :upright        => :quarter
  :quarter        => :half
  :half           => :three_quarters
  :three_quarters => :upright
}

pub fn Offset.rotated(self, rotation: Rotation) -> Offset {
  match rotation {
    :upright => self
    :quarter => Offset { x: -@y, y: @x }
    :half => Offset { x: -@x, y: -@y }
    :three_quarters => Offset { x: @y, y: -@x }
  }
}

// Returns none if the move would leave the grid.
pub fn Square.moved(self, offset: Offset) -> Square? {
  Square { x: try Column.of(@x + offset.x), y: try Row.of(@y + offset.y) }
}

// A step goes along a row or a column, so squares that meet at a corner are two steps apart.
pub fn Square.steps_to(self, other: Square) -> Int { (@x - other.x).abs() + (@y - other.y).abs() }

pub fn Square.neighbors(self) -> List<Square> {
  claim every other: Square { result.has(other) == (@steps_to(other) == 1) }

  directions.filter_map(direction => @moved(direction))
}

// Every square, in reading order.
pub fn all_squares() -> List<Square> {
  claim every square: Square { result.has(square) }
  claim result.size == columns * rows and result.all_distinct(square => square)

  List.filled_by(columns * rows, i => Square { x: i % columns, y: i / columns })
}

fn Square.index(self) -> Size { @y * columns + @x }

pub type SquareSet { members: [Bool; columns * rows] }

pub fn SquareSet.new() -> SquareSet {
  claim every square: Square { not result.has(square) }

  SquareSet { members: [false; columns * rows] }
}

pub fn SquareSet.has(self, square: Square) -> Bool { @members[square.index()] }

pub fn SquareSet.add(edit self, added: Square) {
  claim every square: Square { @has(square) == (square == added or (old self).has(square)) }

  @members[added.index()] = true
}

pub fn SquareSet.add_all(edit self, added: [Square]) {
  claim every square: Square {
    @has(square) == (added.has(square) or (old self).has(square))
  }

  for next in added { @add(next) }
}
