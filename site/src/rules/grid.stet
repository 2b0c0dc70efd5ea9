// The grid that every palace is laid out on. x runs to the right, and y runs down.
import json { Json }

pub const columns = 9
pub const rows = 7

pub type Column = Int where 0 <= it < columns
pub type Row = Int where 0 <= it < rows
pub data Square { x: Column, y: Row }
pub Square is Json

pub type Distance = Int where -columns <= it <= columns
pub data Offset { x: Distance, y: Distance }

pub const up = Offset { x: 0, y: -1 }
pub const right = Offset { x: 1, y: 0 }
pub const down = Offset { x: 0, y: 1 }
pub const left = Offset { x: -1, y: 0 }
pub const directions = [up, right, down, left]

// How far something has been turned clockwise.
pub table Rotation | degrees: Int {
  upright          | 0
  quarter          | 90
  half             | 180
  three_quarters   | 270
}

pub Rotation is Json

pub table Rotation.next(self) -> Rotation {
  :upright        => :quarter
  :quarter        => :half
  :half           => :three_quarters
  :three_quarters => :upright
}

pub fn Offset.rotated(self, rotation: Rotation) -> Offset {
  match rotation {
    :upright => self
    :quarter => Offset { x: -@y, y: @x }
    :half => Offset { x: -@x, y: -@y }
    :three_quarters => Offset { x: @y, y: -@x }
  }
}

// A shape turns clockwise, a quarter at a time, and is never stretched or flipped.
pub proof fn turning_keeps_a_shape(a: Offset, b: Offset, rotation: Rotation) {
  spec turned_a = a.rotated(rotation)
  spec turned_b = b.rotated(rotation)
  claim a.rotated(:upright) == a and up.rotated(:quarter) == right
  claim a.rotated(rotation.next()) == turned_a.rotated(:quarter)

  // The dot product fixes lengths and angles, and the cross product rules out a mirror image.
  claim turned_a.x * turned_b.x + turned_a.y * turned_b.y == a.x * b.x + a.y * b.y
  claim turned_a.x * turned_b.y - turned_a.y * turned_b.x == a.x * b.y - a.y * b.x
}

// Returns none if the move would leave the grid.
pub fn Square.moved(self, offset: Offset) -> Square? {
  claim every end: Square {
    (result == end) == (end.x - @x == offset.x and end.y - @y == offset.y)
  }

  Square { x: try Column.of(@x + offset.x), y: try Row.of(@y + offset.y) }
}

// A step goes along a row or a column, so squares that meet at a corner are two steps apart.
pub fn Square.steps_to(self, other: Square) -> Int { (@x - other.x).abs() + (@y - other.y).abs() }

// The rules ask only about these distances: overlapping, side by side, and within earshot.
pub proof fn steps_go_across_sides(a: Square, b: Square) {
  claim (a.steps_to(b) <= 0) == (a == b)
  claim (a.steps_to(b) == 1) == share_a_side(a, b)
  claim (a.steps_to(b) == 2)
    == (a != b and any between: Square { share_a_side(a, between) and share_a_side(between, b) })

  // The square between them is at a corner, or else halfway along a line.
  spec between = if a.x != b.x and a.y != b.y {
    Square { x: a.x, y: b.y }
  } else {
    Square { x: (a.x + b.x) / 2, y: (a.y + b.y) / 2 }
  }

  prove if a.steps_to(b) == 2 { share_a_side(a, between) and share_a_side(between, b) }
}

pub spec fn share_a_side(a: Square, b: Square) -> Bool {
  (a.x == b.x and (a.y == b.y + 1 or b.y == a.y + 1))
    or (a.y == b.y and (a.x == b.x + 1 or b.x == a.x + 1))
}

pub fn Square.neighbors(self) -> List<Square> {
  claim every other: Square { result.has(other) == (@steps_to(other) == 1) }

  directions.filter_map(direction => @moved(direction))
}

// Every square, in reading order.
pub fn all_squares() -> List<Square> {
  claim every square: Square { result.has(square) }
  claim result.size == columns * rows and result.all_distinct(square => square)

  List.filled_by(columns * rows, i => Square { x: i % columns, y: i / columns })
}

fn Square.index(self) -> Size { @y * columns + @x }

pub type SquareSet { members: [Bool; columns * rows] }

pub fn SquareSet.new() -> SquareSet {
  claim every square: Square { not result.has(square) }

  SquareSet { members: [false; columns * rows] }
}

pub fn SquareSet.has(self, square: Square) -> Bool { @members[square.index()] }

pub fn SquareSet.add(edit self, added: Square) {
  claim every square: Square { @has(square) == (square == added or (old self).has(square)) }

  @members[added.index()] = true
}

pub fn SquareSet.add_all(edit self, added: [Square]) {
  claim every square: Square {
    @has(square) == (added.has(square) or (old self).has(square))
  }

  for next in added { @add(next) }
}
