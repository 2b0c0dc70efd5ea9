// The catalog: each gift's shape, what it demands of its place, and how it annoys its neighbors.
import json { Json }

import ./grid { Offset }

pub type Demand = wall | headroom | window | warmth | cool | quiet | safety
pub type Habit = noisy | hungry

// An outline gives the rows of a shape from the top, with slashes between them. The gift covers
// each `#`, and also the `@`, which is the square that it's held by and turns about.
pub table Gift | outline: Str  | demands: [Demand]  | habits: [Habit] {
  giraffe      | ".#/.@/##/##" | [:headroom]        | [:hungry]
  organ        | "#@#/###"     | [:wall]            | [:noisy]
  peacock      | "#@#/.#."     | [:quiet]           | []
  elephant     | "#@#/#.#"     | []                 | [:noisy, :hungry]
  gondola      | "#..#/#@##"   | []                 | []
  harp         | "###/#@./#.." | [:quiet]           | []
  orange_tree  | "###/.@./.#." | [:window, :safety] | []
  chandelier   | ".#./.@./###" | [:headroom]        | []
  crocodile    | "#.../#@##"   | [:warmth]          | [:hungry]
  tapestry     | "#@##"        | [:wall]            | []
  telescope    | ".##/#@./.#." | [:window]          | []
  cannon       | "#@#/##."     | [:cool]            | [:noisy]
  python       | "##../.@##"   | [:warmth, :quiet]  | []
  ice_swan     | "#../#@#"     | [:cool]            | []
  cake         | ".#./#@#"     | [:cool, :safety]   | []
  portrait     | "@#/##"       | [:wall]            | []
  poet         | "..#/#@#"     | [:quiet]           | [:hungry]
  clock        | "#/@/#"       | [:wall]            | [:noisy]
  cheese       | ".#/#@"       | [:cool, :safety]   | []
  parrot       | "@#/#."       | [:window]          | [:noisy]
}

pub Gift is Json

// How many steps away a habit is still a nuisance, and which demand it offends.
pub table Habit.reach(self) -> Int {
  :noisy  => 2
  :hungry => 1
}

pub table Habit.offends(self) -> Demand {
  :noisy  => :quiet
  :hungry => :safety
}

const shapes: List<List<Offset>> = Gift.all.map(gift => read_outline(gift.outline))

// The squares that the gift covers when it's upright, measured from the one that it's held by.
pub fn Gift.shape(self) -> [Offset] {
  claim result.has(Offset { x: 0, y: 0 })

  shapes[Int(self)]
}

const tops: List<List<Offset>> = shapes.map(shape => shape.filter(part => part.y == shape[0].y))

// The top row of the shape, which is the part that goes against a wall or under the dome.
pub fn Gift.top(self) -> [Offset] { tops[Int(self)] }

fn read_outline(outline: Str) -> List<Offset> {
  var parts = List<Offset>(), handle = Offset { x: 0, y: 0 }
  for y, row in outline.split('/').list() {
    for x, mark in row.bytes {
      if mark != '.' { parts.push(Offset { x, y }) }
      if mark == '@' { handle = Offset { x, y } }
    }
  }

  parts.map(part => Offset { x: part.x - handle.x, y: part.y - handle.y })
}
