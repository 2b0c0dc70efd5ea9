// Placements and whole matches for the other tests to use. They're made for the Summer Palace.
import ./exchange { Exchange, Move, Queen }
import ./gifts { Gift }
import ./grid { Column, Rotation, Row, Square }
import ./placement { Placement }
import ./plans { Plan }
import ./record { Record }
import ./rival { Rival }
import ./seasons { Season }

pub fn put(gift: Gift, x: Column, y: Row, rotation: Rotation = :upright) -> Placement {
  Placement { gift, at: Square { x, y }, rotation }
}

// The moves that send and place each of these in turn. The first goes in your palace.
pub fn exchanging(placements: [Placement]) -> List<Move> {
  placements.flat_map(placement => [Move.send(placement.gift), Move.place(placement)])
}

pub fn after(moves: [Move], season: Season? = none) -> Exchange {
  var exchange = Exchange(:summer, season: season)
  for move in moves { expect exchange.play(move) }
  exchange
}

pub fn record_of(
  moves: [Move],
  plan: Plan = :summer,
  rival: Rival = :careless,
  season: Season? = none,
  first_sender: Queen = :rival,
) -> Record {
  Record { plan, rival, seed: 1, moves, season, first_sender }
}

// A match that's under way, with a rival and a seed of its own.
pub fn another_tabs_match() -> Record {
  Record { ..record_of(eve_of_victory(), rival: :shrewd), seed: 2 }
}

// With great care, two queens can display the whole catalog between them.
pub fn whole_catalog() -> List<Move> {
  exchanging([
    put(:python, 1, 1),
    put(:giraffe, 3, 3, rotation: :quarter),
    put(:ice_swan, 2, 5, rotation: :half),
    put(:cheese, 4, 1, rotation: :quarter),
    put(:poet, 8, 1, rotation: :three_quarters),
    put(:orange_tree, 6, 1),
    put(:elephant, 0, 5, rotation: :three_quarters),
    put(:harp, 2, 1, rotation: :quarter),
    put(:cake, 6, 4),
    put(:crocodile, 2, 4, rotation: :half),
    put(:chandelier, 4, 1, rotation: :half),
    put(:telescope, 7, 2, rotation: :half),
    put(:gondola, 8, 5, rotation: :three_quarters),
    put(:organ, 1, 6, rotation: :half),
    put(:peacock, 6, 1, rotation: :half),
    put(:parrot, 8, 4, rotation: :half),
    put(:cannon, 6, 5),
    put(:tapestry, 7, 6, rotation: :half),
    put(:portrait, 1, 3, rotation: :three_quarters),
    put(:clock, 7, 5, rotation: :quarter),
  ])
}

// Your harp has taken the whole dome when the giraffe arrives.
pub fn defeat() -> List<Move> {
  exchanging([put(:harp, 4, 3), put(:cheese, 7, 5)]) + [:send(:giraffe)]
}

// Your palace has no warm place left when the crocodile arrives.
pub fn late_defeat() -> List<Move> {
  exchanging([
    put(:giraffe, 3, 3),
    put(:peacock, 1, 0),
    put(:chandelier, 4, 1, rotation: :half),
    put(:poet, 3, 1),
    put(:tapestry, 8, 1, rotation: :quarter),
    put(:harp, 6, 1),
    put(:organ, 1, 0),
    put(:cheese, 8, 1),
  ]) + [:send(:crocodile)]
}

// It's your choice. Her two quiet gifts have left no window where the parrot wouldn't be heard.
pub fn eve_of_victory() -> List<Move> {
  exchanging([
    put(:giraffe, 3, 3), put(:python, 1, 1), put(:organ, 6, 0), put(:harp, 7, 3),
    put(:crocodile, 1, 1), put(:gondola, 1, 6), put(:peacock, 6, 5),
  ])
}

// Season 999 has the portrait just below the hearth, and has sold out of the orange tree, the
// crocodile, the cannon and the cake. These are its other fifteen.
pub fn whole_season() -> List<Move> {
  exchanging([
    put(:giraffe, 5, 3, rotation: :three_quarters),
    put(:chandelier, 3, 4),
    put(:python, 2, 4),
    put(:organ, 7, 6, rotation: :half),
    put(:tapestry, 2, 6, rotation: :half),
    put(:clock, 7, 4, rotation: :quarter),
    put(:harp, 1, 1, rotation: :quarter),
    put(:telescope, 7, 2, rotation: :half),
    put(:ice_swan, 6, 5),
    put(:elephant, 5, 1, rotation: :three_quarters),
    put(:cheese, 8, 1),
    put(:gondola, 2, 0, rotation: :half),
    put(:parrot, 6, 0),
    put(:poet, 2, 3, rotation: :three_quarters),
    put(:peacock, 3, 2, rotation: :three_quarters),
  ])
}

// As the page wrote it then. You have the giraffe, she has the peacock, and the gondola has come.
pub const saved_before_seasons: Text = `{"plan":"summer","rival":"shrewd","seed":1,"moves":[`
  + `{"send":"giraffe"},{"place":{"gift":"giraffe","at":{"x":3,"y":3},"rotation":"upright"}},`
  + `{"send":"peacock"},{"place":{"gift":"peacock","at":{"x":1,"y":0},"rotation":"upright"}},`
  + `{"send":"gondola"}]}`
