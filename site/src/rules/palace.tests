import ./grid { Rotation }
import ./samples { put }

// What the Summer Palace says to `new`, once it has the others.
fn verdict(others: [Placement], new: Placement) -> Objection? {
  var palace = Palace(:summer)
  for other in others {
    palace = palace.showing(other) else panic("the test's own gifts don't fit")
  }

  palace.objection_to(new)
}

test "a gift stays inside the walls, and off the hearth and the other gifts" {
  expect verdict([], put(:peacock, 8, 1)) == :in_the_wall
  expect verdict([], put(:peacock, 1, 3)) == :in_the_wall
  expect verdict([put(:cake, 3, 4)], put(:peacock, 3, 2)) == :collides(:cake)
}

test "an organ needs a wall behind it, and not just beside it" {
  expect verdict([], put(:organ, 3, 0)) is none
  expect verdict([], put(:organ, 7, 2)) == :lacks(:wall)
  expect verdict([], put(:organ, 8, 2, rotation: :quarter)) is none
}

test "it's the giraffe's head that has to be under the dome" {
  expect verdict([], put(:giraffe, 3, 3)) is none
  expect verdict([], put(:giraffe, 4, 1)) == :lacks(:headroom)
}

test "one square of sunlight or warmth is enough, and is too much for the ice swan" {
  expect verdict([], put(:parrot, 2, 0)) is none
  expect verdict([], put(:parrot, 3, 0)) == :lacks(:window)
  expect verdict([], put(:crocodile, 2, 3)) is none
  expect verdict([], put(:crocodile, 3, 3)) == :lacks(:warmth)
  expect verdict([], put(:ice_swan, 2, 3)) == :lacks(:cool)
  expect verdict([], put(:ice_swan, 7, 3)) == :lacks(:cool)
  expect verdict([], put(:ice_swan, 3, 3)) is none
}

test "noise carries two steps, whichever gift came first" {
  expect verdict([put(:organ, 3, 0)], put(:peacock, 3, 3)) == :suffers(:organ, :noisy)
  expect verdict([put(:peacock, 3, 3)], put(:organ, 3, 0)) == :disturbs(:peacock, :noisy)
  expect verdict([put(:organ, 3, 0)], put(:peacock, 2, 4)) is none
}

test "a hungry gift eats what's beside it, but not across a corner" {
  expect verdict([put(:cheese, 3, 2)], put(:poet, 5, 2)) == :disturbs(:cheese, :hungry)
  expect verdict([put(:poet, 5, 2)], put(:cheese, 3, 2)) == :suffers(:poet, :hungry)
  expect verdict([put(:cheese, 3, 2)], put(:poet, 5, 3)) is none
}

test "the crocodile eats, the cannon is heard, and the elephant does both" {
  expect verdict([put(:crocodile, 2, 3)], put(:cheese, 4, 2)) == :suffers(:crocodile, :hungry)
  expect verdict([put(:cannon, 4, 1)], put(:peacock, 4, 4)) == :suffers(:cannon, :noisy)
  expect verdict([put(:elephant, 4, 1)], put(:cheese, 5, 4)) == :suffers(:elephant, :hungry)
  expect verdict([put(:elephant, 4, 1)], put(:peacock, 4, 4)) == :suffers(:elephant, :noisy)
}

test "nothing stands in the doorway" { expect verdict([], put(:peacock, 4, 5)) == :blocks_the_door }

test "a new gift can't cut off an old one, or go where nobody can reach it" {
  alcove = [put(:portrait, 7, 0), put(:peacock, 6, 1, rotation: :quarter)]
  expect verdict(alcove, put(:poet, 8, 3, rotation: :three_quarters)) == :cuts_off(:portrait)

  fence = [put(:peacock, 6, 1, rotation: :quarter), put(:poet, 8, 3, rotation: :three_quarters)]
  expect verdict(fence, put(:portrait, 7, 0)) == :cuts_off(:portrait)
}

test "the tapestry's places are along each stretch of wall that's long enough" {
  places = Palace(:summer).places_for(:tapestry)

  // Those are the top wall, the right, the bottom on each side of the door, and none by the hearth.
  expect Rotation.all.map(rotation => places.count(place => place.rotation == rotation))
    == [6, 4, 2, 0]
}

test "a portrait in a corner has two places on the same squares, one against each wall" {
  places = Palace(:summer).places_for(:portrait)
  footprints = places.map(place => grid.all_squares().filter(square => place.covers(square)))
  expect (places.size, Set.of(footprints).size) == (24, 20)
}

test "only the portrait and the clock ever have two places on the same squares" {
  expect Plan.all.map(plan => Gift.all.filter(gift => repeats_a_spot(Palace(plan), gift)))
    == [[:portrait, :clock], [:portrait, :clock], [:portrait]]
}

fn repeats_a_spot(palace: Palace, gift: Gift) -> Bool {
  places = palace.places_for(gift)
  Set.of(places.map(place => grid.all_squares().filter(square => place.covers(square)))).size
    < places.size
}

test "an empty palace has room for any gift" {
  expect Palace(each(Plan.all)).has_room_for(each(Gift.all))
}
