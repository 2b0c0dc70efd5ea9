// The chamberlain's advice: how many places each gift has left, and where the present could go.
import storage

import ../rules/exchange { Queen }
import ../rules/gifts { Gift }
import ../rules/palace { Palace }
import ./aim
import ./game

const few_places = 3

live setting = storage.slot("advice", true)

pub live is_on = @setting.value

pub fn switch(is_wanted: Bool) { @setting.set(is_wanted) }

live catalog = game.exchange.catalog()
live her_palace = game.exchange.hers

// Your counts follow the present as you move it about.
live your_counts = count_places(aim.preview, @catalog)
live her_counts = count_places(@her_palace, @catalog)

fn count_places(palace: Palace, gifts: [Gift]) -> Map<Gift, Int> {
  Map.of(gifts, gift => (gift, Int(palace.places_for(gift).size)))
}

// This is none for a gift that isn't in the catalog.
pub fn places(queen: Queen, gift: Gift) -> Int? {
  if queen == :you { @your_counts.get(gift) } else { @her_counts.get(gift) }
}

// The gifts that would defeat this queen, if she were sent one now.
pub fn shut_out(queen: Queen) -> List<Gift> { @catalog.filter(gift => places(queen, gift) == 0) }

pub fn is_scarce(queen: Queen, gift: Gift) -> Bool {
  places(queen, gift) is some(count) and count <= few_places
}

pub fn is_pressed(queen: Queen) -> Bool { @catalog.any(gift => is_scarce(queen, gift)) }
