// How the page plays. It only proposes moves, and the Exchange holds them to the same rules as
// yours.
import json { Json }
import random
import ./exchange { Exchange, Move }
import ./gifts { Gift }
import ./palace { Palace }
import ./placement { Placement }

// Every rival sends the most troublesome gift. They differ in how well they keep house.
pub type Rival = careless | shrewd | merciless
pub Rival is Json

// Her move in this position, or none if it isn't her turn. The seed decides between equal places.
pub fn Rival.next_move(self, exchange: Exchange, seed: Int) -> Move? {
  // She never stalls, and never proposes a move that would be refused.
  claim never panics
  claim terminates
  claim (result is not none) == (exchange.turn == :rival and not exchange.phase.is_over())
  claim if result is some(move) { exchange.situation().allows(move) }
  claim if result is some(:send(gift)) {
    exchange.phase == :choosing and most_troublesome(exchange) == gift
  }

  claim if result is some(:place(new)) {
    exchange.phase == :placing(new.gift) and exchange.hers.would_accept(new)
  }

  if exchange.turn != :rival { return none }
  match exchange.phase {
    :choosing => :send(try most_troublesome(exchange))
    :placing(gift) => :place(try @choose_place(exchange, gift, seed))
    :lost(_) | :truce => none
  }
}

// The gift with the fewest places in your palace. Of several, it's the one that she'd least like to
// get.
pub fn most_troublesome(exchange: Exchange) -> Gift? {
  claim if result is none {
    every gift: Gift { not exchange.situation().is_in_catalog(gift) }
  }

  claim if result is some(chosen) {
    exchange.situation().is_in_catalog(chosen) and every other: Gift {
      not exchange.situation().is_in_catalog(other)
        or exchange.yours.places_for(chosen).size <= exchange.yours.places_for(other).size
    }
  }

  claim if result is some(chosen) {
    every other: Gift {
      not exchange.situation().is_in_catalog(other)
        or exchange.yours.places_for(chosen).size < exchange.yours.places_for(other).size
        or exchange.hers.places_for(chosen).size <= exchange.hers.places_for(other).size
    }
  }

  exchange.catalog()
    .min_by(gift => (exchange.yours.places_for(gift).size, exchange.hers.places_for(gift).size))
}

// How many of her best places the merciless rival thinks about, and how many of your best replies.
const places_considered = 5
const replies_considered = 4

// A gift that has this many places is no worry, so she stops counting there.
const plenty = 10

const worry_with_no_place = 10_000
const worry_in_defeat = 1_000_000

fn Rival.choose_place(self, exchange: Exchange, gift: Gift, seed: Int) -> Placement? {
  claim if result is some(new) { new.gift == gift and exchange.hers.would_accept(new) }
  claim if result is none { exchange.hers.has_no_place_for(gift) }
  claim never panics

  var places = exchange.hers.places_for(gift), rng = random.stream(seed, exchange.sent.size)
  rng.shuffle(edit places)
  if self == :careless { return places.first() }

  // She needn't keep room for the gift that she's about to send.
  outgoing = most_troublesome(exchange)
  now = Outlook(exchange.hers, exchange.catalog().filter(other => other != outgoing))
  prove every place in places { place.gift == gift and now.palace.would_accept(place) }
  ranked = places.map(place => (place, now.worry_after(place))).sorted_by(((_, worry)) => worry)
  var best = ranked.map(((place, _)) => place)
  prove every place in best { places.has(place) }
  if self != :merciless { return best.first() }
  best.truncate(places_considered)
  prove every place in best { places.has(place) }
  best.min_by(place => now.after(place).worry_next_turn())
}

// A palace, and the places in it for each gift that might yet arrive. A new gift never opens up a
// place, so these are the only ones that need another look after each move.
type Outlook { palace: Palace, prospects: List<List<Placement>> }
  claim every places in @prospects {
    every place in places { @palace.would_accept(place) }
  }

fn Outlook.new(palace: Palace, gifts: [Gift]) -> Outlook {
  claim identical(result.palace, palace)

  Outlook { palace, prospects: gifts.map(gift => palace.places_for(gift)) }
}

fn Outlook.palace_after(self, new: Placement) -> Palace {
  proved require @palace.would_accept(new)
  claim never panics

  @palace.showing(new) else panic("she considers only acceptable places")
}

fn Outlook.after(self, new: Placement) -> Outlook {
  proved require @palace.would_accept(new)
  claim never panics

  palace = @palace_after(new)
  prospects = @prospects.map(places => places.filter(place => palace.objection_to(place) is none))
  Outlook { palace, prospects }
}

fn Outlook.worry_after(self, new: Placement) -> Int {
  proved require @palace.would_accept(new)
  claim never panics

  palace = @palace_after(new)
  @prospects.sum(places => if places.has(new) { 0 } else { worry_about(palace, places) })
}

// A gift is more of a worry as its places run out, and much the worst once it has none.
fn worry_about(palace: Palace, places: [Placement]) -> Int {
  var count = 0
  for place in places {
    if palace.objection_to(place) is none { count += 1 }
    if count == plenty { return 0 }
  }

  if count == 0 { worry_with_no_place } else { 1000 / count }
}

// Her worry once you've sent the worst that you can, and she has made the best of it.
fn Outlook.worry_next_turn(self) -> Int {
  claim never panics

  var threats = @prospects.sorted_by(places => places.size)
  threats.truncate(replies_considered)
  threats.map(places => @least_worry_among(places)).max() else 0
}

fn Outlook.least_worry_among(self, places: [Placement]) -> Int {
  proved require every place in places { @palace.would_accept(place) }
  claim never panics

  places.map(place => @worry_after(place)).min() else worry_in_defeat
}
