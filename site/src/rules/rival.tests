import ./exchange { Queen }
import ./plans { Plan }
import ./samples { after, put }

const giraffe = put(:giraffe, 3, 3)

test "every rival opens with the giraffe in the Summer Palace" {
  expect each(Rival.all).next_move(Exchange(:summer), 0) == :send(:giraffe)
}

test "she doesn't move on your turn" {
  expect Rival.shrewd.next_move(after([:send(:giraffe)]), 0) is none
}

test "she notices that you've used up the dome" {
  cannon = put(:cannon, 4, 2)
  cheese = put(:cheese, 7, 5)
  exchange = after([:send(:cannon), :place(cannon), :send(:cheese), :place(cheese)])
  expect most_troublesome(exchange) is some(:giraffe | :chandelier)
}

test "a rival who thinks leaves room for every gift when she can, and the careless one may not" {
  set_time_limit(120s)
  start = after([:send(:giraffe), :place(giraffe), :send(:elephant)])
  expect [0, 1, 2, 3, 4, 5, 6, 7].any(seed => count_shut_out(start, :careless, seed) > 0)
  expect count_shut_out(start, :shrewd, 1) == 0
  expect count_shut_out(start, :merciless, 1) == 0
}

// How many gifts in the catalog her palace has no place for, once she has placed and sent.
fn count_shut_out(take exchange: Exchange, rival: Rival, seed: Int) -> Int {
  while rival.next_move(exchange, seed) is some(move) { expect exchange.play(move) }
  exchange.catalog().count(gift => not exchange.hers.has_room_for(gift))
}

test "the merciless rival sees a trap that the shrewd one walks into" {
  set_time_limit(120s)
  start = after(samples.whole_catalog()[..10] + [:send(:crocodile)])
  expect count_traps(start, :shrewd) > 0
  expect count_traps(start, :merciless) == 0
}

// A trap is a gift that leaves no room for some other, wherever she puts it.
fn count_traps(take exchange: Exchange, rival: Rival) -> Int {
  while rival.next_move(exchange, 1) is some(move) { expect exchange.play(move) }
  catalog = exchange.catalog()
  catalog.count(
    gift => exchange.hers.places_for(gift).all(
      place => exchange.hers.showing(place) is some(crowded)
        and catalog.any(other => other != gift and not crowded.has_room_for(other))
    )
  )
}

// The proofs cover only calls that return, and a saved match may hold any seed.
test "every rival plays a match to its end in every palace, whatever the seed" {
  set_time_limit(120s)
  (rival, plan) = (each(Rival.all), each(Plan.all))
  seed = [Int.min_value(), -1, Int.max_value()][Int(plan)]
  var exchange = Exchange(plan)
  while not exchange.phase.is_over() {
    expect exchange.play(rival.next_move(exchange, seed) else your_first_option(exchange))
  }

  expect exchange.hers.displays.size > 0 and rival.next_move(exchange, seed) is none
}

fn your_first_option(exchange: Exchange) -> Move {
  match exchange.phase {
    :placing(gift) => :place(exchange.yours.places_for(gift)[0])
    else => :send(exchange.catalog()[0])
  }
}

test "every rival can place the last gift, when there's nothing left to plan for" {
  var exchange = after(samples.whole_catalog()[..39])
  expect each(Rival.all).next_move(exchange, 1) is some(move) and exchange.play(move)
  expect exchange.phase == :truce
}

test "if you send first, she answers with the gift that has the fewest places in your empty palace" {
  (plan, sent, answer, places) = each(
    (Plan.summer, Gift.giraffe, Gift.tapestry, 12),
    (Plan.folly, Gift.peacock, Gift.tapestry, 11),
    (Plan.folly, Gift.tapestry, Gift.giraffe, 12),
  )

  var exchange = Exchange(plan, first_sender: :you)
  expect Rival.careless.next_move(exchange, 1) is none and exchange.play(:send(sent))
  while Rival.careless.next_move(exchange, 1) is some(move) { expect exchange.play(move) }
  expect exchange.phase == :placing(answer) and exchange.yours.places_for(answer).size == places
}

test "every rival plays a season to its end, from its catalog, whoever sends first" {
  set_time_limit(120s)
  (rival, first_sender) = (each(Rival.all), each(Queen.all))
  plan = Plan.all[(Int(rival) + Int(first_sender)) % 3]
  var played = Exchange(plan, season: 7 + Int(rival), first_sender: first_sender)
  (heirloom, offered) = (played.yours.displays[0], played.catalog())
  while not played.phase.is_over() {
    expect played.play(rival.next_move(played, 1) else your_first_option(played))
  }

  expect played.sent.size > 2 and played.sent.all(gift => offered.has(gift))
  expect played.yours.displays[0] == heirloom and played.hers.displays[0] == heirloom
}
