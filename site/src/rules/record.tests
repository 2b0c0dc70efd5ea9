import ./choices { for_a_first_visit }
import ./samples { put, record_of }

const giraffe = put(:giraffe, 3, 3)

test "a new match keeps its choices, and has her first present at your door" {
  (plan, rival) = (each(Plan.all), each(Rival.all))
  record = Record(Choices { ..for_a_first_visit, plan, rival }, 7)
  expect (record.plan, record.rival, record.seed) == (plan, rival, 7)

  exchange = record.replay()
  expect exchange.yours.plan == plan and exchange.hers.plan == plan
  expect exchange.turn == :you and exchange.phase is :placing(_)
  expect exchange.phase.present() == most_troublesome(Exchange(plan))
}

test "a replay passes over unlawful moves, and goes on to those after them" {
  exchange = record_of([
    :place(giraffe), :send(:giraffe), :send(:cake), :place(put(:giraffe, 7, 3)), :place(giraffe),
    :send(:giraffe), :send(:organ),
  ]).replay()
  expect exchange.sent == [:giraffe, :organ] and exchange.yours.displays == [giraffe]
  expect (exchange.turn, exchange.phase) == (:rival, :placing(:organ))
}

test "a match that's already saved in somebody's browser can still be read" {
  text = `{"plan":"summer","rival":"careless","seed":1,"moves":[{"send":"giraffe"},`
    + `{"place":{"gift":"giraffe","at":{"x":4,"y":3},"rotation":"quarter"}}]}`
  expect json.decode<Record>(text)
    == record_of(samples.exchanging([put(:giraffe, 4, 3, rotation: :quarter)]))

  // The proofs take it as given that a square is on the grid.
  for (good, bad) in [(`"x":4`, `"x":9`), (`"x":4`, `"x":-1`), (`"y":3`, `"y":7`)] {
    expect json.try_decode<Record>(text.replace(good, bad)) is none
  }
}

test "you can make your own lawful moves, and none of hers" {
  moves = samples.whole_catalog()
  for count, move in moves {
    expected = if count % 4 is (1 | 2) { some(record_of(moves[..count + 1])) } else { none }
    expect record_of(moves[..count]).with_your_move(move) == expected
    expect record_of(moves[..count + 1]).with_your_move(move) is none
  }
}

test "only your own placement can be taken back, and only until you've sent a gift" {
  moves = samples.whole_catalog()
  for count in 0..=moves.size {
    expected = if count % 4 == 2 { some(record_of(moves[..count - 1])) } else { none }
    expect record_of(moves[..count]).taken_back() == expected
  }
}

test "if you send first, the turns are the other way round, and there's nothing to take back yet" {
  moves = samples.whole_catalog()
  expect Record(Choices { ..for_a_first_visit, first_sender: :you }, 1) == yours_first([])
  for count, move in moves {
    record = yours_first(moves[..count])
    expect (record.with_your_move(move) is not none) == (count % 4 is (0 | 3))
    expect record.replay().is_under_way() == (count > 0)
    expected = if count > 0 and count % 4 == 0 {
      some(yours_first(moves[..count - 1]))
    } else {
      none
    }

    expect record.taken_back() == expected
  }
}

fn yours_first(moves: [Move]) -> Record { record_of(moves, first_sender: :you) }

// Season 999 has the portrait for its heirloom, and the cake is sold out.
test "a saved move that sends the heirloom or a sold-out gift is passed over" {
  exchange =
    Record { ..yours_first([:send(:portrait), :send(:cake), :send(:harp)]), season: 999 }.replay()
  expect exchange.sent == [:harp] and (exchange.turn, exchange.phase) == (:rival, :placing(:harp))
  expect exchange.catalog().size == 14 and exchange.recipient_of(:portrait) is none
}

test "an heirloom can't be taken back, and doesn't put a match under way" {
  record = Record(Choices { ..for_a_first_visit, season: 999, first_sender: each(Queen.all) }, 1)
  expect record.replay().yours.displays.size == 1
  expect record.taken_back() is none and not record.replay().is_under_way()
}

test "a save keeps its season and who sent first, and is unreadable if the season is impossible" {
  text =
    `{"plan":"summer","rival":"careless","seed":1,"moves":[],"season":999,"first_sender":"you"}`
  record = Record(Choices { ..for_a_first_visit, season: 999, first_sender: :you }, 1)
  expect json.encode(record) == text and json.decode<Record>(text) == record
  expect json.try_decode<Record>(text.replace("999", each("0", "1000", "-3", "2.5", `"abc"`)))
    is none
}
