// This is why trying a gift on every square of the grid tries every position that it could have.
test "every gift covers the square that it's held by" {
  gift = each(Gift.all)
  expect gift.outline.bytes.count(mark => mark == '@') == 1
  expect gift.shape().has(Offset { x: 0, y: 0 })
}

// The proofs hold for any catalog, so only the tests below would notice a change to this one.

fn gifts_that_are(habit: Habit) -> List<Gift> { Gift.all.filter(gift => gift.habits.has(habit)) }

test gifts_that_are {
  :noisy  => [:organ, :elephant, :cannon, :clock, :parrot]
  :hungry => [:giraffe, :elephant, :crocodile, :poet]
}

fn gifts_that_need(demand: Demand) -> List<Gift> {
  Gift.all.filter(gift => gift.demands.has(demand))
}

test gifts_that_need {
  :wall     => [:organ, :tapestry, :portrait, :clock]
  :headroom => [:giraffe, :chandelier]
  :window   => [:orange_tree, :telescope, :parrot]
  :warmth   => [:crocodile, :python]
  :cool     => [:cannon, :ice_swan, :cake, :cheese]
  :quiet    => [:peacock, :harp, :python, :poet]
  :safety   => [:orange_tree, :cake, :cheese]
}

fn pairs(parts: [Offset]) -> List<(Int, Int)> { parts.map(part => (Int(part.x), Int(part.y))) }

// The gift's top row, and then the rest of it, measured from the square that it's held by.
fn top_and_rest(gift: Gift) -> (List<(Int, Int)>, List<(Int, Int)>) {
  expect gift.shape()[..gift.top().size] == gift.top()
  (pairs(gift.top()), pairs(gift.shape()[gift.top().size..]))
}

test top_and_rest {
  :giraffe     => ([(0, -1)], [(0, 0), (-1, 1), (0, 1), (-1, 2), (0, 2)])
  :organ       => ([(-1, 0), (0, 0), (1, 0)], [(-1, 1), (0, 1), (1, 1)])
  :peacock     => ([(-1, 0), (0, 0), (1, 0)], [(0, 1)])
  :elephant    => ([(-1, 0), (0, 0), (1, 0)], [(-1, 1), (1, 1)])
  :gondola     => ([(-1, -1), (2, -1)], [(-1, 0), (0, 0), (1, 0), (2, 0)])
  :harp        => ([(-1, -1), (0, -1), (1, -1)], [(-1, 0), (0, 0), (-1, 1)])
  :orange_tree => ([(-1, -1), (0, -1), (1, -1)], [(0, 0), (0, 1)])
  :chandelier  => ([(0, -1)], [(0, 0), (-1, 1), (0, 1), (1, 1)])
  :crocodile   => ([(-1, -1)], [(-1, 0), (0, 0), (1, 0), (2, 0)])
  :tapestry    => ([(-1, 0), (0, 0), (1, 0), (2, 0)], [])
  :telescope   => ([(0, -1), (1, -1)], [(-1, 0), (0, 0), (0, 1)])
  :cannon      => ([(-1, 0), (0, 0), (1, 0)], [(-1, 1), (0, 1)])
  :python      => ([(-1, -1), (0, -1)], [(0, 0), (1, 0), (2, 0)])
  :ice_swan    => ([(-1, -1)], [(-1, 0), (0, 0), (1, 0)])
  :cake        => ([(0, -1)], [(-1, 0), (0, 0), (1, 0)])
  :portrait    => ([(0, 0), (1, 0)], [(0, 1), (1, 1)])
  :poet        => ([(1, -1)], [(-1, 0), (0, 0), (1, 0)])
  :clock       => ([(0, -1)], [(0, 0), (0, 1)])
  :cheese      => ([(0, -1)], [(-1, 0), (0, 0)])
  :parrot      => ([(0, 0), (1, 0)], [(0, 1)])
}
