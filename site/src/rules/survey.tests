import ./samples { after, exchanging, put }

fn pairs(squares: [Square]) -> List<(Int, Int)> {
  squares.map(square => (Int(square.x), Int(square.y)))
}

test "the walk to a gift is as short as it can be" {
  palace = after(exchanging([put(:peacock, 4, 2)])).yours
  expect walks(palace).map(walk => pairs(walk)) == [[(4, 6), (4, 5), (4, 4), (4, 3)]]
}

test "in a crowded palace, each walk goes over bare floor from the door to its gift" {
  palace = after(samples.whole_catalog()).yours
  expect walks(palace).size == 10
  for i, walk in walks(palace) {
    expect walk[0] == palace.plan.doorway() and palace.displays[i].covers(end_of(walk))
    for step in 1..walk.size {
      expect bare_squares(palace).has(walk[step - 1]) and walk[step - 1].steps_to(walk[step]) == 1
    }
  }
}

test "a gift keeps its distance only from those that it would quarrel with" {
  palace = after(exchanging([put(:clock, 8, 1)])).yours
  expect pairs(too_close(palace, :peacock, :noisy))
    == [(6, 0), (7, 0), (6, 1), (7, 1), (6, 2), (7, 2), (7, 3), (8, 3), (8, 4)]
  expect too_close(palace, :peacock, :hungry).is_empty()
  expect too_close(palace, :organ, :noisy).is_empty()

  larder = after(exchanging([put(:cheese, 8, 1)])).yours
  expect pairs(too_close(larder, :poet, :hungry)) == [(7, 0), (6, 1), (7, 2), (8, 2)]
}
