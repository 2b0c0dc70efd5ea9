// A label is chosen by the gift alone, so it would mislead for a gift that made two demands of the
// room, or that both had a habit and minded it.
test "a fault's label says what went wrong, whichever gift it's about" {
  for gift in Gift.all {
    for demand in gift.demands {
      (fault, label) = match demand {
        :wall => (Fault.room, "would have no wall behind it")
        :headroom => (Fault.room, "would miss the dome")
        :window => (Fault.room, "would miss the sunlight")
        :warmth => (Fault.room, "would miss the warmth")
        :cool => (Fault.room, "would be too sunny or warm")
        :quiet => (Fault.noise, "would be in earshot of a noise")
        :safety => (Fault.appetite, "would get it eaten")
      }

      expect fault_label(fault, gift) == label
    }

    for habit in gift.habits {
      match habit {
        :noisy => expect fault_label(:noise, gift) == "would disturb a quiet gift"
        :hungry => expect fault_label(:appetite, gift) == "would have it eat a gift"
      }
    }

    expect fault_label(:path, gift) == "would leave a gift with no path"
    expect fault_label(:overlap, gift) == "would be on another gift"
    expect fault_label(:wall, gift) == "would be in the wall"
  }
}

test explain {
  :in_the_wall, :harp                 => "The harp would be in the wall."
  :collides(:cake), :harp             => "The cake is in the way."
  :lacks(:wall), :organ               => "The organ needs its back to a wall."
  :lacks(:window), :parrot            => "The parrot needs a sunlit square."
  :lacks(:warmth), :python            => "The python needs a warm square."
  :lacks(:cool), :cake                => "The cake needs to be out of sun and warmth."
  :blocks_the_door, :harp             => "The harp would block the door."
  :suffers(:organ, :noisy), :peacock  => "The peacock would hear the organ."
  :disturbs(:peacock, :noisy), :organ => "The peacock would hear the organ."
  :suffers(:poet, :hungry), :cake     => "The poet would eat the cake."
  :disturbs(:cake, :hungry), :poet    => "The poet would eat the cake."
  :cuts_off(:harp), :poet             => "There would be no path to the harp."
}

expect summary(:giraffe) == "The giraffe needs its top under the dome, and eats any food beside it."

expect summary(:cannon)
  == "The cannon needs to be out of sun and warmth, and is heard two steps away."

expect summary(:python) == "The python needs a warm square, and needs quiet."
expect summary(:orange_tree) == "The orange tree needs a sunlit square, and needs to stay uneaten."
expect summary(:gondola) == "The gondola needs only a path from the door."
