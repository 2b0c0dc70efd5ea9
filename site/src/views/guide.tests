import test_tabs { css }

import ../rules/samples
import ../steps { open_after }

with test_tabs

test "with only the keys, you can find out that the harp in her palace needs quiet" {
  tab = open_after(samples.eve_of_victory())
  tab.press_in("How to play", "enter")
  expect tab.texts(css("#needs-quiet")) == ["Needed by: peacock, harp, python, poet"]
}
