import test_tabs { BrowserTab, css, wait }

import ./steps { place_giraffe }
import ./windows { Extent, is_above, is_in_view, is_left_of, open_in }

with test_tabs

// Opens the page with a mouse and places the giraffe. It also says whether the page then scrolled.
fn place_giraffe_in(window: Extent) -> (BrowserTab, Bool) {
  tab = open_in(window, has_touch_screen: false)
  place_giraffe(tab)
  before = tab.bounding_box(css(".catalog"))
  wait(1s)
  (tab, tab.bounding_box(css(".catalog")).y < before.y)
}

test "on a laptop, the desk is between the palaces, and the page doesn't scroll to the catalog" {
  set_time_limit(120s)
  (tab, has_scrolled) = place_giraffe_in((992, 496))
  expect is_left_of(tab, "#floor-you", ".desk") and is_left_of(tab, ".desk", "#floor-rival")
  expect not has_scrolled
}

test "in a shorter window, the desk is to the right of both palaces, and the page scrolls" {
  set_time_limit(120s)
  window = (992, 495)
  (tab, has_scrolled) = place_giraffe_in(window)
  expect is_left_of(tab, "#floor-you", "#floor-rival") and is_left_of(tab, "#floor-rival", ".desk")
  expect has_scrolled and is_in_view(tab, window, "#entry-organ")
}

test "in a narrower one, her palace is below yours with the desk at their right, and it scrolls" {
  set_time_limit(120s)
  window = (991, 496)
  (tab, has_scrolled) = place_giraffe_in(window)
  expect is_above(tab, "#floor-you", "#floor-rival")
  expect is_left_of(tab, "#floor-you", ".desk") and is_left_of(tab, "#floor-rival", ".desk")
  expect has_scrolled and is_in_view(tab, window, "#entry-organ")
}
