import test_tabs { css, open_tab }

import ../rules/samples
import ../steps { begin_match, heading, held, open_after, page_address, press_keys }
import ../windows { is_in_view, open_in }

with test_tabs

const copied = "Link copied."

test "on a first visit, Copy link copies the Classic match, and says so" {
  tab = open_tab("/")
  expect not tab.is_visible(copied)
  tab.click("Copy link")
  expect tab.is_visible(copied) and tab.count(css("dialog")) == 0
  expect tab.copied() == "{page_address}?season=classic&plan=summer&rival=philippa&first=her"
  expect held(tab) == "Holding: Giraffe at column 5, row 5" and tab.stored_keys(:local).is_empty()
}

test "a link keeps the page's path, and nothing that came after it" {
  tab = open_tab("/index.html?from=chat#top")
  begin_match(tab, ["Hortensia", "The Folly", "You send first"])
  tab.click("Copy link")
  expect tab.copied()
    == "{page_address}index.html?season=classic&plan=folly&rival=hortensia&first=you"
}

// The stages are placing, choosing, her placing, her choosing and your defeat.
test "a link can be copied at every stage, which changes nothing in the match" {
  set_time_limit(120s)
  tab = open_after(samples.defeat()[..each(1, 2, 3, 4, 5)], rival: :shrewd)
  before = (tab.stored(:local, "match"), heading(tab))
  tab.click("Copy link")
  expect tab.copied() == "{page_address}?season=classic&plan=summer&rival=hortensia&first=her"
  expect (tab.stored(:local, "match"), heading(tab)) == before and tab.address() == "/"
}

test "copying leaves the present where you're holding it, and the card that you've chosen" {
  tab = open_tab("/")
  press_keys(tab, "left up")
  tab.click("Copy link")
  expect held(tab) == "Holding: Giraffe at column 4, row 4"
  for target in ["Place it here", "Organ", "Copy link"] { tab.click(target) }
  expect tab.is_checked("Organ")
}

type RefusingCopier {}

RefusingCopier is Copier {
  fn write(self, _text: Str) -> Copier.write { :refused }
}

test "on a phone, the buttons fit, and a link that can't be copied is shown"
    with test_tabs, Copier = RefusingCopier {} {
  set_time_limit(120s)
  window = (360, 640)
  tab = open_in(window, has_touch_screen: false)
  begin_match(tab, ["Hortensia"], season: "999")

  // The page has scrolled a little way down, to your palace.
  tab.scroll_by("Your palace", 0.0, -100.0)
  expect tab.texts(css("header .row > *"))
    == ["Season 999", "How to play", "New match", "Copy link"]
  for item in 1..=4 {
    expect is_in_view(tab, window, "header .row > :nth-child({item})")
  }

  expect not tab.overflows_horizontally(css("html"))

  tab.click("Copy link")
  expect not tab.is_visible(copied) and tab.copied() is none
  expect tab.texts(css("#link"))
    == ["{page_address}?season=999&plan=summer&rival=hortensia&first=her"]
  expect is_in_view(tab, window, "#link") and tab.is_focused(css("#link"))
  expect not tab.overflows_horizontally(css("#link"))
  tab.click("Close")
  expect tab.count(css("dialog")) == 0 and tab.is_focused("Copy link")
}

test "on a small laptop, the buttons stay on the title's line" {
  set_time_limit(120s)
  tab = open_after([:send(:harp)], season: 999)
  for (width, height) in [(1024, 720), (1366, 640)] {
    tab.resize(width, height)
    (title, button) = (tab.bounding_box(css("h1")), tab.bounding_box("Copy link"))
    expect button.y < title.y + title.height
  }
}
