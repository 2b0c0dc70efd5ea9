import json
import test_tabs { BrowserTab, css, open_blank_tab, open_tab, wait }

import ../rules/samples
import ../steps {
  cards_saying, heading, held, is_warned, open_after, page_address, send, store_match, stored_match,
  warning,
}

with test_tabs

const winter = "?season=7&plan=winter&rival=brunhilde&first=you"
const unreadable = "That link can’t be read."

fn copy_link(tab: BrowserTab) -> Text? {
  tab.click("Copy link")
  tab.copied()
}

fn all_saved(tab: BrowserTab) -> List<(Text, Text?)> {
  tab.stored_keys(:local).sorted().map(key => (key, tab.stored(:local, key)))
}

// The page gives no count for the present in hand, so this works it out from what's saved.
fn places_for_present(tab: BrowserTab) -> Int {
  exchange = stored_match(tab).replay()
  exchange.yours.places_for(exchange.phase.present() else panic("you hold a present")).size
}

test "a link opens its match, with nothing to fill in" {
  tab = open_tab("/{winter}")
  expect tab.count(css("dialog")) == 0 and heading(tab) == "Pay the first compliment"
  expect tab.is_visible("Season 7") and tab.is_visible("Queen Brunhilde")
  for floor in ["you", "rival"] {
    expect tab.name_of(css("#floor-{floor} .display")) == "Peacock at column 8, row 2"
  }

  expect cards_saying(tab, "sold out") == ["Harp", "Orange tree", "Portrait", "Parrot"]
  expect tab.texts(css("#entry-giraffe .count")) == ["7", "7"]
  tab.click("New match")
  expect ["Season", "Winter Palace", "Brunhilde", "You send first"].all(it => tab.is_checked(it))
  expect tab.value("Season number") == "7"
}

test "a link's match goes on like any other, through Copy link and a reload" {
  set_time_limit(120s)
  tab = open_tab("/{winter}")
  send(tab, "Giraffe")
  wait(3s)
  (present, saved) = (held(tab), all_saved(tab))
  expect heading(tab).starts_with("She has sent you") and is_warned(tab)
  expect copy_link(tab) == page_address + winter and held(tab) == present

  tab.reload()
  expect tab.count(css("dialog")) == 0 and held(tab) == present and all_saved(tab) == saved
}

test "a reload doesn't bring a link back once you've begun another match" {
  tab = open_tab("/index.html{winter}#top")
  expect tab.is_visible("Season 7") and tab.address() == "/index.html"
  steps.begin_match(tab, ["Classic", "Hortensia"])
  tab.reload()
  expect tab.is_visible("Queen Hortensia") and tab.count(css(".season")) == 0
}

test "a link may be shuffled and added to, and is copied in its own form" {
  tab = open_tab("/?first=her&from=chat&rival=hortensia&plan=folly&season=001")
  expect tab.is_visible("Season 1") and tab.is_visible("Queen Hortensia")
  expect cards_saying(tab, "heirloom") == ["Python"]
  expect heading(tab) == "She has sent you a tapestry" and places_for_present(tab) == 7
  expect copy_link(tab) == "{page_address}?season=1&plan=folly&rival=hortensia&first=her"
}

test "a link that's copied in one browser gives the same four choices in a new one" {
  set_time_limit(120s)
  choices = each(
    ["Classic", "Summer Palace", "Brunhilde", "You send first"],
    ["Season", "Winter Palace", "Hortensia", "She sends first"],
    ["Season", "The Folly", "Philippa", "You send first"],
  )
  tab = open_tab("/")
  for target in ["New match", "Draw"] { tab.click(target) }
  for choice in choices { tab.click(choice) }
  tab.click("Begin")

  link = copy_link(tab) else ""
  friend = open_tab(link.replace(page_address, "/"), browser: "friend")
  expect friend.texts(css(".season")) == tab.texts(css(".season"))
  friend.click("New match")
  expect choices.all(choice => friend.is_checked(choice))
}

test "a link replaces a match that's over, and the victory stays" {
  tab = open_after(samples.eve_of_victory())
  send(tab, "Parrot")
  expect tab.count(css(".letter")) == 2
  tab.visit("/?season=classic&plan=folly&rival=philippa&first=her")
  expect tab.count(css("dialog, .display, .season, .letter")) == 0
  expect heading(tab) == "She has sent you a tapestry" and places_for_present(tab) == 11
  tab.click("New match")
  expect tab.count(css(".honor")) == 1 and tab.is_visible(css(".honor.summer"))
}

test "a link that can't be read says so, and the page is a first visit's" {
  set_time_limit(120s)
  query = each(
    "?season=1000&plan=winter&rival=brunhilde&first=you",
    "?season=7&plan=Winter&rival=brunhilde&first=you",
    "?season=7&plan=winter&rival=brunhilde",
    "?season=7&season=8&plan=winter&rival=brunhilde&first=you",
    "?season=%&plan=winter&rival=brunhilde&first=you",
  )
  tab = open_tab("/{query}")
  wait(1m)
  expect tab.is_visible(unreadable) and tab.count(css("dialog")) == 0 and all_saved(tab).is_empty()
  expect held(tab) == "Holding: Giraffe at column 5, row 5"
  expect copy_link(tab) == "{page_address}?season=classic&plan=summer&rival=philippa&first=her"
  tab.reload()
  expect not tab.is_visible(unreadable)
}

test "a link that can't be read changes nothing that's saved, at any stage or in a damaged save" {
  set_time_limit(120s)
  won = samples.eve_of_victory() + [:send(:parrot)]
  (moves, is_damaged) =
    each((won[..1], false), (won[..13], false), (won[..], false), (won[..], true))
  tab = open_after(moves)
  tab.store(:local, "advice", "false")
  if is_damaged { tab.store(:local, "match", "not a match") }
  tab.reload()
  (title, saved) = (heading(tab), all_saved(tab))
  tab.visit("/?season=7&plan=winter&rival=brunhilde&first=me")
  wait(3s)
  expect tab.is_visible(unreadable) and heading(tab) == title and all_saved(tab) == saved
}

test "an address with none of the four parts is a first visit" {
  address = each("/?from=chat", "/#{winter}")
  tab = open_tab(address)
  expect not tab.is_visible(unreadable) and tab.address() == address and all_saved(tab).is_empty()
  expect held(tab) == "Holding: Giraffe at column 5, row 5"
}

test "a link warns before it ends a match that's under way, which you can keep" {
  set_time_limit(120s)
  tab = open_after(samples.eve_of_victory())
  saved = all_saved(tab)
  tab.visit("/{winter}")
  expect tab.texts(css("dialog p"))
    == ["Season 7, Winter Palace, against Queen Brunhilde. You send first.", warning]
  expect all_saved(tab) == saved

  tab.press(each("enter", "escape"))
  expect tab.count(css("dialog")) == 0 and all_saved(tab) == saved
  tab.reload()
  expect tab.count(css("dialog")) == 0 and all_saved(tab) == saved
}

test "a link to the match that you're playing warns too, and Begin starts it again in every tab" {
  set_time_limit(120s)
  playing = open_after(samples.eve_of_victory())
  tab = open_tab("/?season=classic&plan=summer&rival=philippa&first=her")
  tab.reload()
  expect tab.texts(css("dialog p"))
    == ["Classic, Summer Palace, against Queen Philippa. She sends first.", warning]
  expect playing.count(css(".display")) == 7

  tab.click("Begin")
  expect tab.address() == "/"
  for shown in [tab, playing] {
    expect shown.count(css("dialog, .display")) == 0
    expect heading(shown) == "She has sent you a giraffe"
  }
}

test "a link goes on asking if your match ends meanwhile, and warns again of one that it missed" {
  set_time_limit(120s)
  tab = open_after(samples.defeat()[..4])
  tab.visit("/{winter}")
  expect tab.is_visible(warning)
  wait(3s)
  expect tab.is_visible("Keep my match") and not tab.is_visible(warning)

  newer = samples.another_tabs_match()
  store_match(tab, newer, is_heard: false)
  tab.click("Begin")
  expect tab.stored(:local, "match") == json.encode(newer) and tab.is_visible(warning)
  tab.click("Begin")
  expect tab.is_visible("Season 7") and tab.count(css("dialog")) == 0
}

test "a link opens when the last match is unreadable, or the browser won't save" {
  tab = open_blank_tab()
  if each(true, false) {
    tab.store(:local, "match", "not a match")
  } else {
    tab.set_storage_full(true)
  }

  tab.visit("/{winter}")
  expect tab.is_visible("Season 7") and tab.count(css("dialog")) == 0
}

test "a victory that was saved but not yet noted survives a link" {
  tab = open_blank_tab()
  store_match(tab, samples.record_of(samples.eve_of_victory() + [:send(:parrot)]))
  tab.visit("/?season=classic&plan=folly&rival=philippa&first=her")
  tab.click("New match")
  expect tab.count(css(".honor")) == 1 and tab.is_visible(css(".honor.summer"))
}
