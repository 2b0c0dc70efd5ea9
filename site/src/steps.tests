// What the page tests do and look at.
import json
import test_tabs { BrowserTab, css, open_tab, wait }

import ./rules/exchange { Move, Queen }
import ./rules/plans { Plan }
import ./rules/record { Record }
import ./rules/rival { Rival }
import ./rules/samples { record_of }
import ./rules/seasons { Season }

pub const page_address = "https://page.test/"
pub const warning = "This ends the match that you’re playing."

pub fn stored_match(tab: BrowserTab) -> Record {
  json.decode<Record>(tab.stored(:local, "match") else "")
}

// Saves a match as another tab would. A tab that doesn't hear of it falls behind.
pub fn store_match(tab: BrowserTab, record: Record, is_heard: Bool = true) {
  tab.store(:local, "match", json.encode(record), is_heard: is_heard)
}

// Opens the page on a match, after these moves.
pub fn open_after(
  moves: [Move],
  plan: Plan = :summer,
  rival: Rival = :careless,
  season: Season? = none,
  first_sender: Queen = :rival,
) -> BrowserTab {
  tab = open_tab("/")
  store_match(
    tab,
    record_of(moves, plan: plan, rival: rival, season: season, first_sender: first_sender),
  )
  tab.reload()
  tab
}

// Puts another match in place of the page's, as a second tab might, and lets the page settle.
pub fn switch_to(tab: BrowserTab, moves: [Move]) {
  store_match(tab, record_of(moves))
  wait(1s)
}

pub fn point_at_square(tab: BrowserTab, palace: Str, x: Int, y: Int) {
  tab.point_at(palace, F64(20 + 40 * x), F64(20 + 40 * y))
}

// Clicks a square of your palace.
pub fn click_square(tab: BrowserTab, x: Int, y: Int) {
  point_at_square(tab, "Your palace", x, y)
  tab.pointer_down()
  tab.pointer_up()
}

pub fn press_keys(tab: BrowserTab, keys: Str) {
  for key in keys.words() { tab.press(key) }
}

pub fn place_giraffe(tab: BrowserTab) { press_keys(tab, "left up enter") }

pub fn heading(tab: BrowserTab) -> Text { tab.texts(css(".desk h2")).join("") }
pub fn status(tab: BrowserTab) -> Text { tab.texts(css(".desk [role=status]")).join("") }
pub fn held(tab: BrowserTab) -> Text { tab.name_of(css(".held")) }

pub fn begin_match(tab: BrowserTab, choices: [Str], season: Str? = none) {
  tab.click("New match")
  for choice in choices { tab.click(choice) }
  if season is some(number) { tab.type("Season number", number) }
  tab.click("Begin")
}

// Whether New match says that it would end the match.
pub fn is_warned(tab: BrowserTab) -> Bool {
  tab.click("New match")
  has_warning = tab.is_visible(warning)
  tab.click("Cancel")
  has_warning
}

pub fn send(tab: BrowserTab, card: Str) {
  tab.click(card)
  tab.click("Send it")
}

// The names on the cards that say this, such as "sold out".
pub fn cards_saying(tab: BrowserTab, words: Str) -> List<Text> {
  reasons = tab.texts(css(".gone i"))
  var found = List<Text>()
  for i, name in tab.texts(css(".gone .caption")) {
    if reasons[i] == words { found.push(name) }
  }

  found
}
