// What the page tests do and look at.
import json
import test_tabs { BrowserTab, css, open_tab, wait }

import ./rules/exchange { Move, Queen }
import ./rules/plans { Plan }
import ./rules/record { Record }
import ./rules/rival { Rival }
import ./rules/seasons { Season }

// Opens the page on a match, after these moves.
pub fn open_after(
  moves: [Move],
  plan: Plan = :summer,
  rival: Rival = :careless,
  season: Season? = none,
  first_sender: Queen = :rival,
) -> BrowserTab {
  tab = open_tab("/")
  tab.store(:local, "match", json.encode(Record {
    plan,
    rival,
    seed: 1,
    moves,
    season,
    first_sender,
  }))

  tab.reload()
  tab
}

// Puts another match in place of the page's, as a second tab might, and lets the page settle.
pub fn switch_to(tab: BrowserTab, moves: [Move]) {
  tab.store(:local, "match", json.encode(Record {
    plan: :summer,
    rival: :careless,
    seed: 1,
    moves,
  }))

  wait(1s)
}

pub fn point_at_square(tab: BrowserTab, palace: Str, x: Int, y: Int) {
  tab.point_at(palace, F64(20 + 40 * x), F64(20 + 40 * y))
}

// Clicks a square of your palace.
pub fn click_square(tab: BrowserTab, x: Int, y: Int) {
  point_at_square(tab, "Your palace", x, y)
  tab.pointer_down()
  tab.pointer_up()
}

pub fn press_keys(tab: BrowserTab, keys: Str) {
  for key in keys.words() { tab.press(key) }
}

pub fn place_giraffe(tab: BrowserTab) { press_keys(tab, "left up enter") }

pub fn heading(tab: BrowserTab) -> Text { tab.texts(css(".desk h2")).join("") }
pub fn status(tab: BrowserTab) -> Text { tab.texts(css(".desk [role=status]")).join("") }
pub fn held(tab: BrowserTab) -> Text { tab.name_of(css(".held")) }

pub fn begin_match(tab: BrowserTab, choices: [Str]) {
  tab.click("New match")
  for choice in choices { tab.click(choice) }
  tab.click("Begin")
}

// Whether New match says that it would end the match.
pub fn is_warned(tab: BrowserTab) -> Bool {
  tab.click("New match")
  has_warning = tab.is_visible("This ends the match that you’re playing.")
  tab.click("Cancel")
  has_warning
}

pub fn send(tab: BrowserTab, card: Str) {
  tab.click(card)
  tab.click("Send it")
}

// The names on the cards that say this, such as "sold out".
pub fn cards_saying(tab: BrowserTab, words: Str) -> List<Text> {
  reasons = tab.texts(css(".gone i"))
  var found = List<Text>()
  for i, name in tab.texts(css(".gone .caption")) {
    if reasons[i] == words { found.push(name) }
  }

  found
}
