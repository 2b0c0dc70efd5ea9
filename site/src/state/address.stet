// The page's address: the link to this match, and the link that the page was opened by.
import browser
import router
import widgets/toasts

import ../rules/choices { Choices }
import ../rules/links
import ./game
import ./honors

fn own_address() -> Text { "{window.location.origin}{window.location.pathname}" }

pub fn link_to_match() -> Text { "{own_address()}?{links.query_for(game.record.choices())}" }

// A link's match waits here for your answer, if beginning it would end one that's under way.
pub var offer: Choices? = none

task open_link {
  match links.read(window.location.search.strip_prefix("?") else "") {
    :no_link => {}
    :unreadable => {
      toasts.show("That link can’t be read.", kind: :error, duration: 0s)
      drop_link()
    }
    :link(choices) => {
      // The saved match may be replaced before any other task has seen it.
      honors.note_any_victory()
      @offer = choices
      if not game.is_under_way { accept_offer() }
    }
  }
}

pub fn accept_offer() {
  if @offer is some(choices) and game.begin(choices) { drop_link() }
}

// If the link stayed in the address, a reload would open it again.
pub fn drop_link() {
  @offer = none
  router.replace(safe_href(own_address()) else panic("the page has an address"))
}
