// Copying a link to the match, for a friend.
import browser
import widgets/dialog { Dialog }
import widgets/toasts

import ../state/copier { Copier }
import ../state/game

pub view CopyLink() {
  var uncopied: Text? = none

  action copy_link() {
    skip if running

    link = "{window.location.origin}{window.location.pathname}?{game.choices.query()}"
    if await Copier.write(link) is :copied {
      toasts.show("Link copied.", kind: :success)
    } else {
      @uncopied = link
    }
  }

  <button on.click={copy_link()}>"Copy link"</button>
  if @uncopied is some(link) { <ByHand link={link} on.close={@uncopied = none}/> }
}

// The link starts out selected, since the keys alone couldn't select it.
view ByHand(link: Str, on.close) {
  <Dialog class="sharing" aria-label="A link to this match" on.close={on.close()}>
    <h2>"A link to this match"</h2>
    <p>"Your browser wouldn’t copy it, so please copy it by hand."</p>
    <p id="link" tabindex="0" autofocus on.focus={select_link()}>{link}</p>
    <footer><button class="primary" on.click={on.close()}>"Close"</button></footer>
  </Dialog>
}

fn select_link() {
  link = document.get_element_by_id("link") else return
  document.get_selection()?.select_all_children(link)
}
