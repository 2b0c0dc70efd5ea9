// Copying a link for a friend, and asking before a friend's link ends your match.
import browser
import widgets/dialog { Dialog }
import widgets/toasts

import ../rules/choices { Choices }
import ../state/address
import ../state/copier { Copier }
import ../state/game
import ../words/names

pub view CopyLink() {
  var uncopied: Text? = none

  action copy_link() {
    skip if running

    link = address.link_to_match()
    if await Copier.write(link) is :copied {
      toasts.show("Link copied.", kind: :success)
    } else {
      @uncopied = link
    }
  }

  <button on.click={copy_link()}>"Copy link"</button>
  if @uncopied is some(link) { <ByHand link={link} on.close={@uncopied = none}/> }
}

// The link starts out selected, since the keys alone couldn't select it.
view ByHand(link: Str, on.close) {
  <Dialog class="sharing" aria-label="A link to this match" on.close={on.close()}>
    <h2>"A link to this match"</h2>
    <p>"Your browser wouldn’t copy it, so please copy it by hand."</p>
    <p id="link" tabindex="0" autofocus on.focus={select_link()}>{link}</p>
    <footer><button class="primary" on.click={on.close()}>"Close"</button></footer>
  </Dialog>
}

fn select_link() {
  link = document.get_element_by_id("link") else return
  document.get_selection()?.select_all_children(link)
}

pub view Offer(choices: Choices) {
  deal = if choices.season is some(season) { "Season {season}" } else { "Classic" }
  rival = names.queen_name(:rival, choices.rival)
  sender = if choices.first_sender == :you { "You send" } else { "She sends" }

  <Dialog class="sharing" aria-label="Begin the link’s match?" on.close={address.drop_link()}>
    <h2>"Begin the link’s match?"</h2>
    <p>"{deal}, {names.plan_name(choices.plan)}, against Queen {rival}. {sender} first."</p>
    if game.is_under_way {
      <p role="alert"><b>"This ends the match that you’re playing."</b></p>
    }
    <footer>
      <button autofocus on.click={address.drop_link()}>"Keep my match"</button>
      <button class="primary" on.click={address.accept_offer()}>"Begin"</button>
    </footer>
  </Dialog>
}
