// The card between the palaces, which shows the present in hand and what to do with it.
import icons { Icon }

import ../art/gift_art { GiftPicture }
import ../rules/gifts { Gift }
import ../state/aim
import ../state/game
import ../words/courtesies
import ../words/demands
import ../words/names
import ./traits { Traits }

pub view Desk() {
  <section class="desk paper" aria-label="This turn" tabindex="-1">
    if game.exchange.phase is :placing(gift) { <Placing gift={gift}/> }
  </section>
}

view Placing(gift: Gift) {
  <h2>"She has sent you {names.with_article(gift)}"</h2>
  <Present gift={gift}/>
  <p
    role="status"
    class.refused={aim.has_moved and aim.objection is not none}
    class.accepted={aim.can_put_down}
  >
    if not aim.has_moved {
      "Courtesy forbids refusing. Find it a place in your palace."
    } else if aim.objection is some(objection) {
      {demands.explain(objection, gift)}
    } else {
      "That will do."
    }
  </p>
  <footer>
    <button aria-label="Turn it" on.click={aim.turn()}>
      <Icon name={icons.rotate_cw}/>"Turn it"<kbd>"R"</kbd>
    </button>
    <button class="primary" disabled={not aim.can_put_down} on.click={aim.put_down()}>
      "Place it here"
    </button>
  </footer>
}

view Present(gift: Gift) {
  <div class="present" key={gift}>
    <GiftPicture gift={gift}/>
    <q>{courtesies.compliment(gift)}</q>
    <Traits gift={gift}/>
  </div>
}
