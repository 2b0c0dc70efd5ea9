// The card between the palaces, which shows the present in hand and what to do with it.
import icons { Icon }

import ../art/gift_art { GiftPicture, Parcel }
import ../rules/gifts { Gift }
import ../state/advice
import ../state/aim
import ../state/selection
import ../state/game
import ../words/counsel
import ../words/courtesies
import ../words/demands
import ../words/names
import ./traits { Traits }
import ./verdict { Verdict }

live dangers: List<Gift> = if advice.is_on { advice.shut_out(:you) } else { [] }

pub view Desk(on.play_again) {
  <section
    class="desk paper"
    class.final={game.is_over}
    aria-label="This turn"
    aria-live={if game.is_over { "off" } else { "polite" }}
    tabindex="-1"
  >
    match (game.exchange.turn, game.exchange.phase) {
      (:you, :placing(gift)) => <Placing gift={gift}/>
      (:you, :choosing) => <Choosing/>
      (:rival, :placing(gift)) => <RivalPlacing gift={gift}/>
      (:rival, :choosing) => <RivalChoosing/>
      (loser, :lost(gift)) => <Verdict loser={loser} gift={gift}/>
      (_, :truce) => <Truce/>
    }
    if game.is_over {
      <button class="primary" on.click={on.play_again()}>"Play again"</button>
    }
  </section>
}

view Placing(gift: Gift) {
  <h2>"She has sent you {names.with_article(gift)}"</h2>
  <Present gift={gift}/>
  <p
    role="status"
    class.refused={aim.has_moved and aim.objection is not none}
    class.accepted={aim.can_put_down}
    class.risky={aim.can_put_down and not @dangers.is_empty()}
  >
    if not aim.has_moved {
      "Courtesy forbids refusing. "
      if advice.is_on {
        "Move it to a green dot in your palace."
      } else {
        "Find it a place in your palace."
      }
    } else if aim.objection is some(objection) {
      {demands.explain(objection, gift)}
    } else {
      {counsel.about_placing(@dangers)}
    }
  </p>
  <footer>
    <button aria-label="Turn it" on.click={aim.turn()}>
      <Icon name={icons.rotate_cw}/>"Turn it"<kbd>"R"</kbd>
    </button>
    <button class="primary" disabled={not aim.can_put_down} on.click={aim.put_down()}>
      "Place it here"
    </button>
  </footer>
}

view Choosing() {
  live has_placed = game.exchange.have_you_just_placed()

  <h2>
    if @has_placed { "Return the compliment" } else { "Pay the first compliment" }
  </h2>
  if selection.gift is some(gift) { <Present gift={gift}/> } else { <Wrapped/> }
  <p role="status" class.risky={selection.gift is none and not @dangers.is_empty()}>
    if advice.is_on
        and selection.gift is some(gift)
        and advice.places(:rival, gift) is some(count) {
      {counsel.about_sending(count)}
    } else {
      {counsel.about_choosing(@dangers)}
    }
  </p>
  <footer>
    if @has_placed {
      <button on.click={game.take_back()}><Icon name={icons.undo_2}/>"Place again"</button>
    }
    <button class="primary" disabled={selection.gift is none} on.click={selection.send()}>
      "Send it"
    </button>
  </footer>
}

view RivalPlacing(gift: Gift) {
  <h2>"You have sent her {names.with_article(gift)}"</h2>
  <Present gift={gift}/>
  <p role="status">"She is looking for somewhere to put it…"</p>
}

view RivalChoosing() {
  <h2>"She has found it a place"</h2>
  <Wrapped/>
  <p role="status">"Now she is studying what’s left of your floor…"</p>
}

view Truce() {
  <h2>"An uneasy truce"</h2>
  <Wrapped/>
  <p role="status">"The whole catalog is on display, and nobody has lost."</p>
}

view Wrapped() {
  <div class="present"><Parcel/></div>
}

view Present(gift: Gift) {
  <div class="present" key={gift}>
    <GiftPicture gift={gift}/>
    <q>{courtesies.compliment(gift)}</q>
    <Traits gift={gift}/>
  </div>
}
