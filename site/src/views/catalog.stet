// The open catalog, from which both queens choose.
import ../art/gift_art { GiftPicture }
import ../rules/exchange { Exchange, Queen }
import ../rules/gifts { Gift }
import ../state/advice
import ../state/selection
import ../state/game
import ../words/demands
import ../words/names
import ./traits { DemandEmblem, HabitEmblem }

pub view Catalog() {
  <section class="catalog" id="catalog" class.open={game.is_your_choice}>
    <header>
      <h2>"The catalog"</h2>
      if advice.is_on {
        <p>
          "Places left in "
          <b class="count you">"your palace"</b>
          " and in "
          <b class="count rival">"hers"</b>
        </p>
      }
      <label>
        <input
          type="checkbox"
          role="switch"
          checked={advice.is_on}
          on.change={advice.switch(checked)}
        />
        "Chamberlain’s advice"
      </label>
    </header>
    <div class="entries" role="radiogroup" aria-label="Gift to send">
      for gift in Gift.all { <Entry gift={gift}/> }
    </div>
  </section>
}

// Why a gift isn't in the catalog, or none if it is.
fn absence_of(gift: Gift, exchange: Exchange) -> Text? {
  if exchange.deal.heirloom()?.gift == gift { return "heirloom" }
  if exchange.deal.sold_out.has(gift) { return "sold out" }
  recipient = try exchange.recipient_of(gift)
  if recipient == :you { "sent to you" } else { "sent to her" }
}

view Entry(gift: Gift) {
  live absence = absence_of(gift, game.exchange)

  <label
    class="entry"
    id="entry-{gift.name}"
    class.gone={@absence is not none}
    class.heirloom={game.exchange.deal.heirloom()?.gift == gift}
    data-tip={demands.summary(gift)}
  >
    <input
      type="radio"
      name="gift"
      aria-label={names.title(gift)}
      aria-description={demands.summary(gift)}
      checked={selection.gift == gift}
      disabled={@absence is not none or not game.is_your_choice}
      on.change={
        selection.pick(gift)

        // The browser would leave the card under the desk.
        Window.scroll_into_view("entry-{gift.name}")
      }
    />
    <GiftPicture gift={gift}/>
    <span class="caption">{names.title(gift)}</span>
    <span class="emblems">
      if @absence is some(reason) {
        <i>{reason}</i>
      } else {
        for demand in gift.demands { <DemandEmblem demand={demand}/> }
        for habit in gift.habits { <HabitEmblem habit={habit}/> }
      }
    </span>
    if advice.is_on {
      <span class="counts">
        <Count gift={gift} queen={:you}/><Count gift={gift} queen={:rival}/>
      </span>
    }
  </label>
}

view Count(gift: Gift, queen: Queen) {
  count = advice.places(queen, gift) else return

  <b
    class="count {queen.name}"
    class.scarce={advice.is_scarce(queen, gift)}
    class.nowhere={count == 0}
  >
    {count}
  </b>
}
