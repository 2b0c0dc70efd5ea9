// The open catalog, from which both queens choose.
import ../art/gift_art { GiftPicture }
import ../rules/gifts { Gift }
import ../state/choice
import ../state/game
import ../words/demands
import ../words/names
import ./traits { DemandEmblem, HabitEmblem }

pub view Catalog() {
  <section class="catalog" id="catalog" class.open={game.is_your_choice}>
    <header><h2>"The catalog"</h2></header>
    <div class="entries" role="radiogroup" aria-label="Gift to send">
      for gift in Gift.all { <Entry gift={gift}/> }
    </div>
  </section>
}

view Entry(gift: Gift) {
  live recipient = game.exchange.recipient_of(gift)

  <label
    class="entry"
    id="entry-{gift.name}"
    class.gone={@recipient is not none}
    data-tip={demands.summary(gift)}
  >
    <input
      type="radio"
      name="gift"
      aria-label={names.title(gift)}
      aria-description={demands.summary(gift)}
      checked={choice.gift == gift}
      disabled={@recipient is not none or not game.is_your_choice}
      on.change={choice.pick(gift)}
    />
    <GiftPicture gift={gift}/>
    <span class="caption">{names.title(gift)}</span>
    <span class="emblems">
      if @recipient is some(queen) {
        <i>
          if queen == :you { "sent to you" } else { "sent to her" }
        </i>
      } else {
        for demand in gift.demands { <DemandEmblem demand={demand}/> }
        for habit in gift.habits { <HabitEmblem habit={habit}/> }
      }
    </span>
  </label>
}
