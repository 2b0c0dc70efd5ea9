// The dialog that explains the game.
import widgets/dialog { Dialog }
import widgets/shortcuts

import ../rules/gifts { Demand, Gift, Habit }
import ../state/keys
import ../words/names
import ./traits { DemandEmblem, HabitEmblem, PathEmblem }

pub view Guide(on.close) {
  <Dialog class="guide" aria-label="The etiquette of gifts" on.close={on.close()}>
    <h2 tabindex="-1" autofocus>"The etiquette of gifts"</h2>
    <p>
      "Each turn, place the present that you’ve received, and send one back from the catalog. "
      "Nothing is sent twice, and every gift on display must go on having all that it demands. "
      <b>"The first queen with no acceptable place for her present loses."</b>
    </p>
    <Demands/>
    <div class="advice">
      <div>
        <p>
          "Click to place a present, and right-click to turn it. With a finger, drag it and use the "
          "buttons. With the keys, Enter places it. A green dot marks where it fits, and a ring "
          "where it would if you turned it."
        </p>
        <p>
          "She always sends the gift that you have fewest places for. You can get rid of it first, by sending it to her."
        </p>
        <Seasons/>
      </div>
      <shortcuts.Sheet commands={keys.all}/>
    </div>
    <footer>
      <Links/>
      <button class="primary" on.click={on.close()}>"Very well"</button>
    </footer>
  </Dialog>
}

view Seasons() {
  <p id="seasons">
    <b>"Seasons. "</b>
    "New match offers Classic, with all twenty gifts, or a season from 1 to 999. In a season, one "
    "gift is the heirloom, which stands in both palaces from the start, never moves, and has its "
    "demands and habits like any other. Four are sold out, and only the other fifteen can be sent. "
    "The same number and floor plan always give the same deal, so a friend can play it too."
  </p>
}

view Links() {
  <p id="links">
    <b>"Links. "</b>
    "Copy link gives you a link for a friend. It opens the start of a match with your season, floor "
    "plan, rival and first sender, and none of your moves. If you send first, so does your friend."
  </p>
}

view Demands() {
  <dl>
    <dt><PathEmblem/>"A path"</dt>
    <dd>
      "Guests must be able to walk from the door to a side of every gift. No step is diagonal. You may cover the carpet if it can go another way. Red stripes mark the floor that would be cut off."
    </dd>
    <dt><DemandEmblem demand={:wall}/>"A wall"</dt>
    <dd>
      "All of its brick edge must be against a wall. Windows and the hearth count."
      <NeededBy demand={:wall}/>
    </dd>
    <dt><DemandEmblem demand={:headroom}/>"The dome"</dt>
    <dd>
      "The giraffe’s head, or the top of the chandelier’s chain, must be on a blue square."
      <NeededBy demand={:headroom}/>
    </dd>
    <dt><DemandEmblem demand={:window}/>"Sunlight"</dt>
    <dd>"Some part of it must be on a yellow square, by a window." <NeededBy demand={:window}/></dd>
    <dt><DemandEmblem demand={:warmth}/>"Warmth"</dt>
    <dd>
      "Some part of it must be on an orange square, by the hearth." <NeededBy demand={:warmth}/>
    </dd>
    <dt><DemandEmblem demand={:cool}/>"Coolness"</dt>
    <dd>"No part of it may be on a yellow or an orange square." <NeededBy demand={:cool}/></dd>
    <dt><DemandEmblem demand={:quiet}/>"Quiet"</dt>
    <dd>
      "No "
      <HabitEmblem habit={:noisy}/>
      " noisy gift may be within two steps of it. Sound goes over other gifts."
      <NeededBy demand={:quiet}/>
      <Culprits habit={:noisy}/>
    </dd>
    <dt><DemandEmblem demand={:safety}/>"Safety"</dt>
    <dd>
      "It’s food, so no " <HabitEmblem habit={:hungry}/> " hungry gift may share a side with it."
      <NeededBy demand={:safety}/>
      <Culprits habit={:hungry}/>
    </dd>
  </dl>
}

// Once a gift has been sent, these lists are how someone without a pointer finds out about it.
view NeededBy(demand: Demand) {
  <small id="needs-{demand.name}">
    "Needed by: {Gift.all.filter(gift => gift.demands.has(demand)).map(names.noun).join(", ")}"
  </small>
}

view Culprits(habit: Habit) {
  culprits = Gift.all.filter(gift => gift.habits.has(habit)).map(names.noun).join(", ")

  <small id="is-{habit.name}">"{names.capitalized(habit.name)}: {culprits}"</small>
}
