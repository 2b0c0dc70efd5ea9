// A game in which two queens exchange awkward presents, until one has no place for the latest.
import widgets/tooltips

import ./state/game
import ./state/keys
import ./views/catalog { Catalog }
import ./views/desk { Desk }
import ./views/guide { Guide }
import ./views/invitation { Invitation }
import ./views/post { Post }
import ./views/realm { Realm }

type Popup = guide | invitation

view Page() {
  var popup: Popup? = none

  <div class="court light" on.keydown={keys.press(event)}>
    <header>
      <hgroup>
        <h1>"With the Queen’s Compliments"</h1>
        <p>"Display every present. Send back something worse."</p>
      </hgroup>
      <div class="row">
        <button on.click={@popup = :guide}>"How to play"</button>
        <button on.click={@popup = :invitation}>"New match"</button>
      </div>
    </header>
    <main>
      <Realm queen={:you}/>
      <Realm queen={:rival}/>
      if game.is_over { <Post/> } else { <Catalog/> }
      <Desk on.play_again={@popup = :invitation}/>
    </main>
    if @popup == :guide { <Guide on.close={@popup = none}/> }
    if @popup == :invitation { <Invitation on.close={@popup = none}/> }
    <tooltips.Tooltips/>
  </div>
}
