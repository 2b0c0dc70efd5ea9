// A game in which two queens exchange awkward presents, until one has no place for the latest.
import widgets/toasts
import widgets/tooltips

import ./layouts
import ./state/address
import ./state/copier { BrowserCopier, Copier }
import ./state/game
import ./state/keys
import ./state/rivals_turn  // Nothing calls this. Its task starts with the page.
import ./views/catalog { Catalog }
import ./views/desk { Desk }
import ./views/guide { Guide }
import ./views/invitation { Invitation }
import ./views/post { Post }
import ./views/realm { Realm }
import ./views/sharing { CopyLink, Offer }

with Copier = BrowserCopier {}

// This is long enough to see a gift land.
const time_to_settle = 500ms

type Popup = guide | invitation

live scene_of_action: HtmlName = if game.is_your_choice {
  "catalog"
} else {
  layouts.floor_id(game.exchange.turn)
}

// A window may not show everything at once, so it scrolls to where the next thing happens. With the
// desk between the palaces, the catalog is just below them, and it's left to you to go there.
task follow_the_action {
  restart on @scene_of_action, game.delivery

  if layouts.is_desk_between() and game.is_your_choice { return }
  await sleep(time_to_settle)
  Window.scroll_into_view(@scene_of_action)
}

view Page() {
  var popup: Popup? = none

  <div class="court light" on.keydown={keys.press(event)}>
    <header>
      <hgroup>
        <h1>"With the Queen’s Compliments"</h1>
        <p>"Display every present. Send back something worse."</p>
      </hgroup>
      <div class="row">
        if game.record.season is some(season) { <b class="season">"Season {season}"</b> }
        <button on.click={@popup = :guide}>"How to play"</button>
        <button on.click={@popup = :invitation}>"New match"</button>
        <CopyLink/>
      </div>
    </header>
    <main>
      <Realm queen={:you}/>
      <Realm queen={:rival}/>
      if game.is_over { <Post/> } else { <Catalog/> }
      <Desk on.play_again={@popup = :invitation}/>
    </main>
    if @popup == :guide { <Guide on.close={@popup = none}/> }
    if @popup == :invitation { <Invitation on.close={@popup = none}/> }
    if address.offer is some(choices) { <Offer choices={choices}/> }
    <toasts.ToastList/>
    <tooltips.Tooltips/>
  </div>
}
