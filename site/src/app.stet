import ./art/gift_art { GiftPicture }
import ./rules/gifts { Gift }
import ./words/names

view Page() {
  <main class="row">
    for gift in Gift.all {
      <figure style.width="220px">
        <GiftPicture gift={gift}/><figcaption>{names.title(gift)}</figcaption>
      </figure>
    }
  </main>
}
