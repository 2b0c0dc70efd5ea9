// The two thank-you letters, which take the catalog's place when the match is over.
import icons { Icon }

import ../rules/exchange { Queen }
import ../state/game
import ../words/letters
import ../words/names

pub view Post() {
  <section class="post" aria-label="Thank-you letters">
    for writer in Queen.all { <Letter writer={writer}/> }
  </section>
}

view Letter(writer: Queen) {
  live letter = letters.letter_from(writer, game.exchange)

  <article class="letter {writer.name}">
    <h2>"My dearest {names.queen_name(writer.other(), game.record.rival)},"</h2>
    <p>{@letter.thanks}</p>
    <p>{@letter.news}</p>
    <footer>
      <span>{@letter.farewell}</span>
      <b>"{names.queen_name(writer, game.record.rival)} R."</b>
      <span class="seal"><Icon name={icons.crown}/></span>
    </footer>
    <Icicles/>
  </article>
}

view Icicles() {
  spikes = List.filled_by(44, i => "l3 {4 + i * i * 7 % 19}L{i * 14 + 9} 3h5").join("")

  <svg class="icicles" viewBox="0 0 616 26" preserveAspectRatio="xMinYMin slice" aria-hidden="true">
    <path d="M0 0V3{spikes}V0z"/>
  </svg>
}
