// One side of the table: a queen, and her palace.
import ../art/cameo { Cameo, Mood }
import ../rules/exchange { Queen }
import ../rules/survey
import ../state/advice
import ../state/game
import ../words/names
import ./floor { Floor }

pub view Realm(queen: Queen) {
  live palace = game.exchange.palace_of(queen)
  live on_display = @palace.displays.size.with_noun("gift", "gifts")
  live bare = survey.bare_squares(@palace).size

  <section class="realm {queen.name}" class.beaten={game.is_over and game.exchange.turn == queen}>
    <header>
      <Cameo queen={queen} rival={game.record.rival} mood={mood_of(queen)}/>
      <div>
        <h2>
          "Queen {names.queen_name(queen, game.record.rival)}"
          if queen == :you { <small>" (you)"</small> }
        </h2>
        <p>"{@on_display} on display, {@bare} squares bare"</p>
      </div>
    </header>
    <Floor queen={queen}/>
  </section>
}

// A queen's face gives her away, even when the chamberlain has been dismissed.
fn mood_of(queen: Queen) -> Mood {
  match game.exchange.phase {
    :lost(_) => if game.exchange.turn == queen { :aghast } else { :smug }
    _ if advice.is_pressed(queen) => :anxious
    _ if advice.is_pressed(queen.other()) => :smug
    else => :serene
  }
}
