// One side of the table: a queen, and her palace.
import ../rules/exchange { Queen }
import ../state/game
import ../words/names
import ./floor { Floor }

pub view Realm(queen: Queen) {
  <section class="realm {queen.name}">
    <header>
      <h2>
        "Queen {names.queen_name(queen, game.record.rival)}"
        if queen == :you { <small>" (you)"</small> }
      </h2>
    </header>
    <Floor queen={queen}/>
  </section>
}
