// The dialog that starts a new match.
import icons { Icon }
import widgets/dialog { Dialog }

import ../art/cameo { Cameo }
import ../art/room { Door, Room }
import ../rules/choices { Choices }
import ../rules/exchange { Queen }
import ../rules/plans { Plan }
import ../rules/rival { Rival }
import ../rules/seasons { Season, last_season, read_season }
import ../state/game
import ../state/honors
import ../words/names

pub view Invitation(on.close) {
  // The season that's chosen here is in `entry`, since what's typed may not be one.
  var choices = game.record.choices()
  live entry = season_entry()

  fn begin() {
    if not @entry.validate() { return }
    if game.begin(Choices { ..@choices, season: @entry.season }) { on.close() }
  }

  <Dialog class="invitation" aria-label="A new match" on.close={on.close()}>
    <form on.submit={begin()}>
      <div class="choices">
        <h2>"A new match"</h2>
        <RivalRow chosen={edit @choices.rival}/>
        <PlanRow rival={@choices.rival} chosen={edit @choices.plan}/>
        <SeasonRow entry={@entry}/>
        <SenderRow chosen={edit @choices.first_sender}/>
      </div>
      <footer>
        if game.is_under_way {
          <small role="alert">"This ends the match that you’re playing."</small>
        }
        <button type="button" on.click={on.close()}>"Cancel"</button>
        <button class="primary">"Begin"</button>
      </footer>
    </form>
  </Dialog>
}

view RivalRow(edit chosen: Rival) {
  <div class="options" role="radiogroup" aria-label="Rival">
    for rival in Rival.all {
      name = names.queen_name(:rival, rival)
      is_chosen = @chosen == rival
      <RadioCard
        name="rival"
        aria-label={name}
        checked={is_chosen}
        autofocus={is_chosen}
        on.change={@chosen = rival}
      >
        <Cameo queen={:rival} rival={rival} mood={if is_chosen { :smug } else { :serene }}/>
        <b>{name}</b>
        <small>{names.reputation(rival)}</small>
      </RadioCard>
    }
  </div>
}

view PlanRow(rival: Rival, edit chosen: Plan) {
  <div class="options" role="radiogroup" aria-label="Floor plan">
    for plan in Plan.all {
      name = names.plan_name(plan)
      <RadioCard name="plan" aria-label={name} checked={@chosen == plan} on.change={@chosen = plan}>
        <svg class="plan" viewBox={room.view_box} aria-hidden="true">
          <Room plan={plan}/><Door plan={plan}/>
        </svg>
        <b>{name}</b>
        if honors.has_beaten(rival, plan) {
          <small class="honor {plan.name}"><Icon name={icons.crown}/>" Won"</small>
        }
      </RadioCard>
    }
  </div>
}

view SeasonRow(entry: season_entry) {
  <div class="options" role="radiogroup" aria-label="Classic or a season">
    <RadioCard name="game" checked={entry.is_classic} on.change={entry.choose_classic()}>
      <b>"Classic"</b>
    </RadioCard>
    <RadioCard name="game" checked={not entry.is_classic} on.change={entry.choose_season()}>
      <b>"Season"</b>
    </RadioCard>
    <div class="numbering">
      <input
        id="season-number"
        aria-label="Season number"
        aria-invalid={entry.was_refused}
        inputmode="numeric"
        autocomplete="off"
        placeholder="1 to {last_season}"
        value={entry.number}
        on.input={entry.enter(value)}
      />
      <button type="button" on.click={entry.draw()}>"Draw"</button>
    </div>
  </div>
  if entry.was_refused {
    <p class="mistake" id="mistake" role="alert">
      "A season is a whole number from 1 to {last_season}."
    </p>
  }
}

// What's been chosen and typed in the season's row. It starts as the current match's.
helper season_entry() {
  pub var is_classic = game.record.season is none
  pub var number: Text = game.record.season.map(season => "{season}") else ""
  pub var was_refused = false
  pub live season: Season? = if @is_classic { none } else { read_season(@number) }

  pub fn choose_classic() {
    @is_classic = true
    @was_refused = false
  }

  pub fn choose_season() {
    @is_classic = false
    @was_refused = false
  }

  pub fn enter(text: Str) {
    @number = text
    choose_season()
  }

  pub fn draw() {
    enter("{draw_season(read_season(@number) else game.record.season)}")
  }

  // Returns false, and shows why, if a season is chosen and what's typed isn't one.
  pub fn validate() -> Bool {
    @was_refused = not @is_classic and @season is none
    if @was_refused {
      Window.focus("season-number")
      Window.scroll_into_view("mistake")
    }

    not @was_refused
  }
}

fn draw_season(other_than: Season?) -> Season {
  loop {
    drawn = 1 + Random.below(last_season)
    if drawn != other_than { return drawn }
  }
}

view SenderRow(edit chosen: Queen) {
  <div class="options" role="radiogroup" aria-label="Who sends first">
    for queen in [Queen.rival, Queen.you] {
      <RadioCard name="sender" checked={@chosen == queen} on.change={@chosen = queen}>
        <b>
          if queen == :you { "You send first" } else { "She sends first" }
        </b>
      </RadioCard>
    }
  </div>
}

// The radio button covers its whole card, unseen, and gets the card's attributes.
view RadioCard(children: view(), ...input) {<label><input type="radio" .../>children()</label>}
