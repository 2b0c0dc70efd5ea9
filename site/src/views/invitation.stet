// The dialog that starts a new match.
import icons { Icon }
import widgets/dialog { Dialog }

import ../art/cameo { Cameo }
import ../art/room { Door, Room }
import ../rules/choices { Choices }
import ../rules/exchange { Queen }
import ../rules/plans { Plan }
import ../rules/rival { Rival }
import ../rules/seasons { Season, last_season, read_season }
import ../state/game
import ../state/honors
import ../words/names

pub view Invitation(on.close) {
  var rival = game.record.rival
  var plan = game.record.plan
  var first_sender = game.record.first_sender
  var is_season = game.record.season is not none
  var number: Text = game.record.season.map(season => "{season}") else ""
  var was_refused = false

  fn begin() {
    season = if @is_season { read_season(@number) } else { none }
    @was_refused = @is_season and season is none
    if @was_refused {
      Window.focus("season-number")
      Window.scroll_into_view("mistake")
    } else if game.begin(Choices {
      season,
      plan: @plan,
      rival: @rival,
      first_sender: @first_sender,
    }) {
      on.close()
    }
  }

  fn choose(is_wanted: Bool) {
    @is_season = is_wanted
    @was_refused = false
  }

  fn draw() {
    @number = "{draw_season(read_season(@number) else game.record.season)}"
    choose(true)
  }

  <Dialog class="invitation" aria-label="A new match" on.close={on.close()}>
    <form on.submit={begin()}>
      <div class="choices">
        <h2>"A new match"</h2>
        <div class="options" role="radiogroup" aria-label="Rival">
          for option in Rival.all { <RivalOption rival={option} chosen={edit @rival}/> }
        </div>
        <div class="options" role="radiogroup" aria-label="Floor plan">
          for option in Plan.all {
            <PlanOption plan={option} rival={@rival} chosen={edit @plan}/>
          }
        </div>
        <div class="options" role="radiogroup" aria-label="Classic or a season">
          <Choice group="game" is_chosen={not @is_season} on.choose={choose(false)}>
            "Classic"
          </Choice>
          <Choice group="game" is_chosen={@is_season} on.choose={choose(true)}>"Season"</Choice>
          <div class="numbering">
            <input
              id="season-number"
              aria-label="Season number"
              aria-invalid={@was_refused}
              inputmode="numeric"
              autocomplete="off"
              placeholder="1 to {last_season}"
              value={edit @number}
              on.input={choose(true)}
            />
            <button type="button" on.click={draw()}>"Draw"</button>
          </div>
        </div>
        if @was_refused {
          <p class="mistake" id="mistake" role="alert">
            "A season is a whole number from 1 to {last_season}."
          </p>
        }
        <div class="options" role="radiogroup" aria-label="Who sends first">
          for queen in [Queen.rival, Queen.you] {
            <Choice
              group="sender"
              is_chosen={@first_sender == queen}
              on.choose={@first_sender = queen}
            >
              if queen == :you { "You send first" } else { "She sends first" }
            </Choice>
          }
        </div>
      </div>
      <footer>
        if game.is_under_way {
          <small role="alert">"This ends the match that you’re playing."</small>
        }
        <button type="button" on.click={on.close()}>"Cancel"</button>
        <button class="primary">"Begin"</button>
      </footer>
    </form>
  </Dialog>
}

fn draw_season(other_than: Season?) -> Season {
  loop {
    drawn = 1 + Random.below(last_season)
    if drawn != other_than { return drawn }
  }
}

view RivalOption(rival: Rival, edit chosen: Rival) {
  live name = names.queen_name(:rival, rival)

  <label>
    <input
      type="radio"
      name="rival"
      aria-label={@name}
      checked={@chosen == rival}
      autofocus={@chosen == rival}
      on.change={@chosen = rival}
    />
    <Cameo queen={:rival} rival={rival} mood={if @chosen == rival { :smug } else { :serene }}/>
    <b>{@name}</b>
    <small>{names.reputation(rival)}</small>
  </label>
}

view PlanOption(plan: Plan, rival: Rival, edit chosen: Plan) {
  <label>
    <input
      type="radio"
      name="plan"
      aria-label={names.plan_name(plan)}
      checked={@chosen == plan}
      on.change={@chosen = plan}
    />
    <svg class="plan" viewBox={room.view_box} aria-hidden="true">
      <Room plan={plan}/><Door plan={plan}/>
    </svg>
    <b>{names.plan_name(plan)}</b>
    if honors.has_beaten(rival, plan) {
      <small class="honor {plan.name}"><Icon name={icons.crown}/>" Won"</small>
    }
  </label>
}

view Choice(group: Literal, is_chosen: Bool, children: view(), on.choose) {
  <label>
    <input type="radio" name={group} checked={is_chosen} on.change={on.choose()}/>
    <b>children()</b>
  </label>
}
