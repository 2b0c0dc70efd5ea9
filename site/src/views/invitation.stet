// The dialog that starts a new match.
import icons { Icon }
import widgets/dialog { Dialog }

import ../art/cameo { Cameo }
import ../art/room { Door, Room }
import ../rules/exchange { Queen }
import ../rules/plans { Plan }
import ../rules/rival { Rival }
import ../state/game
import ../state/honors
import ../words/names

pub view Invitation(on.close) {
  var rival = game.record.rival
  var plan = game.record.plan
  var first_sender = game.record.first_sender

  <Dialog class="invitation" aria-label="A new match" on.close={on.close()}>
    <form on.submit={if game.begin(@plan, @rival, @first_sender) { on.close() }}>
      <h2>"A new match"</h2>
      <div class="options" role="radiogroup" aria-label="Rival">
        for option in Rival.all { <RivalOption rival={option} chosen={edit @rival}/> }
      </div>
      <div class="options" role="radiogroup" aria-label="Floor plan">
        for option in Plan.all {
          <PlanOption plan={option} rival={@rival} chosen={edit @plan}/>
        }
      </div>
      <div class="options" role="radiogroup" aria-label="Who sends first">
        <b class="question">"Who sends first"</b>
        <SenderOption queen={:rival} chosen={edit @first_sender}/>
        <SenderOption queen={:you} chosen={edit @first_sender}/>
      </div>
      <footer>
        if game.is_under_way {
          <small role="alert">"This ends the match that you’re playing."</small>
        }
        <button type="button" on.click={on.close()}>"Cancel"</button>
        <button class="primary">"Begin"</button>
      </footer>
    </form>
  </Dialog>
}

view RivalOption(rival: Rival, edit chosen: Rival) {
  live name = names.queen_name(:rival, rival)

  <label>
    <input
      type="radio"
      name="rival"
      aria-label={@name}
      checked={@chosen == rival}
      on.change={@chosen = rival}
    />
    <Cameo queen={:rival} rival={rival} mood={if @chosen == rival { :smug } else { :serene }}/>
    <b>{@name}</b>
    <small>{names.reputation(rival)}</small>
  </label>
}

view PlanOption(plan: Plan, rival: Rival, edit chosen: Plan) {
  <label>
    <input
      type="radio"
      name="plan"
      aria-label={names.plan_name(plan)}
      checked={@chosen == plan}
      on.change={@chosen = plan}
    />
    <svg class="plan" viewBox={room.view_box} aria-hidden="true">
      <Room plan={plan}/><Door plan={plan}/>
    </svg>
    <b>{names.plan_name(plan)}</b>
    if honors.has_beaten(rival, plan) {
      <small class="honor {plan.name}"><Icon name={icons.crown}/>" Won"</small>
    }
  </label>
}

view SenderOption(queen: Queen, edit chosen: Queen) {
  <label>
    <input type="radio" name="first-sender" checked={@chosen == queen} on.change={@chosen = queen}/>
    <b>
      if queen == :you { "You send first" } else { "She sends first" }
    </b>
  </label>
}
