// What the desk shows once a queen has lost, which is why every position and rotation fails.
import icons { Icon }

import ../art/gift_art { GiftPicture }
import ../rules/exchange { Queen }
import ../rules/faults { Finding }
import ../rules/gifts { Gift }
import ../state/aim
import ../state/inquest
import ../words/demands
import ../words/names

pub view Verdict(loser: Queen, gift: Gift) {
  <hgroup role="alert">
    <h2>
      if loser == :you { "Disgrace!" } else { "Triumph!" }
    </h2>
    <p>
      "{if loser == :you { "You have" } else { "She has" }} no place for the {names.noun(gift)}."
    </p>
  </hgroup>
  <div class="last-straw"><GiftPicture gift={gift}/></div>
  <div class="findings">
    <p>"All {inquest.attempts.size} positions and rotations fail:"</p>
    for finding in inquest.findings { <Reason finding={finding} gift={gift}/> }
  </div>
  <Stepper/>
  <p role="status" class="refused" aria-live={if inquest.is_parading { "off" } else { "polite" }}>
    if aim.objection is some(objection) { {demands.explain(objection, gift)} }
  </p>
}

view Reason(finding: Finding, gift: Gift) {
  <button
    class="plain reason {finding.fault.name}"
    aria-pressed={aim.attempt is some(attempt) and finding.attempts.has(attempt)}
    on.click={inquest.show(finding.attempts[0])}
  >
    <span class="share" style.width="{finding.attempts.size * 100 / inquest.attempts.size}%"></span>
    <b>{finding.attempts.size}</b>
    " {demands.fault_label(finding.fault, gift)}"
  </button>
}

view Stepper() {
  <div class="stepper">
    <button
      class="icon small"
      aria-label={if inquest.is_parading { "Pause" } else { "Try each in turn" }}
      on.click={inquest.pause_or_resume()}
    >
      <Icon name={if inquest.is_parading { icons.pause } else { icons.play }}/>
    </button>
    <input
      type="range"
      aria-label="Attempt"
      min="1"
      max={inquest.attempts.size}
      value={inquest.current + 1}
      on.input={inquest.show(inquest.attempts[value - 1])}
    />
    <small>"{inquest.current + 1} of {inquest.attempts.size}"</small>
  </div>
}
