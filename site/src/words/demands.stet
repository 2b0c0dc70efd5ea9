// The demands and objections, in words.
import ../rules/faults { Fault }
import ../rules/gifts { Demand, Gift, Habit }
import ../rules/objections { Objection }
import ./names { noun }

pub table demand_label(demand: Demand) -> Str {
  :wall     => "Needs its back to a wall"
  :headroom => "Needs its top under the dome"
  :window   => "Needs a sunlit square"
  :warmth   => "Needs a warm square"
  :cool     => "Needs to be out of sun and warmth"
  :quiet    => "Needs quiet"
  :safety   => "Needs to stay uneaten"
}

pub table habit_label(habit: Habit) -> Str {
  :noisy  => "Is heard two steps away"
  :hungry => "Eats any food beside it"
}

pub fn summary(gift: Gift) -> Text {
  labels = gift.demands.map(demand => demand_label(demand).lower_ascii())
    + gift.habits.map(habit => habit_label(habit).lower_ascii())
  if labels.is_empty() { return "The {noun(gift)} needs only a path from the door." }
  "The {noun(gift)} {labels.join(", and ")}."
}

// Why the gift can't go where it's being held.
pub fn explain(objection: Objection, gift: Gift) -> Text {
  match objection {
    :in_the_wall => "The {noun(gift)} would be in the wall."
    :collides(other) => "The {noun(other)} is in the way."
    :lacks(demand) => "The {noun(gift)} {demand_label(demand).lower_ascii()}."
    :suffers(other, :noisy) => "The {noun(gift)} would hear the {noun(other)}."
    :suffers(other, :hungry) => "The {noun(other)} would eat the {noun(gift)}."
    :disturbs(other, :noisy) => "The {noun(other)} would hear the {noun(gift)}."
    :disturbs(other, :hungry) => "The {noun(gift)} would eat the {noun(other)}."
    :blocks_the_door => "The {noun(gift)} would block the door."
    :cuts_off(stranded) => "There would be no path to the {noun(stranded)}."
  }
}

// This follows the number of positions and rotations that have the fault.
pub fn fault_label(fault: Fault, gift: Gift) -> Str {
  match fault {
    :path => "would leave a gift with no path"
    :noise if gift.habits.has(:noisy) => "would disturb a quiet gift"
    :noise => "would be in earshot of a noise"
    :appetite if gift.habits.has(:hungry) => "would have it eat a gift"
    :appetite => "would get it eaten"
    :room if gift.demands.has(:wall) => "would have no wall behind it"
    :room if gift.demands.has(:headroom) => "would miss the dome"
    :room if gift.demands.has(:window) => "would miss the sunlight"
    :room if gift.demands.has(:warmth) => "would miss the warmth"
    :room => "would be too sunny or warm"
    :overlap => "would be on another gift"
    :wall => "would be in the wall"
  }
}
