// A gift's demands and habits, each with its emblem.
import icons { Icon }

import ../rules/gifts { Demand, Gift, Habit }
import ../words/demands

pub view Traits(gift: Gift) {
  <ul class="traits">
    for demand in gift.demands {
      <li><DemandEmblem demand={demand}/>{demands.demand_label(demand)}</li>
    }
    for habit in gift.habits {
      <li><HabitEmblem habit={habit}/>{demands.habit_label(habit)}</li>
    }
    <li><PathEmblem/>"Needs a path from the door"</li>
  </ul>
}

pub view DemandEmblem(demand: Demand) {
  <span class="emblem {demand.name}">
    match demand {
      :wall => <Icon name={icons.brick_wall}/>
      :headroom => <Icon name={icons.arrow_up_to_line}/>
      :window => <Icon name={icons.sun}/>
      :warmth => <Icon name={icons.flame}/>
      :cool => <Icon name={icons.snowflake}/>
      :quiet => <Icon name={icons.volume_off}/>
      :safety => <Icon name={icons.cake_slice}/>
    }
  </span>
}

pub view HabitEmblem(habit: Habit) {
  <span class="emblem {habit.name}">
    match habit {
      :noisy => <Icon name={icons.music}/>
      :hungry => <Icon name={icons.utensils}/>
    }
  </span>
}

pub view PathEmblem() {
  <span class="emblem"><Icon name={icons.footprints}/></span>
}
