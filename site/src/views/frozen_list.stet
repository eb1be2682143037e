// What "Freeze it" has put in the freezer this week, which is kept apart from the kitchen's text.
import ../plan/freezing { take_freezing_back }
import ../state
import ./labels { capitalized, day_name, roughly }

pub view FrozenList() {
  supplies = state.inputs.supplies.filter(it => it.source is :frozen_this_week(_, _))

  if supplies.is_empty() { return }
  <h3 class="eyebrow">"Frozen this week"</h3>
  <ul class="agenda freezings" tabindex="-1">
    for supply in supplies key supply.item.key {
      :frozen_this_week(_, press) = supply.source else continue
      (name, amount) = (supply.food.name, roughly(press.amount))
      <li>
        <span class="food-icon" aria-hidden="true">{supply.food.icon}</span>
        <div>
          <b>"{capitalized(name)}: {amount}"</b>
          ", "
          <span class="day">"frozen {day_name(supply.since, is_short: true)}"</span>
        </div>
        <button aria-label="Take back freezing the {name}, {amount}" on.click={take_back(press.id)}>
          "Take back"
        </button>
      </li>
    }
  </ul>
}

fn take_back(id: Int) { state.change(it => take_freezing_back(edit it, id)) }
