// What will spoil unused, and what could be done about it.
import ../plan/freezing { entry_to_freeze, freeze }
import ../plan/holdings { Holding }
import ../rules/wording { describe }
import ../state
import ./labels { capitalized, day_name, night_name, roughly }

pub view SpoilList() {
  <section class="sheet spoiling" aria-label="Will spoil unused">
    <header>
      <div>
        <p class="eyebrow">"Eat it, freeze it or lose it"</p>
        <h2>"Will spoil unused"</h2>
      </div>
    </header>
    if state.spoiling.is_empty() { <p class="nothing">"Nothing goes to waste this week."</p> }
    <ul class="agenda" tabindex="-1">
      for i, holding in state.spoiling key i {
        <li>
          <span class="when buy">{day_name(holding.fresh_until, is_short: true)}</span>
          " "
          <div>
            <b>"{capitalized(holding.food.name)}: {how_much(holding)}"</b>
            " "
            <small>{remarks(holding).join(" ")}</small>
          </div>
          <span class="food-icon" aria-hidden="true">{holding.food.icon}</span>
          if entry_to_freeze(holding, state.week, state.today.day_number()) is some(entry) {
            // The key keeps a second press from freezing the row that takes this one's place.
            <button
              key={entry}
              class="screen-only"
              aria-label="Freeze it: {holding.food.name}, {how_much(holding)}"
              on.click={freeze_today(entry)}
            >
              "Freeze it"
            </button>
          }
        </li>
      }
    </ul>
  </section>
}

fn freeze_today(entry: Text) {
  today = state.today.day_number()
  state.change(it => freeze(edit it, entry, today))
}

fn how_much(holding: Holding) -> Text {
  if not holding.may_be_more { return roughly(holding.left) }
  holding.as_listed.map(describe) else "whatever is left"
}

fn remarks(holding: Holding) -> List<Text> {
  if holding.fresh_until < state.inputs.progress.shop_day {
    return ["It's past its date before the week begins."]
  }

  if holding.fresh_until < state.inputs.progress.buy_day { return ["It's past its date."] }

  var said = List<Text>()
  to_come = holding.wanted_on.filter(night => not state.inputs.progress.is_over(night))
  in_time = to_come.first_where(night => state.week.day_of(night) <= holding.fresh_until)
  too_late = to_come.first_where(night => state.week.day_of(night) > holding.fresh_until)
  was_frozen_from =
    holding.origin is :kitchen(supply) and supply.fate() is :part_frozen | :all_frozen
  if holding.bought_on() is not none and (holding.is_used or was_frozen_from) {
    said.push("That's what's spare from the shopping.")
  } else if holding.may_be_more and in_time is some(night) {
    said.push("Use it first on {night_name(night)}.")
  } else if too_late is some(night) {
    said.push("It won't last until {night_name(night)}'s dinner.")
  } else {
    said.push(
      if holding.wanted_on.is_empty() {
        "No dinner uses it."
      } else {
        "The dinners don't use it all."
      }
    )
  }

  if holding.can_freeze() { said.push("It can be frozen.") }

  if holding.origin is :kitchen(supply) and supply.is_date_guessed {
    said.push("The date is a guess.")
  }

  said
}
