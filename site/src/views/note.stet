// What a margin says about one food on a line. Pressing it opens that food, to correct it.
import ../foods/food { Food }
import ../plan/supply { Supply }
import ../state
import ./food_dialog { Subject }
import ./labels { day_name, use_by }

pub view Note(food: Food, amount: Str?, subject: Subject, children: view()) {
  <button class="plain note" aria-haspopup="dialog" on.click={food_dialog.open(subject)}>
    <span class="food-icon" aria-hidden="true">"{food.icon} "</span>
    <b>{food.name}</b>
    if amount is some(text) { <span class="muted">" {text}"</span> }
    " "
    children()
  </button>
}

pub view ProblemNote(text: Str) { <span class="note problem">{text}</span> }

pub view DateTag(supply: Supply) {
  if supply.fate() == :all_frozen {
    <span class="tag frozen">"frozen"</span>
  } else if supply.use_by < state.inputs.progress.buy_day {
    <span class="tag buy">"past {day_name(supply.use_by)}"</span>
  } else if use_by(supply) is some(date) {
    <span class="tag part">{date}</span>
  } else if supply.item.is_frozen {
    <span class="tag frozen">
      match supply.fate() {
        :all_thawed => "thawed"
        :part_thawed => "part thawed"
        else => "frozen"
      }
    </span>
  }
}
