// What a margin says about one food on a line. Pressing it opens that food, to correct it.
import ../foods/food { Food }
import ./food_dialog { Subject }

pub view Note(food: Food, amount: Str?, subject: Subject, children: view()) {
  <button class="plain note" aria-haspopup="dialog" on.click={food_dialog.open(subject)}>
    <span class="food-icon" aria-hidden="true">"{food.icon} "</span>
    <b>{food.name}</b>
    if amount is some(text) { <span class="muted">" {text}"</span> }
    " "
    children()
  </button>
}

pub view ProblemNote(text: Str) { <span class="note problem">{text}</span> }
