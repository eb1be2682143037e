// Dinners Against the Pantry: a week's recipes, set against what's already in the kitchen.
import icons { Icon }
import time { Date }
import widgets/toasts
import ./plan/week { Week }
import ./state
import ./views/food_dialog { FoodDialog }
import ./views/steps { Steps }

view Page() {
  <Masthead/>
  <main>
    if state.week.is_example { <ExampleNotice/> }
    <Steps/>
  </main>
  <FoodDialog/>
  <toasts.ToastList/>
}

view Masthead() {
  fn set_shopping_day(day: Date) { state.write("shopping day", it => it.shop_on = day) }

  <header class="masthead">
    <div>
      <h1>"Dinners " <em>"against"</em> " the Pantry"</h1>
      <p>"Use up what you have, oldest first, and buy only what's missing."</p>
    </div>
    <div class="tools screen-only">
      <label>
        "Shopping day"
        <input type="date" value={state.week.shop_on} on.input={set_shopping_day(value)}/>
      </label>
      <button
        class="icon"
        aria-label="Undo"
        title="Undo"
        disabled={not state.can_undo}
        on.click={state.undo()}
      >
        <Icon name={icons.undo_2}/>
      </button>
      <button
        class="icon"
        aria-label="Redo"
        title="Redo"
        disabled={not state.can_redo}
        on.click={state.redo()}
      >
        <Icon name={icons.redo_2}/>
      </button>
    </div>
  </header>
}

view ExampleNotice() {
  fn start_blank() {
    blank = Week.blank(state.calendar_now())
    state.change(it => it = copy blank)
  }

  <aside class="notice screen-only">
    <p>"This is an example week. Change anything to see what happens, or clear it for your own."</p>
    <button class="primary small" on.click={start_blank()}>"Start my own week"</button>
  </aside>
}
