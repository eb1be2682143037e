// The band along the top, and the ways to begin another week.
import icons { Icon }
import time { Date }
import widgets/dialog
import widgets/menus
import ../plan/example { example_week }
import ../plan/next_week { next_week }
import ../plan/week { Week }
import ../state
import ./steps

pub view Masthead() {
  fn set_shopping_day(day: Date) {
    state.write("shopping day", it => if it.record is none { it.shop_on = day })
  }

  <header class="masthead">
    <div>
      <h1>"Dinners " <em>"against"</em> " the Pantry"</h1>
      <p>"Use up what you have, oldest first, and buy only what's missing."</p>
    </div>
    <div class="tools">
      <label>
        <span>"Shopping day"</span>
        <input
          type="date"
          value={state.week.shop_on}
          disabled={state.is_recording}
          on.input={set_shopping_day(value)}
        />
      </label>
      <button
        class="icon"
        aria-label="Undo"
        data-tip="Undo"
        disabled={not state.can_undo}
        on.click={state.undo()}
      >
        <Icon name={icons.undo_2}/>
      </button>
      <button
        class="icon"
        aria-label="Redo"
        data-tip="Redo"
        disabled={not state.can_redo}
        on.click={state.redo()}
      >
        <Icon name={icons.redo_2}/>
      </button>
      <menus.Menu>
        view label() { "New week" }
        <menus.MenuItem on.click={carry_over()}>"Carry over what's left"</menus.MenuItem>
        <menus.MenuItem on.click={start_blank()}>"Start with empty lists"</menus.MenuItem>
        <menus.MenuItem on.click={show_example()}>"Show the example"</menus.MenuItem>
      </menus.Menu>
    </div>
  </header>
}

pub view Notice() {
  if state.week.is_example {
    <aside class="notice screen-only">
      <p>"This is an example week. Look through the three steps, or clear it for your own."</p>
      <button class="primary small" on.click={start_blank()}>"Start my own week"</button>
    </aside>
  } else if state.today.day_number() > state.week.last_day() {
    <aside class="notice screen-only">
      <p>"This week is over. What's left of it can be the start of your next kitchen list."</p>
      <button class="primary small" on.click={carry_over()}>"Start the next week"</button>
    </aside>
  }
}

action carry_over() {
  skip if running

  assumed = if state.is_recording {
    "This goes by what you recorded as bought, and takes unmarked dinners as cooked."
  } else {
    "This takes it that you bought the whole list and cooked every dinner."
  }

  detail = "{assumed} The dinners are cleared, and the kitchen's list is rewritten with what's left and still good."
  if await dialog.confirm("Start the next week?", detail: detail, accept: "Carry over") {
    begin(next_week(state.week, state.holdings, state.calendar_now()))
  }
}

action start_blank() {
  skip if running

  if await may_replace() { begin(state.week.cleared(state.calendar_now())) }
}

action show_example() {
  skip if running

  if await may_replace() {
    week = example_week(state.calendar_now())
    begin(Week { ..week, pairings: state.week.pairings, measures: state.week.measures })
  }
}

// Undo would bring the lists back, but not after a reload.
fn may_replace() -> Bool {
  is_blank = state.week.kitchen.is_blank() and not state.week.dinners.any(it => it.is_planned())
  if not state.is_recording and (state.week.is_example or is_blank) { return true }
  await dialog.confirm(
    "Clear your dinners and your kitchen's list?",
    accept: "Clear them",
    is_destructive: true,
  )
}

fn begin(week: Week) {
  require week.record is none

  state.change(it => it = copy week)
  steps.restart()
}
