// The week that's saved in this browser, and all that follows from it. Every change goes through
// `change` or `write`.
import locale
import storage
import time
import extra/undo
import ./foods/food { Food }
import ./plan/example { example_week }
import ./plan/following { read_week_on }
import ./plan/holdings
import ./plan/lookalikes
import ./plan/plan { Plan }
import ./plan/questions
import ./plan/swaps
import ./plan/trades { best_trade }
import ./plan/week { Week }
import ./plan/writing { keep_keys }
import ./reading/days { Calendar }

var first_week = example_week(calendar_now())
pub var today = calendar_now().today
var history = undo.History<Week>.new(max_steps: 100)

// The field that was last typed in. A run of typing in one field is undone as one step.
var typing_in: Text? = none

live store = storage.slot("week", @first_week, on.outside_change: forget_history())

pub live week = @store.value
pub live is_recording = @week.record is not none
pub live inputs = read_week_on(@week, @today.day_number())
live plan = Plan(@inputs)
pub live accounts = @plan.accounts
pub live servings = @plan.servings
pub live purchases = @plan.purchases
pub live questions = questions.questions(@accounts)
pub live swaps = swaps.swaps(@inputs, @accounts, @week.declined)
pub live lookalikes = lookalikes.lookalikes(@inputs, @accounts, @week.declined)
pub live trade = best_trade(@week, @inputs, @accounts)

pub live decision_count = @lookalikes.size
  + @questions.size
  + @swaps.size
  + if @trade is none { 0 } else { 1 }

pub live reminders = @plan.reminders
pub live still_to_do = @reminders.filter(it => it.done_as is none)
pub live holdings = holdings.holdings(@accounts)
pub live spoiling = holdings.spoiling(@holdings, @week.last_day())
pub live can_undo = @history.can_undo()
pub live can_redo = @history.can_redo()

// Whether an answer that's still to come could change how much of this food there is to buy.
pub fn is_in_question(food: Food) -> Bool { @questions.any(it => it.supply.food.id == food.id) }

pub fn calendar_now() -> Calendar {
  now = Clock.now()
  Calendar {
    today: locale.local_date(now) else time.date(now),
    is_month_first: locale.is_month_first(),
  }
}

// The page may be left open on the kitchen counter all week. Every zone's midnight is on a quarter
// hour.
task follow_the_date {
  loop {
    await sleep(15m - Duration.from_ms(Clock.now().ms().floor_mod(15m.ms())))
    @today = calendar_now().today
  }
}

// A phone's timers stop while it's in a pocket.
task catch_up_with_the_date {
  loop {
    await Window.wait_for(["visibilitychange", "focus"])
    @today = calendar_now().today
  }
}

pub fn change(make_change: pure fn(edit Week)) {
  @typing_in = none
  (before, day) = (copy @week, @today.day_number())
  @store.change(it => it.change(changed => {
    make_change(edit changed)
    keep_keys(edit changed, day)
  }))

  if @week != before { @history.record(before) }
}

pub fn write(field: Str, make_change: pure fn(edit Week)) {
  if @typing_in != field { @history.record(@week) }
  @typing_in = field
  @store.change(it => {
    it.change(make_change)
    it.is_example = false
  })
}

pub fn undo() {
  var restored = copy @week
  if @history.undo(edit restored) { @store.set(restored) }
  @typing_in = none
}

pub fn redo() {
  var restored = copy @week
  if @history.redo(edit restored) { @store.set(restored) }
  @typing_in = none
}

// Otherwise Undo would erase what was done in another tab.
fn forget_history() {
  @history.clear()
  @typing_in = none
}
