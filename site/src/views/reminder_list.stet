// The week's thawing reminders, day by day.
import browser
import icons { Icon }
import ../plan/calendar_file { Event, calendar_file }
import ../plan/reminders { Reminder }
import ../plan/thawing { can_tick, toggle_thawing }
import ../state
import ./labels { date_of, day_name, dinner_on, quantity_of }

pub view ReminderList() {
  <section class="sheet reminders" aria-label="Reminders">
    <header>
      <div>
        <p class="eyebrow">"Ahead of time"</p>
        <h2>"Thawing reminders"</h2>
      </div>
      if not state.still_to_do.is_empty() {
        <button class="small screen-only" on.click={download()}>
          <Icon name={icons.calendar_plus}/>
          "Add to calendar"
        </button>
      }
    </header>
    if state.reminders.is_empty() {
      <p class="nothing">
        if state.is_recording {
          "Nothing has to be thawed for the rest of the week."
        } else {
          "Nothing has to be thawed this week."
        }
      </p>
    }
    <ul class="agenda">
      for i, reminder in state.reminders key i {
        <li>
          <span class="when {if reminder.chore == :buy { "have" } else { "frozen" }}">
            {day_name(reminder.day, is_short: true)}
          </span>
          " "
          <div><b>{instruction(reminder)}</b> " " <small>{occasion(reminder)}</small></div>
          <span class="food-icon" aria-hidden="true">{reminder.food.icon}</span>
          if can_tick(reminder, state.week, state.today.day_number()) {
            <label class="done">
              <input
                type="checkbox"
                aria-label="Done: {instruction(reminder)}, {occasion(reminder)}"
                checked={reminder.done_as is not none}
                on.change={toggle(reminder)}
              />
              "Done"
            </label>
          }
        </li>
      }
    </ul>
  </section>
}

fn toggle(reminder: Reminder) {
  today = state.today.day_number()
  state.change(it => toggle_thawing(edit it, reminder, today))
}

fn instruction(reminder: Reminder) -> Text {
  what = quantity_of(reminder.amount, reminder.food)
  match reminder.chore {
    :freeze => "Freeze {what} when you get home"
    :buy => "Buy the {reminder.food.name} fresh"
    :thaw_quickly => "Thaw {what} in cold water"
    :take_out => "Take {what} out of the freezer"
    :thaw => "Move {what} from the freezer to the fridge"
  }
}

fn occasion(reminder: Reminder) -> Text { "for {dinner_on(reminder.night)}" }

fn download() {
  events = state.still_to_do.map(reminder => Event {
    day: date_of(reminder.day),
    hour: if reminder.chore == :thaw { 18 } else { 12 },
    summary: "{instruction(reminder)}, {occasion(reminder)}",
  })

  Files.download(File([calendar_file(events, Clock.now())], "dinner-reminders.ics"))
}
