// The rough list of what's in the kitchen.
import locale
import ../plan/supply { Supply }
import ../plan/writing { write_kitchen }
import ../reading/days { write_date }
import ../reading/kitchen { Problem }
import ../rules/wording { describe }
import ../state
import ./bought_list { BoughtList }
import ./frozen_list { FrozenList }
import ./note { DateTag, Note, ProblemNote }
import ./notepad { Notepad }

const hint =
  "Be as rough as you like:\nsome rice\nhalf a bag of spinach, by Tue\n\nFreezer\n1 lb ground beef"

pub view KitchenPad() {
  fn set_text(text: Text) {
    calendar = state.calendar_now()
    state.write("kitchen", it => write_kitchen(edit it, text, calendar))
  }

  <section class="sheet kitchen" aria-label="The kitchen">
    <header>
      <div>
        <p class="eyebrow">"Cupboards, fridge and freezer"</p>
        <h2>"What's in the kitchen"</h2>
      </div>
      if state.week.has_list() { <ListDate/> }
    </header>
    <Notepad
      label="What's in the kitchen"
      text={state.week.kitchen}
      placeholder={hint}
      on.input={set_text(value)}
    >
      view margin(line) {
        for supply in state.inputs.supplies.filter(it => it.item.line == line and it.is_listed())
            key supply.item.key {
          <SupplyNote supply={supply}/>
        }
        for i, (at, problem) in state.inputs.kitchen.left_out key i {
          if at == line { <ProblemNote text={explain(problem)}/> }
        }
      }
    </Notepad>
    <BoughtList/>
    <FrozenList/>
  </section>
}

view ListDate() {
  fn count_from_today() {
    calendar = state.calendar_now()
    state.change(it => if it.record is none { it.calendar.today = calendar.today })
  }

  day = state.week.calendar.today
  weekday = locale.date(day, style: :short_weekday)

  <small class="muted">
    "Days count from {weekday}, {locale.date(day, style: :month_and_day)}. "
    if day != state.today and state.is_recording {
      "For food bought since, add “bought {write_date(state.today.day_number(), day)}”."
    } else if day != state.today {
      <button class="link" on.click={count_from_today()}>"Count from today"</button>
    }
  </small>
}

view SupplyNote(supply: Supply) {
  amount = supply.amount.map(it => "{describe(it)}{if supply.may_be_more { "+" } else { "" }}")

  <Note food={supply.food} amount={amount} subject={:wording(supply.item.mention)}>
    <DateTag supply={supply}/>
  </Note>
}

table explain(problem: Problem) -> Str {
  :no_food  => "Which food? It's left out"
  :too_much => "Too much, so it's left out"
  :bad_date => "Can't read the date, so it's left out"
  :all_gone => "None left"
}
