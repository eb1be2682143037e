// The steps of a Sunday's planning, as tabs.
import json { Json }
import storage
import widgets/tabs
import ../state
import ./decisions { Decisions }
import ./drawdown { Drawdown }
import ./lists { Lists }
import ./reminder_list { ReminderList }
import ./shopping_list { ShoppingList }
import ./spoil_list { SpoilList }

table Step | title: Str {
  paste    | "Paste"
  shop     | "Shop"
  cook     | "Cook"
}

Step is Json

// A phone often reloads the page in the middle of the shop.
live step = storage.slot("step", Step.paste, area: :tab, shows_notice: false)

pub fn restart() { @step.set(:paste) }

fn go_shopping() {
  @step.set(:shop)
  Window.scroll_into_view("steps-top")
}

pub view Steps() {
  <span id="steps-top" class="anchor"></span>
  <tabs.Tabs
    id="steps"
    class="steps"
    aria-label="Steps"
    items={Step.all}
    selected={@step.value}
    on.select={@step.set(value)}
  >
    view label(tab) {
      <span class="step-number" aria-hidden="true">"{Int(tab) + 1}"</span>
      <span class="step-title">{tab.title}</span>
      " "
      (first, second) = summary(tab)
      <span class="step-summary"><span>{first}</span> " " <span>{second}</span></span>
    }
  </tabs.Tabs>
  <tabs.Panel id="steps" class="step">
    match @step.value {
      :paste => {
        <Lists/>
        <footer class="onward">
          <p class="muted">
            "Press a food in a margin to correct its name, its package or its weight."
          </p>
          <button class="primary" on.click={go_shopping()}>"On to the shopping list"</button>
        </footer>
      }
      :shop => <div class="side-by-side"><Decisions/><ShoppingList/></div>
      :cook => {
        <div class="side-by-side"><ReminderList/><SpoilList/></div>
        <Drawdown/>
      }
    }
  </tabs.Panel>
}

fn summary(tab: Step) -> (Text, Text) {
  match tab {
    :paste => (
      state.week.dinners.count(it => it.is_planned()).with_noun("dinner", "dinners"),
      "{state.inputs.supplies.count(it => not it.is_split_off())} in stock",
    )
    :shop => ("{state.decision_count} to decide", "{state.purchases.size} to buy")
    :cook => (
      state.still_to_do.size.with_noun("reminder", "reminders"),
      "{state.spoiling.size} will spoil",
    )
  }
}
