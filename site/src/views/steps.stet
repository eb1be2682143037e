// The steps of a Sunday's planning, as tabs.
import widgets/tabs
import ../state
import ./decisions { Decisions }
import ./drawdown { Drawdown }
import ./lists { Lists }
import ./reminder_list { ReminderList }
import ./shopping_list { ShoppingList }
import ./spoil_list { SpoilList }

table Step | title: Str {
  paste    | "Paste"
  shop     | "Shop"
  cook     | "Cook"
}

var step = Step.paste

pub fn restart() { @step = :paste }

pub view Steps() {
  <tabs.Tabs
    id="steps"
    class="steps"
    aria-label="Steps"
    items={Step.all}
    selected={@step}
    on.select={@step = value}
  >
    view label(tab) {
      <span class="step-number" aria-hidden="true">"{Int(tab) + 1}"</span>
      <span class="step-title">{tab.title}</span>
      " "
      <span class="step-summary">{summary(tab)}</span>
    }
  </tabs.Tabs>
  <tabs.Panel id="steps" class="step">
    match @step {
      :paste => <Lists/>
      :shop => <div class="side-by-side"><Decisions/><ShoppingList/></div>
      :cook => {
        <div class="side-by-side"><ReminderList/><SpoilList/></div>
        <Drawdown/>
      }
    }
  </tabs.Panel>
}

fn summary(tab: Step) -> Text {
  match tab {
    :paste => {
      dinners = state.week.dinners.count(it => it.is_planned()).with_noun("dinner", "dinners")
      "{dinners} · {state.inputs.supplies.size} in the kitchen"
    }
    :shop => "{state.decision_count} to decide · {state.purchases.size} to buy"
    :cook =>
      "{state.reminders.size.with_noun("reminder", "reminders")} · {state.spoiling.size} will spoil"
  }
}
