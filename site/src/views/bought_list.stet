// What has been bought this week, which is kept apart from the kitchen's own text.
import icons { Icon }
import ../plan/buying { correct_purchase, got_instead, remove_purchase }
import ../plan/record { Bought, Got }
import ../plan/supply { Supply }
import ../rules/wording { describe }
import ../state
import ./labels { capitalized, day_name, explain_refusal, roughly }
import ./note { DateTag }

pub view BoughtList() {
  supplies = state.inputs.supplies.filter(it => it.source is :bought(_))

  if supplies.is_empty() { return }
  <h3 class="eyebrow">"Bought this week"</h3>
  <ul class="agenda bought">
    for supply in supplies key supply.item.key {
      if supply.source is :bought(bought) { <Row bought={bought} supply={supply}/> }
    }
  </ul>
}

// `supply` is what was left fresh.
view Row(bought: Bought, supply: Supply) {
  var is_correcting = false

  fn remove() {
    id = bought.id
    state.change(it => remove_purchase(edit it, id))
  }

  name = supply.food.name

  <li>
    <span class="food-icon" aria-hidden="true">{supply.food.icon}</span>
    <div>
      <b>"{capitalized(name)}: {how_much(bought.got)}"</b>
      " "
      <small>
        "bought {day_name(bought.day, is_short: true)} "
        if supply.fate() != :all_frozen { <DateTag supply={supply}/> }
        if frozen_part(bought, supply) is some(amount) {
          " " <span class="tag frozen">"{amount} frozen"</span>
        }
      </small>
    </div>
    <button
      class="ghost icon small"
      aria-label="Correct the bought {name}"
      aria-expanded={@is_correcting}
      data-tip="Correct the amount"
      on.click={@is_correcting = not @is_correcting}
    >
      <Icon name={icons.pencil}/>
    </button>
    <button
      class="ghost icon small"
      aria-label="Remove the bought {name}"
      data-tip="Remove"
      on.click={remove()}
    >
      <Icon name={icons.trash_2}/>
    </button>
    if @is_correcting {
      <Correction bought={bought} supply={supply} on.done={@is_correcting = false}/>
    }
  </li>
}

view Correction(bought: Bought, supply: Supply, on.done) {
  var typed = ""
  var problem: Text? = none

  fn save() {
    got = got_instead(bought, @typed, supply.food, state.inputs) catch refusal {
      @problem = explain_refusal(refusal, bought.got.contents())
      return
    }

    id = bought.id
    state.change(it => correct_purchase(edit it, id, got))
    on.done()
  }

  <form class="input" on.submit={save()}>
    <input
      aria-label="What you got of the {supply.food.name}"
      placeholder="What you really got"
      autocapitalize="off"
      autofocus
      value={edit @typed}
      on.input={@problem = none}
    />
    <button class="ghost small" disabled={@typed.is_blank()}>"Save"</button>
  </form>
  if @problem is some(message) { <p class="danger" role="alert">{message}</p> }
}

// Gives "2 lb", "2 cans (30 oz)", "6 (2 lb)" or "at least 2 cups".
fn how_much(got: Got) -> Text {
  if not got.is_exact {
    return if got.amount.parts == 0 { "some" } else { "at least {describe(got.amount)}" }
  }

  size = got.weight else got.contents()
  if size == got.amount { describe(size) } else { "{describe(got.amount)} ({describe(size)})" }
}

fn frozen_part(bought: Bought, supply: Supply) -> Text? {
  (measures, unit) = (supply.food.measures, bought.got.contents().unit)
  portions = bought.frozen(measures)
  if portions.is_empty() { return none }
  roughly(measures.express(portions.sum(it => Int(it.1)), unit))
}
