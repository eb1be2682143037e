// The shopping list, by trip and by aisle, to tick off in the shop.
import icons { Icon }
import locale
import widgets/toasts
import ../plan/buying { as_ticked, finish_shopping, got_for }
import ../plan/shopping { Purchase }
import ../state
import ./food_dialog
import ./labels { capitalized, date_of, day_name, explain_refusal, night_name, roughly }

pub view ShoppingList() {
  ticked = state.purchases.count(it => tick_of(it) is not none)

  <section class="sheet shopping" aria-label="Shopping list">
    <header>
      <div>
        <p class="eyebrow">{locale.date(date_of(state.inputs.progress.buy_day), style: :full)}</p>
        <h2>"Shopping list"</h2>
      </div>
      if not state.purchases.is_empty() {
        <div class="row screen-only">
          <button class="small" on.click={copy_list()}><Icon name={icons.clipboard}/>"Copy"</button>
          <button class="small" on.click={Window.print()}>
            <Icon name={icons.printer}/>"Print"
          </button>
        </div>
      }
    </header>
    <LeftOut/>
    if state.inputs.wants.is_empty() and state.inputs.skipped.is_empty() {
      <p class="nothing">
        "Paste a dinner's ingredients in step 1, and what's missing will show here."
      </p>
    } else if state.purchases.is_empty() {
      <p class="nothing">
        if state.is_recording {
          "Nothing to buy for the rest of the week."
        } else {
          "Nothing to buy. The kitchen covers it all."
        }
      </p>
    } else {
      for heading, purchases in sections() key heading {
        <h3 class="eyebrow">{heading}</h3>
        <ul>
          for i, purchase in purchases key i { <Row purchase={purchase}/> }
        </ul>
      }
    }
    <footer>
      if not state.purchases.is_empty() {
        <span>"{ticked} of {state.purchases.size} in the basket"</span>
      }
      <button class="primary screen-only" on.click={finish()}>"Done shopping"</button>
    </footer>
  </section>
}

fn tick_of(purchase: Purchase) -> Purchase? {
  as_ticked(purchase, state.week, state.inputs.progress.buy_day)
}

fn problem_with(ticked: Purchase) -> Text? {
  _ = got_for(ticked, state.week) catch refusal {
    return explain_refusal(refusal, ticked.as_listed().contents())
  }

  none
}

fn finish() {
  ticked = state.purchases.filter_map(tick_of)
  if ticked.first_where(it => problem_with(it) is not none) is some(refused) {
    return toasts.show("Correct what you got of the {refused.food.name} first.", kind: :error)
  }

  // It can only fail here if another tab has just typed something, which then shows.
  today = state.today.day_number()
  state.change(it => finish_shopping(edit it, today) catch _ {})
  toasts.show(
    if ticked.is_empty() {
      "The plan now follows the week."
    } else {
      "What you bought is listed with the kitchen, in step 1."
    },
    kind: :success,
  )
}

// A list that silently lacked an ingredient would look complete.
view LeftOut() {
  for night, recipe in state.inputs.recipes key night {
    if state.week.mark_on(night) is not none or state.inputs.progress.is_past(night) { continue }
    lines = state.week.dinners[night].ingredients.lines()
    for line in recipe.unread key line {
      <p class="alert warning">
        "“{lines[line].trim()}” in {night_name(night)}'s dinner "
        "couldn't be read, so it isn't on this list."
      </p>
    }
  }
}

fn sections() -> Map<Text, List<Purchase>> {
  state.purchases.group_by(purchase => {
    if purchase.day == state.inputs.progress.buy_day { return "{purchase.food.aisle.label}" }
    "Buy fresh on {day_name(purchase.day)}"
  })
}

view Row(purchase: Purchase) {
  fn tick(is_ticked: Bool) {
    key = (tick_of(purchase) else purchase).key()
    state.change(it => if is_ticked { it.ticked.add(key) } else { it.ticked.swap_remove(key) })
  }

  nights = purchase.nights.map(night => night_name(night, is_short: true)).join(", ")

  <li>
    <label>
      <input
        type="checkbox"
        aria-label="{capitalized(purchase.food.name)}: {purchase.describe()}"
        checked={tick_of(purchase) is not none}
        on.change={tick(checked)}
      />
      <span class="food-icon" aria-hidden="true">"{purchase.food.icon} "</span>
      <span class="what">
        <b>{capitalized(purchase.food.name)}</b>
        " "
        if purchase.describe_weights() is some(weights) { <span>"({weights})"</span> " " }
        <small>"{purchase.short.map(it => roughly(it)) else "a little"} for {nights}"</small>
        if state.is_in_question(purchase.food) { " " <span class="tag part">"check first"</span> }
      </span>
      " "
      <span class="how-many">{purchase.describe()}</span>
    </label>
    <button
      class="ghost icon small screen-only"
      aria-label="Package size for {purchase.food.name}"
      data-tip="Change the package size"
      on.click={food_dialog.open(:food(purchase.food.id))}
    >
      <Icon name={icons.pencil}/>
    </button>
    if tick_of(purchase) is some(ticked) { <ReallyGot key={ticked.key()} row={ticked}/> }
  </li>
}

// It's saved as it's typed, since a phone may reload the page before "Done shopping".
view ReallyGot(row: Purchase) {
  fn set_text(text: Text) {
    key = row.key()
    state.write("got {key}", it => it.typed[key] = copy text)
  }

  <div class="got screen-only">
    <input
      aria-label="What you got of the {row.food.name}"
      placeholder="Got another amount?"
      autocapitalize="off"
      value={state.week.typed.get(row.key()) else ""}
      on.input={set_text(value)}
    />
    if problem_with(row) is some(message) {
      <p class="danger" role="status">{message}</p>
    }
  </div>
}

action copy_list() {
  skip if running

  lines = sections().map((heading, purchases) => {
    rows = purchases.map(it => {
      weights = it.describe_weights().map(text => " ({text})") else ""
      "- {capitalized(it.food.name)}: {it.describe()}{weights}"
    })

    "{heading}\n{rows.join("\n")}"
  })

  if await Clipboard.write(lines.join("\n\n")) {
    toasts.show("The list is copied.", kind: :success)
  } else {
    toasts.show("This browser wouldn't copy the list.", kind: :error)
  }
}
