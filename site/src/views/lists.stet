// The first step, where the dinners are pasted beside the kitchen's list.
import locale
import ../plan/inputs { Supply }
import ../plan/servings { Serving }
import ../plan/week { Batch, Dinner, Night }
import ../reading/kitchen { Problem }
import ../rules/wording { describe }
import ../state
import ./food_dialog { Subject }
import ./labels { day_name, night_name, use_by }
import ./notepad { Notepad }
import ./strip { WeekStrip }

const recipe_hint = "Paste the ingredients, such as:\n1 lb ground beef\n2 cups rice\n1 onion, diced"

const kitchen_hint =
  "Be as rough as you like:\nsome rice\nhalf a bag of spinach, by Tue\n\nFreezer\n1 lb ground beef"

pub view Lists() {
  var open_id = 1
  live night = state.week.dinners.find_where(it => it.id == @open_id) else 0

  <WeekStrip open_id={edit @open_id}/>
  <div class="side-by-side">
    <RecipePad key={@open_id} night={@night} dinner={state.week.dinners[@night]}/>
    <KitchenPad/>
  </div>
}

view RecipePad(night: Night, dinner: Dinner) {
  fn set_title(title: Text) {
    at = night
    state.write("title {dinner.id}", it => it.dinners[at].title = copy title)
  }

  fn set_ingredients(text: Text) {
    at = night
    state.write("recipe {dinner.id}", it => it.dinners[at].ingredients = copy text)
  }

  fn set_batch(batch: Batch) {
    at = night
    state.change(it => it.dinners[at].batch = batch)
  }

  <section class="sheet recipe" aria-label="{night_name(night)}'s dinner">
    <header>
      <div>
        <p class="eyebrow">"{night_name(night)}'s dinner"</p>
        <input
          class="title"
          aria-label="Dinner's name"
          placeholder="Name this dinner"
          value={dinner.title}
          on.input={set_title(value)}
        />
      </div>
      <select aria-label="How much to make" value={dinner.batch} on.change={set_batch(value)}>
        for batch in Batch.all { <option value={batch.name}>{batch.label}</option> }
      </select>
    </header>
    <Notepad
      label="Ingredients"
      text={dinner.ingredients}
      placeholder={recipe_hint}
      on.input={set_ingredients(value)}
    >
      view margin(line) {
        for i, serving in state.servings.filter(
          it => it.want.night == night and it.want.line == line
        )
            key i {
          <IngredientNote serving={serving}/>
        }
        if state.inputs.recipes[night].unread.has(line) {
          <span class="note problem">"Can't read this, so it's left out"</span>
        }
      }
    </Notepad>
  </section>
}

view IngredientNote(serving: Serving) {
  want = serving.want
  subject: Subject = if want.replaces is none {
    :wording(want.mention)
  } else {
    :food(want.food.id)
  }

  <button class="plain note" aria-haspopup="dialog" on.click={food_dialog.open(subject)}>
    <span class="food-icon" aria-hidden="true">"{want.food.icon} "</span>
    <b>{want.food.name}</b>
    if want.amount is some(amount) { <span class="muted">" {describe(amount)}"</span> }
    " "
    if serving.standing() != :have and state.is_in_question(want.food) {
      <span class="tag part">"check"</span>
    } else {
      <span class="tag {serving.standing().name}">{serving.standing().label}</span>
    }
  </button>
}

view KitchenPad() {
  // A list that's begun afresh counts its days from today, and old answers don't apply to it.
  fn set_text(text: Text) {
    calendar = state.calendar_now()
    state.write("kitchen", it => {
      if it.kitchen.is_blank() {
        it.calendar = calendar
        it.answers.clear()
      }

      it.kitchen = copy text
    })
  }

  <section class="sheet kitchen" aria-label="The kitchen">
    <header>
      <div>
        <p class="eyebrow">"Cupboards, fridge and freezer"</p>
        <h2>"What's in the kitchen"</h2>
      </div>
      if not state.week.kitchen.is_blank() { <ListDate/> }
    </header>
    <Notepad
      label="What's in the kitchen"
      text={state.week.kitchen}
      placeholder={kitchen_hint}
      on.input={set_text(value)}
    >
      view margin(line) {
        for supply in state.inputs.supplies.filter(it => it.item.line == line) key supply.item.key {
          <SupplyNote supply={supply}/>
        }
        for i, (at, problem) in state.inputs.kitchen.left_out key i {
          if at == line { <span class="note problem">{explain(problem)}</span> }
        }
      }
    </Notepad>
  </section>
}

view ListDate() {
  fn count_from_today() {
    calendar = state.calendar_now()
    state.change(it => it.calendar.today = calendar.today)
  }

  day = state.week.calendar.today

  <small class="muted">
    "Days count from {locale.date(day, style: :short_weekday)}, {locale.date(day, style: :month_and_day)}. "
    if day != state.today {
      <button class="link" on.click={count_from_today()}>"Count from today"</button>
    }
  </small>
}

view SupplyNote(supply: Supply) {
  gap = supply.use_by - state.inputs.shop_day

  <button
    class="plain note"
    aria-haspopup="dialog"
    on.click={food_dialog.open(:wording(supply.item.mention))}
  >
    <span class="food-icon" aria-hidden="true">"{supply.food.icon} "</span>
    <b>{supply.food.name}</b>
    if supply.amount is some(amount) {
      <span class="muted">" {describe(amount)}{if supply.is_open { "+" } else { "" }}"</span>
    }
    " "
    if gap < 0 {
      <span class="tag buy">"past {day_name(supply.use_by)}"</span>
    } else if use_by(supply) is some(date) {
      <span class="tag part">{date}</span>
    } else if supply.item.is_frozen {
      <span class="tag frozen">"frozen"</span>
    }
  </button>
}

table explain(problem: Problem) -> Str {
  :no_food  => "Which food? It's left out"
  :too_much => "Too much, so it's left out"
  :bad_date => "Can't read the date, so it's left out"
  :all_gone => "None left"
}
