// Corrects what the page believes about a food: what a name means, how it's sold and what it
// weighs.
import text_search
import widgets/combobox
import widgets/dialog
import ../foods/catalog
import ../foods/food { Food }
import ../plan/lookup { meant_by }
import ../reading/mentions { Mention }
import ../state
import ./labels { capitalized }
import ./measures_form { MeasuresForm }

pub type Subject = wording(Mention) | food(id: Text)

var subject: Subject? = none

pub fn open(about: Subject) { @subject = about }

pub view FoodDialog() {
  about = @subject else return
  id = match about {
    :wording(mention) => meant_by(mention, state.week).id
    :food(food_id) => food_id
  }

  food = state.inputs.foods().first_where(it => it.id == id) else return

  <dialog.Dialog class="food-dialog" aria-label="About {food.name}" on.close={@subject = none}>
    <h2>"{food.icon} {capitalized(food.name)}"</h2>
    if about is :wording(mention) { <Pairing mention={mention} food={food}/> }
    <MeasuresForm key={food.id} food={food} on.done={@subject = none}/>
  </dialog.Dialog>
}

view Pairing(mention: Mention, food: Food) {
  var typed = ""

  fn pair_with(name: Text) {
    wording = mention.wording()
    is_usual = name == mention.food.name
    state.change(it => if is_usual {
      _ = it.pairings.swap_remove(wording)
    } else {
      it.pairings[wording] = name
    })

    @typed = ""
  }

  <div class="stack">
    <p>
      "“{mention.name}” is read as "
      <b>{food.name}</b>
      if food.is_known() { "." } else { ", which is a new food to this page." }
      if state.week.pairings.has(mention.wording()) {
        " "
        <button class="link" on.click={pair_with(mention.food.name)}>"Unpair"</button>
      }
    </p>
    <combobox.Combobox
      aria-label="Read it as another food"
      placeholder="Read it as another food…"
      mode={:auto_highlight}
      text={@typed}
      options={foods_matching(@typed)}
      on.input={@typed = value}
      on.pick={pair_with(value)}
    >
      view row(name) { {name} }
    </combobox.Combobox>
  </div>
}

fn foods_matching(typed: Str) -> List<Text> {
  if typed.is_blank() { return [] }
  known =
    catalog.entries.filter(entry => entry.names.any(name => text_search.contains(name, typed)))
  own = state.inputs.foods().filter(food => text_search.contains(food.name, typed))
  Set.of((own + known.map(entry => entry.food)).map(food => food.name)).keys().first_items(8).list()
}
