// One night's dinner: its name, how much of it to make, and its ingredients.
import ../plan/servings { Serving }
import ../plan/week { Batch, Dinner, Night }
import ../rules/wording { describe }
import ../state
import ./food_dialog { Subject }
import ./labels { night_name }
import ./note { Note, ProblemNote }
import ./notepad { Notepad }

const hint = "Paste the ingredients, such as:\n1 lb ground beef\n2 cups rice\n1 onion, diced"

pub view RecipePad(night: Night, dinner: Dinner) {
  fn set_title(title: Text) {
    at = night
    state.write("title {dinner.id}", it => it.dinners[at].title = copy title)
  }

  fn set_ingredients(text: Text) {
    at = night
    state.write("recipe {dinner.id}", it => it.dinners[at].ingredients = copy text)
  }

  fn set_batch(batch: Batch) {
    at = night
    state.change(it => it.dinners[at].batch = batch)
  }

  <section class="sheet recipe" aria-label="{night_name(night)}'s dinner">
    <header>
      <div>
        <p class="eyebrow">"{night_name(night)}'s dinner"</p>
        <input
          class="title"
          aria-label="Dinner's name"
          placeholder="Name this dinner"
          value={dinner.title}
          on.input={set_title(value)}
        />
      </div>
      <select aria-label="How much to make" value={dinner.batch} on.change={set_batch(value)}>
        for batch in Batch.all { <option value={batch.name}>{batch.label}</option> }
      </select>
    </header>
    <Notepad
      label="Ingredients"
      text={dinner.ingredients}
      placeholder={hint}
      on.input={set_ingredients(value)}
    >
      view margin(line) {
        servings = state.servings.filter(it => it.want.night == night and it.want.line == line)
        for i, serving in servings key i {
          <IngredientNote serving={serving}/>
          if serving.weight_left_out() is some(weight) {
            <ProblemNote text="{describe(weight)} is left out"/>
          }
        }
        if state.inputs.recipes[night].left_out.get(line) is some(words) {
          <ProblemNote text="“{words}” is left out"/>
        }
        if state.inputs.recipes[night].unread.has(line) {
          <ProblemNote text="Can't read this, so it's left out"/>
        }
      }
    </Notepad>
  </section>
}

view IngredientNote(serving: Serving) {
  (want, standing) = (serving.want, serving.standing())
  subject: Subject = if want.replaces is none {
    :wording(want.mention)
  } else {
    :food(want.food.id)
  }

  amount = want.amount.map(describe)

  <Note food={want.food} amount={amount} subject={subject}>
    if standing != :have and state.is_in_question(want.food) {
      <span class="tag part">"check"</span>
    } else {
      <span class="tag {standing.name}">{standing.label}</span>
    }
  </Note>
}
