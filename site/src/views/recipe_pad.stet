// One night's dinner: its name, how much of it to make, and its ingredients.
import ../plan/servings { Serving }
import ../plan/want { Want }
import ../plan/week { Batch, Dinner, Night }
import ../rules/wording { describe }
import ../state
import ./food_dialog { Subject }
import ./labels { night_name }
import ./marks { MarkBar }
import ./note { Note, ProblemNote }
import ./notepad { Notepad }

const hint = "Paste the ingredients, such as:\n1 lb ground beef\n2 cups rice\n1 onion, diced"

pub view RecipePad(night: Night, dinner: Dinner) {
  fn set_title(title: Text) {
    at = night
    state.write("title {dinner.id}", it => it.edit_dinner(at, own => own.title = copy title))
  }

  fn set_ingredients(text: Text) {
    at = night
    state.write("recipe {dinner.id}", it => it.edit_dinner(at, own => own.ingredients = copy text))
  }

  fn set_batch(batch: Batch) {
    at = night
    state.change(it => it.edit_dinner(at, own => own.batch = batch))
  }

  is_cooked = state.week.is_cooked(night)

  <section class="sheet recipe" aria-label="{night_name(night)}'s dinner">
    <header>
      <div>
        <p class="eyebrow">"{night_name(night)}'s dinner"</p>
        <input
          class="title"
          aria-label="Dinner's name"
          placeholder="Name this dinner"
          value={dinner.title}
          readonly={is_cooked}
          on.input={set_title(value)}
        />
      </div>
      <select
        aria-label="How much to make"
        value={dinner.batch}
        disabled={is_cooked}
        on.change={set_batch(value)}
      >
        for batch in Batch.all { <option value={batch.name}>{batch.label}</option> }
      </select>
    </header>
    <MarkBar night={night}/>
    <Notepad
      label="Ingredients"
      text={dinner.ingredients}
      placeholder={hint}
      is_fixed={is_cooked}
      on.input={set_ingredients(value)}
    >
      view margin(line) {
        // A marked dinner has no servings, since nothing is planned for it.
        marked = if is_cooked { state.inputs.wants } else { state.inputs.skipped }
        for i, want in marked.filter(it => it.night == night and it.line == line) key i {
          <WantNote want={want}>""</WantNote>
        }
        servings = state.servings.filter(it => it.want.night == night and it.want.line == line)
        for i, serving in servings key i {
          <IngredientNote serving={serving}/>
          if serving.weight_left_out() is some(weight) {
            <ProblemNote text="{describe(weight)} is left out"/>
          }
        }
        if state.inputs.recipes[night].left_out.get(line) is some(words) {
          <ProblemNote text="“{words}” is left out"/>
        }
        if state.inputs.recipes[night].unread.has(line) {
          <ProblemNote text="Can't read this, so it's left out"/>
        }
      }
    </Notepad>
  </section>
}

view IngredientNote(serving: Serving) {
  standing = serving.standing()

  <WantNote want={serving.want}>
    if standing != :have and state.is_in_question(serving.want.food) {
      <span class="tag part">"check"</span>
    } else {
      <span class="tag {standing.name}">{standing.label}</span>
    }
  </WantNote>
}

view WantNote(want: Want, children: view()) {
  subject: Subject = if want.replaces is none {
    :wording(want.mention)
  } else {
    :food(want.food.id)
  }

  <Note food={want.food} amount={want.amount.map(describe)} subject={subject}>children()</Note>
}
