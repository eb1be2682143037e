// The form for a food's package and its factors. Nothing is kept until all of it can be read.
import ../foods/food { Food }
import ../reading/kitchen { read_amount }
import ../reading/quantities { take_quantity }
import ../reading/words { split }
import ../rules/amounts { Unit, whole }
import ../rules/measures { Measures, Milligrams, Package, Weights }
import ../rules/wording { describe }
import ../state

pub view MeasuresForm(food: Food, on.done) {
  var contents = food.measures.package.map(it => describe(it.contents)) else ""
  var container = food.measures.package?.container
  var grams = Map.of(units_for(food), unit => (unit, grams_text(food.measures.weights.get(unit))))
  var problem: Text? = none

  fn save() {
    measures = read_measures(@contents, @container, @grams, food) catch slip {
      @problem = explain(slip)
      return
    }

    id = copy food.id
    if measures != food.measures { state.change(it => it.measures[id] = measures) }
    on.done()
  }

  fn reset() {
    id = copy food.id
    state.change(it => _ = it.measures.swap_remove(id))
    on.done()
  }

  <form on.submit={save()} on.input={@problem = none}>
    <h3>"How your shop sells it"</h3>
    <div class="fields">
      <label>"Size" <input placeholder="Such as 500 g, or 6" value={edit @contents}/></label>
      <label>
        "Comes in"
        <select value={edit @container}>
          <option value="">"nothing (loose)"</option>
          for unit in Unit.all.filter(it => it.kind == :containers) {
            <option value={unit.name}>"a {unit.one}"</option>
          }
        </select>
      </label>
    </div>
    <h3>"What it weighs"</h3>
    <p class="muted">"A unit that's left blank is never converted. You're asked instead."</p>
    <div class="fields">
      for unit, typed in @grams key unit {
        <label>
          "Grams in 1 {unit.one}"
          <input
            inputmode="decimal"
            placeholder="Not known"
            value={typed}
            on.input={@grams[unit] = value}
          />
        </label>
      }
    </div>
    if @problem is some(message) { <p class="danger" role="alert">{message}</p> }
    <footer>
      if state.week.measures.has(food.id) {
        <button type="button" class="ghost" on.click={reset()}>"Use the usual"</button>
      }
      <button type="button" on.click={on.done()}>"Close"</button>
      <button class="primary">"Save"</button>
    </footer>
  </form>
}

// A cup and a piece, and any other unit that has a factor or that this week's lists use.
fn units_for(food: Food) -> List<Unit> {
  wanted = state.inputs.wants.filter(it => it.food.id == food.id).filter_map(it => it.amount)
  held = state.inputs.supplies.filter(it => it.food.id == food.id).filter_map(it => it.amount)
  used = (wanted + held).map(amount => food.measures.measure(amount).basis)
  Unit.all.filter(unit => {
    unit != :gram and (unit is :cup | :piece or food.measures.weights.has(unit) or used.has(unit))
  })
}

fn grams_text(weight: Milligrams?) -> Text {
  weight.map(it => (F64(it) / 1000.0).to_fixed(3).without_trailing_zeros()) else ""
}

type Slip = bad_size | bad_weight(Unit)

fn explain(slip: Slip) -> Text {
  match slip {
    :bad_size => "Give the size as a weight, a volume or a count, such as 500 g."
    :bad_weight(unit) => "Give the grams in 1 {unit.one} as a number above 0, or leave it blank."
  }
}

fn read_measures(contents: Str, container: Unit?, grams: Map<Unit, Text>, food: Food) -> Measures {
  var weights = Weights()
  for unit, typed in grams {
    if typed.is_blank() { continue }
    weight = read_weight(typed) else fail Slip.bad_weight(unit)
    weights[unit] = weight
  }

  if contents.is_blank() { return Measures { weights } }
  size = read_amount(contents, Food { ..food, measures: Measures {} }) else fail Slip.bad_size
  if size.parts == 0 or size.unit.kind == :containers { fail Slip.bad_size }
  Measures { weights, package: Package { contents: size, container } }
}

fn read_weight(typed: Str) -> Milligrams? {
  amount = try take_quantity(split(typed)).0?.most
  if amount.unit is not (:piece | :gram) or typed.has('-') { return none }
  Milligrams.of(amount.parts * 1000 / whole)
}
