// What one line of a dinner wants.
import ../foods/catalog
import ../foods/food { Food }
import ../foods/substitutes { replacement_amount }
import ../reading/mentions { Mention }
import ../reading/recipe { Ingredient, Recipe }
import ../reading/weighing {
  is_count_taken, most_meant, weight_left_out, weight_of_count, weights_in,
}
import ../rules/amounts { Amount }
import ../rules/both { Way }
import ../rules/measures { Package }
import ./lookup { as_sold, meant_by }
import ./week { Batch, Dinner, Night, Week, swap_key }

// One ingredient of one dinner. It has no amount if it's only "to taste". If the amount is a count
// that was taken as it stands, `weight` is what the recipe says that it all weighs. `left_out` is a
// weight as the recipe states it, if the amount may not cover it. If the amount is a share of one
// entry in the kitchen, `entry` is that one's key.
pub data Want {
  night: Night,
  line: Size,
  mention: Mention,
  food: Food,
  batch: Batch,
  amount: Amount? = none,
  weight: Amount? = none,
  left_out: Amount? = none,
  replaces: Food? = none,
  entry: Text? = none,
}

// How much a line takes depends on how its food is sold, and on what a piece of it weighs.
pub fn Want.read_as(take self, food: Food) -> Want {
  quantity = @mention.quantity else return Want { ..self, food }
  Want {
    ..self,
    food,
    amount: most_meant(quantity, food.measures).times(@batch.parts),
    weight: weight_of_count(quantity, food.measures).map(it => it.times(@batch.parts)),
    left_out: weight_left_out(quantity, food.measures),
    entry: none,
  }
}

// A pinch goes by nothing, and has no say.
pub fn Want.way(self) -> Way? {
  (amount, quantity) = (try @amount, try @mention.quantity)
  if amount.unit.kind == :weight { return :weight }
  if not @food.measures.counts_pieces(amount.unit) { return :other }
  if @weight is none and not weights_in(quantity).is_empty() { :weight } else { :count }
}

pub fn go_by_count(wants: [Want]) -> Bool {
  ways = wants.filter_map(want => want.way())
  not ways.is_empty() and ways.all(way => way == :count)
}

// A stand-in is never replaced in its turn.
pub fn Want.replaced_by(self, other: Food) -> Want? {
  if @replaces is not none { return none }
  var want = Want { ..self, food: other, replaces: @food }
  given = @amount else return want
  amount = try replacement_amount(given, @food, other)
  want.amount = amount

  // A stand-in that comes in packages has to cover the recipe's weight too.
  if @weight is some(weight) and not is_count_taken(amount.unit, other.measures) {
    want.weight = none
    if @food.measures.is_more(weight, given) {
      (want.amount, want.left_out) = (try replacement_amount(weight, @food, other), none)
    }
  }

  want
}

pub fn wants_of(
  night: Night,
  dinner: Dinner,
  recipe: Recipe,
  stated: [(Text, Package)],
  week: Week,
) -> List<Want> {
  claim result.size == recipe.ingredients.size and are_wanted(recipe.ingredients, night, result)

  var wants = List<Want>()
  for ingredient in recipe.ingredients {
    Ingredient { line, mention } = ingredient
    written = Want { night, line, mention, food: mention.food, batch: dinner.batch }
    want = written.read_as(as_sold(meant_by(mention, week), stated, week))

    stand_in = week.swaps.get(swap_key(dinner, want.food)).map(id => catalog.with_id(id))
    swapped = if stand_in is some(some(other)) {
      want.replaced_by(as_sold(other, stated, week))
    } else {
      none
    }

    wants.push(swapped else want)
  }

  wants
}

pub spec fn are_wanted(ingredients: [Ingredient], night: Int, wants: [Want]) -> Bool {
  opaque

  every ingredient in ingredients {
    any want in wants {
      want.night == night
        and want.line == ingredient.line
        and identical(want.mention, ingredient.mention)
    }
  }
}
