// Reads a pasted list of ingredients.
import ./additions { read_sum }
import ./mentions { Mention }
import ./quantities { take_quantity, unit_named }
import ./words { split }

// An ingredient with no amount, such as salt to taste, only has to be in the house.
pub data Ingredient { line: Size, mention: Mention }

// `unread` has the numbers of the lines that say something, but were left out of the plan.
// `left_out` has, by its line, the name of a food that was added with no amount.
pub data Recipe {
  ingredients: List<Ingredient> = [],
  unread: List<Size> = [],
  left_out: Map<Size, Text> = Map(),
}

pub fn read_recipe(text: Str) -> Recipe {
  var recipe = Recipe {}
  for line, written in text.lines() {
    words = without_label(split(written))
    if is_heading(words) { continue }

    sum = read_sum(with_count(words))
    found = sum.mentions
    if found.is_empty() or found.any(it => it.quantity?.is_believable() == false) {
      recipe.unread.push(line)
    } else {
      if not sum.left_out.is_empty() { recipe.left_out[line] = sum.left_out.join(" ") }
      recipe.ingredients.append(
        found
          .filter(it => it.quantity?.most.parts != 0)
          .map(mention => Ingredient { line, mention })
      )
    }
  }

  recipe
}

fn is_heading(words: [Text]) -> Bool {
  match words {
    [] | ["ingredients"] | ["serves" | "servings" | "makes" | "yield", ..] => true
    ["for", "the", ..] => true
    else => words.last() == ":"
  }
}

// Drops the start of "For the sauce: 1 cup cream" or "Optional: lime wedges".
fn without_label(take words: List<Text>) -> List<Text> {
  is_labeled = words.first() is some("for" | "to" | "optional" | "toppings" | "garnish")
  if is_labeled and words.find(":") is some(colon) { words.remove_range(0, colon + 1) }
  words
}

// In a recipe, "can of tomatoes" means one can.
fn with_count(words: [Text]) -> List<Text> {
  first = words.first_where(word => word != "-") else return words.list()
  is_bare = unit_named(first)?.is_counted() == true and take_quantity(words).0 is none
  if is_bare { ["1"] + words } else { words.list() }
}
