// Reads a pasted list of ingredients.
import ../foods/pairing { known_food }
import ./additions { read_sum }
import ./mentions { Mention, read_mentions, without_brackets }
import ./quantities { take_quantity, unit_named }
import ./words { split }

// An ingredient with no amount, such as salt to taste, only has to be in the house.
pub data Ingredient { line: Size, mention: Mention }

// `unread` has the numbers of the lines that say something, but were left out of the plan.
// `left_out` has, by its line, the name of a food that was added with no amount.
pub data Recipe {
  ingredients: List<Ingredient> = [],
  unread: List<Size> = [],
  left_out: Map<Size, Text> = Map(),
}

pub fn read_recipe(text: Str) -> Recipe {
  var recipe = Recipe {}
  for line, written in text.lines() {
    words = without_label(split(written))
    if is_heading(words) {
      if may_hide_ingredient(words) { recipe.unread.push(line) }
      continue
    }

    sum = read_sum(with_count(words))
    found = sum.mentions
    if found.is_empty() or found.any(it => it.quantity?.is_believable() == false) {
      recipe.unread.push(line)
    } else {
      if not sum.left_out.is_empty() { recipe.left_out[line] = sum.left_out.join(" ") }
      recipe.ingredients.append(
        found
          .filter(it => it.quantity?.most.parts != 0)
          .map(mention => Ingredient { line, mention })
      )
    }
  }

  recipe
}

fn is_heading(words: [Text]) -> Bool {
  match words {
    [] | ["ingredients"] | ["for", "the", ..] => true
    else => is_yield(words) or words.last() == ":"
  }
}

fn is_yield(words: [Text]) -> Bool {
  words.first() is some("serves" | "servings" | "makes" | "yield")
}

// "For the sauce - 1 cup cream" does, since something follows its amount. "Day 1:" doesn't.
fn may_hide_ingredient(heading: [Text]) -> Bool {
  words = without_brackets(heading).filter(word => word != ":")
  not is_yield(words) and take_quantity(words.first_items(max(0, words.size - 1))).0 is not none
}

// Drops the start of "For the sauce: 1 cup cream" or "Optional: lime wedges".
fn without_label(words: [Text]) -> List<Text> {
  colon = words.find(":") else return words.list()
  (label, rest) = (words[..colon], words[colon + 1..])
  if is_label(label, rest) { rest.list() } else { words.list() }
}

// The start of "Rice: 2 cups" or "Broth: 4 cups chicken" is no label, since it's the food's name.
fn is_label(start: [Text], rest: [Text]) -> Bool {
  if start.first() is some("for" | "to" | "optional" | "toppings" | "garnish") { return true }
  end = rest.find_where(word => word is "," | "for") else rest.size
  mention = read_mentions(rest[..end]).first() else return false
  if is_yield(start) { return mention.food.is_known() }
  if take_quantity(start).0 is not none { return false }
  if not mention.food.is_known() {
    return mention.quantity is not none and known_food(start) is none
  }

  start == ["sauce"] or known_food(split(mention.name) + start) is none
}

// In a recipe, "can of tomatoes" means one can.
fn with_count(words: [Text]) -> List<Text> {
  first = words.first_where(word => word != "-") else return words.list()
  is_bare = unit_named(first)?.is_counted() == true and take_quantity(words).0 is none
  if is_bare { ["1"] + words } else { words.list() }
}
