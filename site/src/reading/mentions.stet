// Reads the foods and amounts out of one line, whether it's from a recipe or from the kitchen.
import ../foods/food { Food }
import ../foods/pairing { core, food_named, known_food, telling_words }
import ../rules/amounts { Unit }
import ./counts { take_later_count }
import ./quantities { Quantity, take_quantity, unit_named, without_sizes }
import ./words { split }

// `name` is what the line itself calls the food, such as "scallions".
pub data Mention { name: Text, food: Food, quantity: Quantity? }

// What a pairing of the person's own is kept under. It's narrower than the food for a known one, so
// that "chicken" can be made to mean thighs while "chicken breasts" still means breasts.
pub fn Mention.wording(self) -> Text {
  if @food.is_known() { "{@food.id}: {core(split(@name))}" } else { @food.id }
}

// A food's name ends at any of these, as in "cilantro, for serving" or "salt to taste".
const clause_ends: List<Str> = [
  ",", "-", ":", "/", "or", "for", "to", "as", "if", "with", "plus", "such", "from", "cut",
]

// Most lines name one food, but "salt and pepper" names two.
pub fn read_mentions(words: [Text]) -> List<Mention> {
  could_be_list = words.any(word => word is "," | "and") and not words.has("or")
  var parts = if could_be_list {
    list_parts(words).filter_map(part => read_mention(part))
  } else {
    []
  }

  if parts.count(part => part.food.is_known()) < 2 and not (parts.size > 1 and is_for_each(words)) {
    return if read_mention(words) is some(only) { [only] } else { [] }
  }

  // In "1 tsp each cumin and paprika", the one amount goes for both.
  shared = copy parts[0].quantity
  if words.has("each") {
    for edit part in parts { part.quantity = part.quantity else shared }
  }

  parts
}

// What follows "1 tsp each" is a list, even of foods that aren't known.
fn is_for_each(words: [Text]) -> Bool {
  (quantity, rest) = take_quantity(words)
  quantity?.most.unit.is_counted() == false and rest.first() == "each"
}

fn list_parts(words: [Text]) -> List<List<Text>> {
  var parts: List<List<Text>> = [[]], depth = 0
  for at, word in words {
    if word == "(" { depth += 1 } else if word == ")" { depth -= 1 }
    is_in_number = at > 0 and take_quantity(words[at - 1..at]).0 is not none
    if depth <= 0 and (word == "," or (word == "and" and not is_in_number)) {
      parts.push([])
    } else {
      parts[parts.size - 1].push(word)
    }
  }

  // A part that names no food may have the weight of the one before, as in "2 potatoes, 1 lb".
  var named = List<List<Text>>()
  for part in parts {
    is_purpose = part.first() is some("for" | "to" | "as" | "if" | "cut")
    if not is_purpose and read_mention(part) is not none {
      named.push(part)
    } else if edit named.last() is some(last) and take_quantity(last).0 is not none {
      last.extend([","] + part)
    }
  }

  named
}

fn read_mention(words: [Text]) -> Mention? {
  (quantity, rest) = take_quantity(words)
  name = without_sizes(name_in(without_brackets(rest)))
  var mention = with_unit_from_name(name, quantity) else Mention {
    name: telling_words(name).join(" "),
    food: try food_as_packed(name, quantity?.package?.container else quantity?.most.unit),
    quantity,
  }

  _ = take_later_count(words, edit mention)
  mention
}

// Drops whatever is in brackets, and the words that belong to an amount.
pub fn without_brackets(words: [Text]) -> List<Text> {
  var kept = List<Text>(), depth = 0
  for word in words {
    if word == "(" { depth += 1 }
    if depth == 0 and word != "each" { kept.push(word) }
    if word == ")" { depth = max(0, depth - 1) }
  }

  kept
}

fn name_in(words: [Text]) -> List<Text> {
  var end = 0
  while end < words.size and not (clause_ends.has(words[end]) and names_something(words[..end])) {
    end += 1
  }

  name = words[..end].filter(word => not clause_ends.has(word))
  if words.get(end) is not some("," | "or") { return name }

  // The next clause may finish the name, as in "chicken or beef broth" and "beef, ground".
  next = words[end + 1..].split_where(word => clause_ends.has(word)).first() else return name
  last = telling_words(next).last() else return name
  is_finished = take_quantity(next).0 is none and known_food(name + [last]) is not none
  if is_finished { name + [last] } else { name }
}

fn names_something(words: [Text]) -> Bool {
  telling_words(words).any(word => not clause_ends.has(word))
}

// Reads "2 garlic cloves" as cloves of garlic. In "jar of salsa", nothing says how full the jar is.
fn with_unit_from_name(name: [Text], quantity: Quantity?) -> Mention? {
  at = try name.find_where(word => unit_named(word)?.is_counted() == true)
  unit = try unit_named(name[at])
  rest = name[..at] + name[at + 1..]
  food = try food_as_packed(rest, unit)
  is_unit = unit.kind == :containers or at == 0 or food.measures.weights.has(unit)
  if not is_unit { return none }

  counted = quantity.map(it => it.counted_in(unit))
  Mention { name: telling_words(rest).join(" "), food, quantity: counted }
}

// The unit can say which food it is. A can of tomatoes isn't fresh, and a sprig of thyme is. So are
// peppers, unlike pepper.
fn food_as_packed(name: [Text], unit: Unit?) -> Food? {
  if not names_something(name) { return none }
  if unit == :can or name.has("canned") {
    bare = name.filter(word => word != "canned")
    if known_food(bare) is some(food) and food.aisle is :cans | :spices { return food }
    return food_named(["canned"] + bare)
  }

  is_chopped_by_hand = unit == :cup and not name.has("crushed")
  is_fresh = is_chopped_by_hand
    or name.has("peppers")
    or unit is some(:piece | :sprig | :bunch | :leaf | :handful)
  if is_fresh and known_food(name + ["fresh"]) is some(food) and food.aisle == :produce {
    return food
  }

  food_named(name)
}
