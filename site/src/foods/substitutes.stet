// Which foods can stand in for which, and how much of the stand-in it takes.
import ../rules/amounts { Amount, whole }
import ../rules/wording { tidy }
import ./food { Food }

// Any food in a group can take the place of any other, measure for measure.
const groups: List<List<Str>> = [
  ["sour cream", "greek yogurt", "yogurt"],
  ["heavy cream", "half and half"],
  ["cheddar", "monterey jack", "mozzarella", "cheese"],
  ["parmesan", "pecorino"],
  ["spaghetti", "linguine", "pasta"],
  ["penne", "rigatoni", "macaroni", "pasta"],
  ["egg noodles", "rice noodles"],
  ["rice", "brown rice"],
  ["couscous", "quinoa"],
  ["lentils", "red lentils"],
  ["breadcrumbs", "panko"],
  ["chicken broth", "vegetable broth", "beef broth"],
  ["black beans", "kidney beans", "pinto beans"],
  ["white beans", "chickpeas"],
  ["canned tomatoes", "tomato sauce"],
  ["tomatoes", "cherry tomatoes"],
  ["canned corn", "frozen corn"],
  ["onions", "red onions", "shallots"],
  ["spinach", "kale"],
  ["lettuce", "salad greens", "arugula"],
  ["broccoli", "cauliflower"],
  ["green beans", "snap peas"],
  ["potatoes", "sweet potatoes"],
  ["lemons", "limes"],
  ["chicken breasts", "chicken thighs"],
  ["ground beef", "ground turkey", "ground pork", "ground chicken"],
  ["corn tortillas", "flour tortillas"],
  ["naan", "pitas"],
  ["olive oil", "vegetable oil"],
  ["soy sauce", "tamari"],
  ["honey", "maple syrup"],
  ["paprika", "smoked paprika"],
  ["apple cider vinegar", "red wine vinegar", "rice vinegar", "white vinegar"],
]

// The second of each pair can replace the first, at a third of its volume.
const concentrated: List<(Str, Str)> = [
  ("fresh basil", "dried basil"),
  ("fresh dill", "dried dill"),
  ("fresh oregano", "dried oregano"),
  ("fresh parsley", "dried parsley"),
  ("fresh rosemary", "dried rosemary"),
  ("fresh thyme", "dried thyme"),
  ("ginger", "ground ginger"),
  ("garlic", "garlic powder"),
]

pub fn can_replace(wanted: Food, other: Food) -> Bool {
  is_alike = groups.any(group => group.has(wanted.id) and group.has(other.id))
  (is_alike and wanted.id != other.id) or is_concentrated(wanted, other)
}

fn is_concentrated(wanted: Food, other: Food) -> Bool {
  concentrated.any(pair => pair.0 == wanted.id and pair.1 == other.id)
}

// This is none if it would take a factor that isn't known.
pub fn replacement_amount(amount: Amount, wanted: Food, other: Food) -> Amount? {
  measured = wanted.measures.measure(amount)
  if is_concentrated(wanted, other) {
    if wanted.measures.measure(Amount.whole(1, :teaspoon)).basis != measured.basis { return none }
    return tidy(wanted.measures.express(measured.size, :teaspoon).times(whole / 3), rounding: :up)
  }

  if not amount.unit.is_counted() { return amount }
  if measured.basis != :gram {
    return if amount.unit == :piece { amount } else { none }
  }

  // Pieces differ in size, so they're matched by weight. A chicken breast is two thighs.
  is_countable = other.measures.measure(amount).basis == :gram
  unit = if is_countable { amount.unit } else { :ounce }
  tidy(other.measures.express(measured.size, unit), rounding: :up)
}
