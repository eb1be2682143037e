import ../rules/amounts { Amount, Unit }
import ../rules/wording { describe }
import ./helpers { pick }

fn read(text: Str) -> Text {
  read_recipe(text).ingredients
    .map(it => {
      amount = it.mention.quantity.map(quantity => describe(quantity.most)) else "some"
      "{amount} | {it.mention.food.name}"
    })
    .join("; ")
}

test "lines from real recipes" {
  for (line, expected) in [
    ("▢ 1 medium yellow onion, finely chopped", "1 | onions"),
    ("2-3 garlic cloves, minced", "3 cloves | garlic"),
    (
      "1 1/2 pounds boneless, skinless chicken thighs, cut into 1-inch pieces",
      "1½ lb | chicken thighs",
    ),
    ("1 (14.5 oz) can diced tomatoes, with their juices", "14½ oz | canned tomatoes"),
    ("2 cans tomatoes", "2 cans | canned tomatoes"),
    ("2 diced tomatoes", "2 | tomatoes"),
    ("1 cup tuna", "1 cup | tuna"),
    ("2 cans tuna fillets", "2 cans | tuna"),
    ("1 can salmon", "1 can | canned salmon"),
    ("15 oz canned chickpeas, drained and rinsed", "15 oz | chickpeas"),
    ("4 cups low-sodium chicken or vegetable broth", "4 cups | chicken broth"),
    ("2 tbsp butter or olive oil", "2 tbsp | butter"),
    ("- Juice of 1 lemon", "1 | lemons"),
    ("3 sprigs thyme", "3 sprigs | fresh thyme"),
    ("1 tsp thyme", "1 tsp | dried thyme"),
    ("1-inch piece fresh ginger, grated", "1 inch | ginger"),
    ("8 (6-inch) corn tortillas", "8 | corn tortillas"),
    ("1/2 cup grated Parmesan (about 2 oz), plus more for serving", "½ cup | Parmesan"),
    ("1 lb beef, ground", "1 lb | ground beef"),
    ("2 tbsp gochujang", "2 tbsp | gochujang"),
    ("6 fish sticks", "6 | fish sticks"),
    ("A pinch of red pepper flakes", "some | red pepper flakes"),
    ("Bunch of cilantro", "1 bunch | cilantro"),
    ("Peppers, sliced", "some | bell peppers"),
    ("1 onion or 1 tsp onion powder", "1 | onions"),
    ("2 pinches salt", "some | salt"),
    ("500g/1lb 2oz beef mince", "500 g | ground beef"),
    ("1 cup chopped tomatoes", "1 cup | tomatoes"),
    ("1 cup crushed tomatoes", "1 cup | canned tomatoes"),
    ("2 red peppers", "2 | bell peppers"),
  ] {
    expect read(line) == expected
  }
}

test "one line can name several foods" {
  expect read("Salt and pepper, to taste") == "some | salt; some | black pepper"
  expect read("1 tsp each cumin and paprika") == "1 tsp | cumin; 1 tsp | paprika"
  expect read("1 onion and 2 carrots") == "1 | onions; 2 | carrots"
  expect read("To serve: rice, naan") == "some | rice; some | naan"
  expect read("1 and 1/2 cups half and half") == "1½ cups | half and half"
}

test "an amount after a plus is one more ingredient" {
  for (line, expected) in [
    ("4 eggs + 1 yolk", "4 | eggs; 1 | eggs"),
    ("2 eggs plus another egg", "2 | eggs; 1 | eggs"),
    ("1 cup flour (plus up to 1/4 cup for dusting)", "1 cup | flour; ¼ cup | flour"),
    ("1 cup flour plus 2 to 3 tbsp, sifted", "1 cup | flour; 3 tbsp | flour"),
    ("1 stick plus 2 tbsp butter", "1 stick | butter; 2 tbsp | butter"),
    ("1 cup (125 g) plus 2 tbsp (16 g) flour", "1 cup | flour; 2 tbsp | flour"),
    ("1 cup plus 1 oz flour", "1 cup | flour; 1 oz | flour"),
    ("olive oil, 2 tbsp + 1 tbsp butter", "2 tbsp | olive oil; 1 tbsp | butter"),
    ("1 cup brown sugar + 2 tbsp sugar", "1 cup | brown sugar; 2 tbsp | sugar"),
    ("3 garlic cloves, plus 2 for the sauce", "3 cloves | garlic; 2 cloves | garlic"),
    ("1 egg + 1 cup plus 2 tbsp milk", "1 | eggs; 18 tbsp | milk"),
    ("1 lb pasta, plus 1 cup reserved pasta water", "1 lb | pasta; 1 cup | water"),
    ("zest + juice of 1 lemon", "1 | lemons"),
  ] {
    expect read(line) == expected and read_recipe(line).left_out.is_empty()
  }
}

test "a plus that's part of one amount, or has none after it, adds nothing" {
  for (line, expected) in [
    ("1 cup plus 2 tbsp flour", "18 tbsp | flour"),
    ("140 g (1 cup + 2 tbsp) flour", "140 g | flour"),
    ("3/4 cup butter (1 stick + 4 tbsp)", "¾ cup | butter"),
    ("1 cup flour, plus more for dusting 2 pans", "1 cup | flour"),
    ("2 tbsp olive oil, plus a little more oil", "2 tbsp | olive oil"),
    ("1 cup milk, plus an extra splash", "1 cup | milk"),
    ("1 tsp salt, plus a tad more", "1 tsp | salt"),
    ("1 lb+ chicken thighs", "1 lb | chicken thighs"),
  ] {
    expect read(line) == expected and read_recipe(line).left_out.is_empty()
  }
}

test "headings are skipped, and a line that can't be read is reported" {
  recipe = read_recipe("Ingredients\nServes 4\n\nFor the sauce:\n2 cups\n500 kg rice\n1 egg")
  expect recipe.unread == [4, 5]
  expect recipe.ingredients.map(it => it.line) == [6]
}

test "no text makes reading a recipe panic" (text: Text) { _ = read(text) }

type Count = Int where 1 <= it <= 9
type Staple = flour | butter | rice | sumac
type Measure = cup | tablespoon | ounce | stick
data Term { count: Count, measure: Measure, food: Staple?, joiner: u8, purpose: u8 }

test "every amount after a plus is wanted, of its own food or else of the one before" (
  first: Staple,
  terms: List<Term>,
) {
  var line = "2 cups {first.name}", food = first
  var expected = Map<(Text, Unit), Int>()
  expected[(first.name, :cup)] = Amount.whole(2, :cup).size()
  for term in terms.first_items(3) {
    joiner = pick([" + ", " plus ", ", plus about ", " plus an extra "], term.joiner)

    // With nothing after it, an amount would be half of a sum, as in "1 cup plus 2 tbsp flour".
    bare = if term.food is none { " extra" } else { "" }
    purpose = pick([bare, " for the pan", ", to serve", " more, if needed"], term.purpose)
    line += "{joiner}{term.count} {term.measure.name}s {term.food?.name else ""}{purpose}"

    food = term.food else food
    unit = Unit.from_name(term.measure.name) else panic("no such unit")
    expected.get_or_insert((food.name, unit.basis()), 0) += Amount.whole(term.count, unit).size()
  }

  var found = Map<(Text, Unit), Int>()
  for ingredient in read_recipe(line).ingredients {
    amount = ingredient.mention.quantity?.most else panic("no amount in {line}")
    found.get_or_insert((ingredient.mention.food.name, amount.unit.basis()), 0) += amount.size()
  }

  expect found.size == expected.size and expected.all((key, size) => found.get(key) == size)
}

type Listable = onions | carrots | cornstarch | parsnips | lamb | sumac
type Listed = List<(Count, Measure?, Listable, u8)> where 1 <= it.size <= 4

test "each food with an amount is wanted, whether or not the page knows it" (listed: Listed) {
  var line = "1 cup milk", expected: List<Text> = ["1 cup | milk"]
  for (count, measure, food, joiner) in listed {
    term = "{count} {measure?.name else ""} {food.name}"
    line += pick([", ", " and ", ", and ", "; ", " with ", " / ", ", chopped, "], joiner) + term
    expected.push(read(term))
  }

  expect read(line) == expected.join("; ")
}

test "an amount for each goes for unknown foods too" {
  expect read("1 tsp each cumin, sumac and za'atar")
    == "1 tsp | cumin; 1 tsp | sumac; 1 tsp | za'atar"
}

test "a later amount that divides a food, measures it or replaces it adds nothing" {
  for (line, rest) in [
    ("2 onions", ", 1 red and 1 white"),
    ("2 lemons", ", 1 juiced and 1 cut into wedges"),
    ("3 eggs", ", 2 whole and 1 yolk"),
    ("4 eggs", ", 2 separated"),
    ("1 lb pasta", ", 1/4 cup liquid reserved"),
    ("1 lb chicken", ", 2 large breasts"),
    ("1 lb shrimp", ", 16 to 20 per pound"),
    ("1 lb carrots", ", 1 inch coins"),
    ("1 cup buttermilk", ", or 1 cup milk with 1 tbsp vinegar"),
    ("1 cup buttermilk", " (or 1 cup milk and 1 tbsp vinegar)"),
  ] {
    expect read(line + rest) == read(line)
  }
}

test "a label never hides an ingredient, which is either read or reported" {
  for label in [
    "Sauce", "Marinade", "Ingredients", "Chicken", "Spice mix", "For the sauce", "Serves 4",
  ] {
    for line in ["1 cup cream", "2 tbsp soy sauce, divided", "1 onion, 2 parsnips"] {
      expect read("{label}: {line}") == read(line)
    }
  }

  for line in ["For the sauce - 1 cup cream", "For the sauce 1 cup cream", "1 lb ground beef:"] {
    expect read_recipe(line).unread == [0]
  }

  expect read("Topping: 2 tbsp dukkah") == "2 tbsp | dukkah"
}

test "a food before a colon is no label, and a heading's own number is no ingredient" {
  expect read("Rice: 2 cups, rinsed") == "2 cups | rice"
  expect read("Sumac: 2 tbsp, toasted") == "2 tbsp | sumac"
  expect read("Salt: 1 tsp for the pasta") == "1 tsp | salt"
  expect read("Oil: 2 tbsp olive") == "2 tbsp | vegetable oil"
  expect read("2 lb chicken: breasts or thighs") == "2 lb | chicken breasts"
  expect read_recipe("Makes 12 muffins\nServes: 4 people\nFor the sauce (makes 2 cups):\nDay 1:")
    == Recipe {}
}
