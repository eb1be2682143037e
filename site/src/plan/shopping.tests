import ./helpers { accounts_of, list_for, week_of }

fn list(kitchen: Str, dinners: [Str]) -> List<Text> { list_for(week_of(kitchen, dinners)) }

test "differently worded food in the kitchen isn't bought" {
  expect list("1 bunch scallions", ["3 green onions, sliced"]).is_empty()
  expect list("1 bunch scallions", ["4 green onions", "4 spring onions"])
    == ["green onions: 1 bunch"]
}

test "cups are bought in whole bags" {
  // A 2 lb bag is 907 g, and a cup of rice is 185 g.
  expect list("half a bag of rice", ["2 cups rice"]).is_empty()
  expect list("half a bag of rice", ["2 cups rice", "1 cup rice"]) == ["rice: 1 bag (2 lb)"]
  expect list("", ["5 cups rice"]) == ["rice: 2 bags (2 lb each)"]
}

test "exactly enough is enough" {
  expect list("1 cup rice", ["1/3 cup rice", "2/3 cup rice"]).is_empty()
  expect list("1 stick butter", ["1/2 cup butter"]).is_empty()
  expect list("", ["7 eggs", "5 eggs"]) == ["eggs: 1 carton of 12"]
}

test "food that will be past its date isn't counted on" {
  expect list("1 lb ground beef by Tue", ["", "1 lb ground beef"]).is_empty()
  expect list("1 lb ground beef by Tue", ["", "", "1 lb ground beef"])
    == ["ground beef: 1 package (1 lb)"]
}

test "fresh food with no date is given its usual life, and frozen food has no end" {
  friday = ["", "", "", "", "1 lb ground beef"]
  expect list("1 lb ground beef", friday).size == 1
  expect list("1 lb ground beef (frozen)", friday).is_empty()
  expect list("1 bag spinach, bought Mon", ["1 cup spinach"]).size == 1
}

test "the oldest is used first, wherever it is on the list" {
  expect list("2 eggs by Fri\n2 eggs by Mon", ["2 eggs", "2 eggs"]).is_empty()
}

test "what wouldn't last from the shopping day is bought on the day" {
  expect list("", ["1 avocado", "", "", "", "2 avocados"])
    == ["avocados: 1", "avocados: 2 on day 5"]
}

test "a purchase is good on the last day of its life, and one of unknown life lasts the week" {
  expect list("", ["", "", "", "1 avocado"]) == ["avocados: 1"]
  expect list("", ["", "", "", "", "", "1 persimmon"]) == ["persimmon: 1"]
}

test "with no factor, a weight in the kitchen isn't set against spoonfuls" {
  expect list("200 g sumac", ["2 tbsp sumac"]) == ["sumac: 1 package (at least 2 tbsp)"]
  expect list("200 g sumac", ["50 g sumac", "2 tbsp sumac"])
    == ["sumac: 1 package (at least 2 tbsp)"]
  expect list("", ["2 cups spaghetti"]) == ["spaghetti: 1 package (at least 2 cups)"]
}

test "a recipe's can is the shop's can, unless it's a different size altogether" {
  expect list("", ["1 (15 oz) can diced tomatoes"]) == ["canned tomatoes: 1 can (15 oz)"]
  expect list("1 can tomatoes", ["400 g tin tomatoes"]).is_empty()
  expect list("1 can tomatoes", ["1 (28 oz) can tomatoes"]) == ["canned tomatoes: 1 can (14½ oz)"]
}

test "a pinch only has to be in the house, and water is never bought" {
  expect list("salt", ["salt to taste\n2 cups water"]).is_empty()
  expect list("", ["salt to taste\nsumac, for serving"])
    == ["salt: 1 box (26 oz)", "sumac: 1 package"]
}

test "a doubled recipe buys for double" {
  var week = week_of("3 onions", ["2 onions"])
  week.dinners[1].batch = :double
  expect list_for(week) == ["onions: 1"]
}

type Word = rice | sumac | eggs | spinach
type Count = Int where 1 <= it <= 9
type Measure = cups | oz | pieces | bags | unsaid
data Line { count: Count, measure: Measure, food: Word }

fn Line.text(self) -> Text {
  if @measure == :unsaid { "{@food.name}" } else { "{@count} {@measure.name} {@food.name}" }
}

test "every line is in exactly one account, and only with amounts of its basis" (
  held: List<Line>,
  wanted: List<Line>,
) {
  lines = wanted.map(it => it.text()).join("\n")
  accounts = accounts_of(week_of(held.map(it => it.text()).join("\n"), [lines]))
  expect accounts.flat_map(it => it.supplies.map(supply => Int(supply.item.line))).sorted()
    == List.filled_by(held.size, i => i)
  expect accounts.flat_map(it => (it.wants + it.unmeasured).map(want => Int(want.line))).sorted()
    == List.filled_by(wanted.size, i => i)

  for account in accounts {
    amounts =
      account.wants.filter_map(it => it.amount) + account.supplies.filter_map(it => it.amount)
    expect amounts.all(it => account.food.measures.measure(it).basis == account.basis)
  }
}

test "each dinner is scaled by its own batch" {
  var week = week_of("", ["1 onion", "1 lemon"])
  week.dinners[2].batch = :triple
  expect list_for(week) == ["lemons: 3", "onions: 1"]
}

test "not even a pinch is taken after its date" {
  expect list("some parsley by Mon", ["parsley, to serve"]).is_empty()
  expect list("some parsley by Mon", ["", "parsley, to serve"]) == ["fresh parsley: 1 bunch"]
}

test "a package of unknown size is never described as less than the shortfall" {
  expect list("", ["1 cup sumac", "1 tsp sumac"]) == ["sumac: 1 package (at least 1¼ cups)"]
}

test "a 4-pack isn't four packages, and 2-15 oz cans aren't one can" {
  expect list("4-pack chicken breasts", ["4 chicken breasts", "3 chicken breasts"])
    == ["chicken breasts: 1 package (1½ lb)"]
  expect list("", ["2-15 oz cans black beans"]) == ["black beans: 2 cans (15 oz each)"]
}

test "a line's number and a price aren't amounts" {
  expect list("", ["1. 3 onions\n2. 1 lb ground beef\nfreshly cracked pepper ($0.05)"])
    == ["onions: 3", "ground beef: 1 package (1 lb)", "black pepper: 1 jar (3 oz)"]
  expect list("12. eggs", ["6 eggs"]) == ["eggs: 1 carton of 12"]
}

test "a second ingredient on a line is bought too" {
  expect list("1 lb ground beef", ["1 lb ground beef, 1 lb ground lamb"])
    == ["ground lamb: 1 package (at least 1 lb)"]
  expect list("", ["1 cup cold water, mixed with 2 tbsp cornstarch"])
    == ["cornstarch: 1 box (16 oz)"]
}

test "a can isn't only as large as what's reserved from it" {
  line = "1 can chickpeas, drained, 1/4 cup liquid reserved"
  expect list("1 can chickpeas", [line, line]) == ["chickpeas: 1 can (15 oz)"]
}

test "an ingredient that shares its line with a label is bought" {
  for line in ["Marinade: 2 tbsp soy sauce", "Serves 4: 2 tbsp soy sauce"] {
    expect list("", [line]) == ["soy sauce: 1 bottle (10 fl oz)"]
  }
}
