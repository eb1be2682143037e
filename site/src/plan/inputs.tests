// What the plan makes of lists as people write them.
import ../rules/amounts { Amount, Unit, whole }
import ../rules/measures { Measures }
import ../rules/wording { describe }
import ./helpers { accounts_of, list_for, on_friday, spoils, week_of }
import ./questions { questions }
import ./reminders { reminders }
import ./servings { servings }

const beef_and_thighs = on_friday("1 lb ground beef\n1 lb chicken thighs")

test "a blank line ends the freezer, once it has had a food" {
  freezer = each("Freezer\n", "Freezer\n\n")
  week = week_of("{freezer}1 lb ground beef\n\nMeat drawer\n1 lb chicken thighs", beef_and_thighs)
  expect list_for(week) == ["chicken thighs: 1 package (1½ lb)"]
  expect spoils(week).has("1 lb chicken thighs on day 2")

  thawed = reminders(servings(accounts_of(week)), [], read_week(week).progress)
    .filter(it => it.food.id == "ground beef")
  expect thawed.map(it => (it.chore, it.day)) == [(:thaw, week.day_of(4))]
}

test "a second freezer needs no colon" {
  heading = each("Garage freezer", "Chest freezer")
  week = week_of("{heading}\n1 lb chicken thighs", on_friday("1 lb chicken thighs"))
  expect list_for(week).is_empty()
  expect read_week(week).supplies.map(it => it.food.name) == ["chicken thighs"]
  expect reminders(servings(accounts_of(week)), [], read_week(week).progress)
      .map(it => (it.chore, it.day))
    == [(:thaw, week.day_of(4))]
}

test "the meat drawer ends the freezer, and pierogi don't" {
  kitchen = "Freezer\n1 bag peas\nMeat drawer\n1 lb chicken thighs"
  week = week_of(kitchen, on_friday("1 lb chicken thighs"))
  expect list_for(week) == ["chicken thighs: 1 package (1½ lb)"]
  expect spoils(week).has("1 lb chicken thighs on day 2")
  expect read_week(week_of("Pierogi in the freezer\nham", [])).supplies
      .map(it => (it.food.name, it.item.is_frozen))
    == [("pierogi", true), ("ham", false)]
}

test "a heading that names the fridge too freezes nothing" {
  expect list_for(week_of("Fridge and freezer\n1 lb chicken thighs", beef_and_thighs))
    == ["chicken thighs: 1 package (1½ lb)", "ground beef: 1 package (1 lb)"]
}

test "a recipe takes the larger of its count and its weight" {
  for (line, bought) in [
    ("6 bone-in, skin-on chicken thighs (about 3 lb)", "chicken thighs: 2 packages (1½ lb each)"),
    ("4 salmon fillets (8 oz each)", "salmon: 3 packages (12 oz each)"),
    ("4 salmon fillets (6 oz)", "salmon: 2 packages (12 oz each)"),
  ] {
    expect list_for(week_of("", [line])) == [bought]
  }
}

test "the kitchen gives no more than its weight" {
  week = week_of("4 chicken breasts (1 lb)", ["1 1/2 lb chicken breasts"])
  expect read_week(week).supplies[0].amount == Amount.whole(1, :pound)
  expect list_for(week) == ["chicken breasts: 1 package (1½ lb)"]
  expect questions(accounts_of(week)).is_empty()
}

type Count = Int where 1 <= it <= 9
type Ounces = Int where 1 <= it <= 60
type Spread = Int where 0 <= it <= 2

table Pieces | words: Str               | grams: Int {
  thighs     | "bone-in chicken thighs" | 113
  salmon     | "salmon fillets"         | 170
  bacon      | "slices of bacon"        | 28
  garlic     | "garlic cloves"          | 5
  scallions  | "large scallions"        | 15
}

table Weighing | before: Str           | after: Str     | is_each: Bool {
  brackets     | " ("                  | ")"            | false
  about        | " (about "            | " total)"      | false
  bare         | " "                   | ""             | false
  weighing     | " weighing "          | " each"        | true
  comma        | ", "                  | ""             | false
  trimmed      | ", trimmed (roughly " | " total), raw" | false
  each_inside  | " ("                  | " each)"       | true
  each_outside | " ("                  | ") each"       | true
  each_first   | ", each about "       | ""             | true
}

// In milligrams.
fn weight_of(amount: Amount?, food: Food) -> Int? { food.measures.measure(try amount).size / whole }

test "dinners get all that a line could mean, and the kitchen gives no more than it must have" (
  pieces: Pieces,
  count: Count,
  more_pieces: Spread,
  weighing: Weighing,
  ounces: Ounces,
  more_ounces: Spread,
) {
  (most, heaviest) = (count + more_pieces, ounces + more_ounces)
  counts = if more_pieces == 0 { "{count}" } else { "{count}-{most}" }
  weights = if more_ounces == 0 { "{ounces}" } else { "{ounces} to {heaviest}" }
  line = "{counts} {pieces.words}{weighing.before}{weights} oz{weighing.after}"
  (inputs, unused) = (read_week(week_of(line, [line])), read_week(week_of(line, [])))
  expect inputs.wants.size == 1 and inputs.supplies.size == 1

  (want, supply) = (read_week(week_of("", [line])).wants[0], unused.supplies[0])
  (fewest_weighed, most_weighed) = if weighing.is_each { (count, most) } else { (1, 1) }
  expect weight_of(want.amount, want.food)
    == max(most * pieces.grams * 1000, most_weighed * heaviest * 28_350)
  expect weight_of(supply.amount, supply.food)
    == min(count * pieces.grams * 1000, fewest_weighed * ounces * 28_350)
  expect weight_of(inputs.supplies[0].amount, supply.food) == fewest_weighed * ounces * 28_350
}

// A line's amounts as a recipe, and any weight that's left out.
fn wanted(line: Str) -> Text {
  read_week(week_of("", [line])).wants
    .map(it => {
      left_out = it.left_out.map(weight => ", without {describe(weight)}") else ""
      "{it.amount.map(describe) else "some"} {it.food.name}{left_out}"
    })
    .join("; ")
}

test wanted {
  "4 (8 oz) salmon fillets"                         => "32 oz salmon"
  "4 (4 oz) salmon fillets"                         => "16 oz salmon"
  "4 (6- to 8-ounce) salmon fillets"                => "32 oz salmon"
  "4 (2 lb total) salmon fillets"                   => "2 lb salmon"
  "4 salmon fillets (8 oz / 225 g each)"            => "32 oz salmon"
  "4 salmon fillets (8 oz each, 2 lb total)"        => "32 oz salmon"
  "6 chicken thighs (3 lb), each cut in half"       => "3 lb chicken thighs"
  "4 chicken breasts or thighs (2 lb 4 oz)"         => "36 oz chicken breasts"
  "2 potatoes, 2 lb, and 1 onion"                   => "2 lb potatoes; 1 onions"
  "2 tomatoes or 14 oz passata"                     => "2 tomatoes"
  "1 lb (500 g) ground beef"                        => "1 lb ground beef"
  "2 lb salmon (8 oz each)"                         => "2 lb salmon"
  "half a can of tomatoes (28 oz)"                  => "14 oz canned tomatoes"
  "2 large leeks (1 lb)"                            => "2 leeks, without 1 lb"
  "2 (8 oz) leeks"                                  => "2 leeks, without 16 oz"
  "1 whole chicken (4 lb)"                          => "1 whole chicken"
  "2 (1 lb) broccoli heads"                         => "2 heads broccoli, without 2 lb"
  "2 (1 lb) broccoli bags"                          => "2 lb broccoli"
  "1 (2 lb) bag onions"                             => "2 lb onions"
  "1 package leeks (1 lb)"                          => "1 lb leeks"
  "1 (1 lb) loaf French bread"                      => "1 loaf baguettes, without 1 lb"
  "4 celery stalks (1 lb)"                          => "1 lb celery"
  "1 piece ginger (2 oz)"                           => "2 oz ginger"
  "2 steaks (3 lb)"                                 => "2 steak, without 3 lb"
  "2 bags spinach (1 lb)"                           => "2 bags spinach, without 1 lb"
  "2 cups (10 oz) spinach"                          => "2 cups spinach, without 10 oz"
  "999 eggs (999999 dozen gallons plus 1 tsp each)" => ""
  "2 potatoes (500 kg)"                             => ""
}

test "a weight is set against the person's own weight for a piece, and is scaled with the batch" {
  var week = week_of("2 steaks (1 lb)", ["2 steaks (3 lb)"])
  week.measures["steak"] = Measures { weights: Map.of([300_000], it => (Unit.piece, it)) }
  week.dinners[1].batch = :double
  inputs = read_week(week)
  expect (inputs.wants[0].amount, inputs.wants[0].left_out) == (Amount.whole(6, :pound), none)
  expect inputs.supplies[0].amount == Amount.whole(1, :pound)
}

test "what follows a plus is bought too" {
  (kitchen, added) =
    ("4 eggs\n1 cup flour", "4 large eggs plus 2 egg yolks\n2 tbsp olive oil + 1 tbsp butter")
  bought: List<Text> = [
    "butter: 1 box (1 lb)",
    "eggs: 1 carton of 12",
    "olive oil: 1 bottle (500 ml)",
  ]
  expect list_for(week_of(kitchen, ["{added}\n1 cup flour, plus 2 tbsp for dusting"])).sorted()
    == (bought + ["flour: 1 bag (5 lb)"]).sorted()
  expect list_for(week_of(kitchen, ["{added}\n1 cup flour, plus more for dusting"])).sorted()
    == bought
}

fn asked(week: Week) -> List<Text> {
  questions(accounts_of(week)).map(it => "{describe(it.enough)} {it.supply.food.name}")
}

test "a part-used bag is asked about, and isn't counted until then" {
  line = each("a bag of rice, not much left", "1 bag rice, running low", "a bag of rice (half)")
  week = week_of(line, ["4 cups rice"])
  expect list_for(week) == ["rice: 1 bag (2 lb)"] and asked(week) == ["4 cups rice"]
}

test "a number or a remark makes an amount unknown, and a harmless word doesn't" {
  doubtful = week_of("a carton of eggs (4)\n1 quart milk, opened", ["6 eggs\n4 cups milk"])
  expect list_for(doubtful) == ["eggs: 1 carton of 12", "milk: 1 carton (½ gallon)"]
  expect asked(doubtful) == ["6 eggs", "4 cups milk"]

  sure = week_of("6 eggs left\n1 quart milk, unopened", ["6 eggs\n4 cups milk"])
  expect list_for(sure).is_empty() and asked(sure).is_empty()
}

test "a second size makes an amount unknown only if it says that there's less" {
  kitchen =
    "1 quart milk (1 cup)\n1 quart milk (946 ml)\n2 bags rice (1 lb)\n2 cans chickpeas (15 oz)"
  expect read_week(week_of(kitchen, [])).supplies.map(it => it.amount.map(describe) else "?")
    == ["?", "1 quart", "?", "2 cans"]
}
