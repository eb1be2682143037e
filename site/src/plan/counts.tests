// What the plan makes of a line that gives both a count and a weight.
import ../foods/catalog
import ../rules/amounts { Amount, Unit }
import ../rules/measures { Measures, Package }
import ./helpers { accounts_of, list_for, spoils, week_of }
import ./inputs { read_week }
import ./shopping { shopping_list }

test "one chicken is bought to roast one, and nothing spoils" {
  week = week_of("", [
    "1 whole chicken (4 lb)\n2 large leeks (1 lb)\n1 large head cauliflower (about 2 1/2 lb)",
  ])
  expect list_for(week) == ["cauliflower: 1 head", "leeks: 2", "whole chicken: 1"]
  expect spoils(week).is_empty()
}

fn bought(line: Str) -> Text { list_for(week_of("", [line])).join("; ") }

test bought {
  "1 (4-pound) whole chicken"           => "whole chicken: 1"
  "1 whole chicken (3 1/2 to 4 pounds)" => "whole chicken: 1"
  "1 cauliflower (2 lb)"                => "cauliflower: 1 head"
  "6 chicken thighs (3 lb)"             => "chicken thighs: 2 packages (1½ lb each)"
  "4 salmon fillets (6 oz)"             => "salmon: 2 packages (12 oz each)"
  "14 scallions (8 oz)"                 => "green onions: 3 bunches"
  "1 lb leeks (about 2 large)"          => "leeks: 2"
  "1 lb onions (2-3 medium onions)"     => "onions: 3"
  "1 lb eggplant (1 large or 2 small)"  => "eggplants: 1"
  "2 lb cabbage (half a head)"          => "cabbage: 1 head"
  "4 lb whole chicken (8 pieces)"       => "whole chicken: 2"
  "2 lb onions, cut into 8 wedges"      => "onions: 7"
  "2 lb onions (2 sliced)"              => "onions: 7"
  "2 lb onions (1/2)"                   => "onions: 7"
  "1 lb onions x2"                      => "onions: 4"
  "8 oz scallions (14)"                 => "green onions: 3 bunches"
  "2 lb onions"                         => "onions: 7"
}

// Each purchase's count, and the weights beside it.
fn weighed(kitchen: Str, dinners: [Str]) -> Text {
  shopping_list(accounts_of(week_of(kitchen, dinners)))
    .map(it => "{it.count}: {it.describe_weights() else "no weight"}")
    .join("; ")
}

test "each recipe's weight is given, and says how many it's for unless that's just what's bought" {
  expect weighed("", ["1 (4-pound) whole chicken", "1 whole chicken (4 to 5 lb)"])
    == "2: 4 lb + 5 lb"
  expect weighed("", ["2 leeks (1 lb)", "3 leeks"]) == "5: 1 lb for 2"
  expect weighed("1 leek", ["2 leeks (1 lb)", "1 leek"]) == "2: 1 lb for 2"
  expect weighed("1 leek", ["2 leeks (1 lb)", "1 leek (200 g)"]) == "2: 1 lb for 2, 200 g for 1"
  expect weighed("2 leeks", ["2 leeks (1 lb)", "1 leek"]) == "1: no weight"
  expect weighed("", ["1/2 head cabbage (1 lb)"]) == "1: 1 lb for ½ head"
  expect weighed("", ["1 avocado (6 oz)", "", "", "", "1 avocado (8 oz)"]) == "1: 6 oz; 1: 8 oz"
}

test "no weight is beside what isn't bought by its count" {
  line = each("2 lb onions", "6 chicken thighs (3 lb)", "2 potatoes (1 oz)", "2 cups onions (1 lb)")
  expect weighed("", [line]).ends_with("no weight")
}

test "it's the person's own package that says whether a food is sold singly" {
  var week = week_of("", ["2 onions (1 lb)\n4 chicken breasts (3 lb)"])
  week.measures["onions"] = sold_as("onions", Amount.whole(8, :ounce), :bag)
  week.measures["chicken breasts"] = sold_as("chicken breasts", Amount.whole(1, :piece), none)
  expect list_for(week) == ["onions: 2 bags (8 oz each)", "chicken breasts: 4"]
  expect read_week(week).wants[0].amount == Amount.whole(1, :pound)
}

fn sold_as(id: Str, contents: Amount, container: Unit?) -> Measures {
  food = catalog.with_id(id) else panic("no such food")
  Measures { ..food.measures, package: Package { contents, container } }
}

type Count = Int where 1 <= it <= 9
type Ounces = Int where 1 <= it <= 200

type Wording =
  | brackets
  | comma
  | each_after
  | range_after
  | each_before
  | range_before
  | total_before
  | weight_first
  | weight_first_named
  | count_between

fn Wording.line(self, count: Count, counted: Unit, food: Str, ounces: Ounces) -> Text {
  unit = if counted == :piece { "" } else { counted.many }
  pieces = "{unit} {food}"
  match self {
    :brackets => "{count} large {pieces} (about {ounces} oz)"
    :comma => "{count} {pieces}, {ounces} oz"
    :each_after => "{count} {pieces} ({ounces} oz each)"
    :range_after => "{count} {pieces} ({ounces} to {ounces + 4} ounces)"
    :each_before => "{count} ({ounces}-ounce) {pieces}"
    :range_before => "{count} ({ounces}- to {ounces + 4}-ounce) {pieces}"
    :total_before => "{count} ({ounces} oz total) {pieces}"
    :weight_first => "{ounces} oz {food} (about {count} {unit})"
    :weight_first_named => "{ounces} oz {food}, {count} medium {unit}, trimmed"
    :count_between => "{ounces} oz ({count} large {unit}) {food}"
  }
}

test "whatever is sold singly is bought by its count, whatever its weight" (
  count: Count,
  ounces: Ounces,
  wording: Wording,
) {
  for entry in catalog.entries {
    sold = entry.food.measures.package else continue
    unit = sold.contents.unit
    if sold.container is not none or not unit.is_counted() or unit == :inch { continue }

    line = wording.line(count, unit, entry.food.name, ounces)
    list = shopping_list(accounts_of(week_of("", [line])))
    expect list.map(it => (it.food.id, it.count, it.short))
      == [(entry.food.id, count, some(Amount.whole(count, unit)))]
  }
}
