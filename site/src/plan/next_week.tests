import time { Date }
import ../foods/catalog
import ./helpers {
  accounts_of, begun, cooked, date_on, five_day_foods, list_for, on_friday, plan_on, shopped,
  thawed, week_of,
}
import ./holdings { holdings }
import ./inputs { read_week }
import ./marking { mark_skipped }

fn after(week: Week, days: Int = 7) -> Week {
  today = date_on(days)
  next_week(week, holdings(accounts_of(week)), Calendar { today })
}

test "what's left is carried over with its dates, and what's spoiled or used up isn't" {
  kitchen = "6 eggs by next Sun\nmilk by Sat\n2 limes\n3 carrots\nsome salt\n200 g sumac\nFreezer: 2 lb mince"
  week = after(week_of(kitchen, ["2 eggs\n2 limes\n1 lb ground beef\n2 cups rice\n1 tsp sumac"]))
  expect week.shop_on == Date { year: 2027, month: 3, day: 7 }
  expect week.dinners.all(dinner => not dinner.is_planned())

  // 2 lb of rice, less 370 g, is just under 19 oz.
  expect week.kitchen == """
    Fridge
    4 eggs, by Mar 7
    3 carrots, bought Feb 28

    Freezer
    1 lb ground beef

    Cupboard
    18½ oz rice
    200 g sumac
    some sumac
    some salt
    """
}

test "an entry's count and weight are both carried over, in proportion" {
  kitchen = "Freezer\n4 chicken breasts (1 lb)\n6 chicken thighs (3 lb)\n2 (8 oz) steaks"
  week = after(week_of(kitchen, ["1 chicken breast\n1 lb chicken thighs"]))
  expect week.kitchen
    == "Freezer\n3 chicken breasts (12 oz)\n4 chicken thighs (2 lb)\n2 steak (1 lb)"
  expect read_week(week).supplies.all(it => it.both is not none)
}

test "after a long gap, the week begins today and more has spoiled" {
  week = after(week_of("3 carrots\n1 can tuna by Dec 2028", []), days: 30)
  expect week.shop_on == Date { year: 2027, month: 3, day: 30 }
  expect week.kitchen == "Cupboard\n1 can tuna, by Dec 1 2028"
}

test "every known food is read back as itself, in the same amount" {
  for entry in catalog.entries.filter(it => it.food.aisle != :tap) {
    week = week_of("2 packages {entry.food.name} by Mar 20\n3 {entry.food.name} by Mar 21", [])
    before = read_week(week).supplies.map(it => (it.food.id, it.amount, it.use_by))
    expect before[0].0 == entry.food.id
    expect read_week(after(week)).supplies.map(it => (it.food.id, it.amount, it.use_by)) == before
  }
}

test "a cooked dish that the page doesn't know keeps its last day" {
  expect after(week_of("2 cups dal, made today", [])).kitchen == "Cupboard\n2 cups dal, by Mar 7"
}

test "an open carton of broth isn't carried over, and nor is half a can of beans" {
  monday = "1 1/2 cans black beans\n1 cup chicken broth\n1 cup rice"
  week = week_of("3 cans black beans", [monday, "", "", "", "", "1 cup chicken broth"])
  expect list_for(week) == ["chicken broth: 1 carton (1 quart)", "rice: 1 bag (2 lb)"]
  expect after(week).kitchen == "Cupboard\n1 can black beans\n25 oz rice"
}

type Quarters = Int where 0 <= it <= 20
type Cans = Int where 0 <= it <= 4

// How many quarters of the kitchen's cans each of two weeks takes.
test "just the cans that no dinner opened are carried over, week after week" (
  food: u8,
  cans: Cans,
  is_sized: Bool,
  weeks: (Quarters, Quarters),
) {
  name = five_day_foods[Int(food) % five_day_foods.size]
  size = if is_sized { "(40 oz) " } else { "" }
  var week = week_of("{cans} {size}packages {name}", []), sealed: Int = cans
  for at, quarters in [weeks.0, weeks.1] {
    wanted = if is_sized { "{quarters * 10} oz" } else { "{F64(quarters) / 4.0} packages" }
    week.dinners[1].ingredients = "{wanted} {name}"
    week = after(week, days: 7 * (at + 1))
    sealed = max(0, sealed - Int(quarters).ceil_div(4))
    expect amounts_in(week.kitchen) == amounts_in("{sealed} {size}packages {name}")
  }
}

fn amounts_in(kitchen: Str) -> List<(Text, Amount?, Day)> {
  read_week(week_of(kitchen, [])).supplies.map(it => (it.food.id, it.amount, it.use_by))
}

fn carried(kitchen: Str, dinner: Str) -> Text { after(week_of(kitchen, [dinner])).kitchen }

test carried {
  "2 quarts chicken broth", "1 cup chicken broth"   => "Cupboard\n1 quart chicken broth"
  "2 cups chicken broth", "1 cup chicken broth"     => ""
  "2 cups chicken broth", ""                        => "Cupboard\n2 cups chicken broth"
  "2 jars salsa", "salsa, to serve"                 => "Cupboard\n1 jar salsa"
  "some salsa", "salsa, to serve"                   => ""
  "some salsa", ""                                  => "Cupboard\nsome salsa"
  "", "1 cup tuna"                                  => ""
  "1 bottle soy sauce", "1/2 bottle soy sauce"      => "Cupboard\n½ bottle soy sauce"
  "Freezer: half a can of tuna", ""                 => "Freezer\n½ can tuna"
  "Freezer: 1 quart beef broth", "1 cup beef broth" => "Freezer\n3 cups beef broth"
}

test "an opened can isn't carried over even if its five days aren't up" {
  var week = week_of("half a can of tuna", [])
  week.calendar.today = date_on(5)
  expect after(week).kitchen == ""
}

test "thawed spinach doesn't go back in the freezer, and cooked rice doesn't start afresh" {
  expect carried("1 box frozen spinach, thawed today", "")
    == "Fridge\n1 box frozen spinach, thawed Feb 28"
  expect carried("", "2 cups cooked rice") == ""
}

type Gap = Int where 0 <= it <= 6

// The list may be begun after the shopping day, and "New week" pressed before the week is over.
test "carrying a week over never makes a food keep longer" (food: u8, begun: Gap, wait: Gap) {
  names = catalog.entries.map(it => it.food.name) + ["dal", "cooked dal", "lamb"]
  for name in [names[Int(food) % names.size], "peas", "cooked dal", "scallions"] {
    for said in [
      "", "thawed", "thawed yesterday", "opened", "opened yesterday", "cooked", "made today",
      "bought Jan 3", "frozen", "frozen Jan 3", "Costco, by Mar 9",
    ] {
      for label in ["", ", use by Jun 1"] {
        var week = week_of("2 packages {name}{label}, {said}", [])
        week.calendar.today = date_on(begun)

        // The name that's written for scallions is then read as a food that keeps longer.
        week.pairings["green onions: green onion"] = "onions"
        last_day = read_week(week).supplies[0].use_by
        kept = read_week(after(week, days: begun + wait)).supplies
        expect kept.all(it => it.use_by <= last_day or it.food.name == "costco")
      }
    }
  }
}

test "what's thawed, opened or left over keeps its last day, as a guess" {
  entry = each("lasagna, thawed", "milk, exp 3/20, opened", "cooked dal", "cheddar, thawed")
  var week = week_of(entry, [])
  week.calendar.today = date_on(4)
  expect read_week(after(week)).supplies.map(it => (it.use_by, it.is_date_guessed))
    == [(read_week(week).supplies[0].use_by, true)]
}

fn after_record(week: Week, day: Int = 7) -> Week {
  today = date_on(day)
  next_week(week, holdings(plan_on(week, day).accounts), Calendar { today })
}

fn skipped(take week: Week, night: Int) -> Week {
  mark_skipped(edit week, night)
  week
}

test "with a record, just what's really left is carried, whenever that's asked" {
  dinners: List<Str> = [
    "1 can black beans\n1 cup rice",
    "",
    "",
    "",
    "1 lb ground beef\n1 can chickpeas",
    "8 oz spaghetti",
  ]
  week = shopped(week_of("", dinners), ["black beans", "rice", "ground beef", "chickpeas"])
  next = after_record(skipped(cooked(week, 1, 1), 5), day: each(1, 7))
  expect next.kitchen == "Freezer\n1 lb ground beef\n\nCupboard\n25 oz rice\n1 can chickpeas"
  expect next.record is none
}

// Friday's dinner is bought for on Sunday.
fn carried_purchase(line: Str, typed: Str, is_skipped: Bool) -> Text {
  listed = week_of("", on_friday(line))
  week = shopped(listed, [plan_on(listed, 0).purchases[0].food.name], typed: typed)
  after_record(if is_skipped { skipped(week, 5) } else { week }).kitchen
}

test carried_purchase {
  "1 can chickpeas", "3 cans", false         => "Cupboard\n2 cans chickpeas"
  "1 can chickpeas", "2 (28 oz) cans", false => "Cupboard\n1 (28 oz) can chickpeas"
  "1 (400 g) can chickpeas", "", true        => "Cupboard\n1 (400 g) can chickpeas"
  "1 can chickpeas", "1 1/2 cans", true      => ""
  "1 cup chicken broth", "", false           => ""
  "2 eggs", "", true                         => "Fridge\n12 eggs, bought Feb 28"
  "1 cup peas", "", true                     => "Freezer\n1 lb frozen peas"
  "1 lb chicken thighs", "", true            => "Freezer\n1 lb chicken thighs"
  "2 cups cooked rice", "", true             => ""
  "1 tsp sumac", "", false                   => "Cupboard\nsome sumac"
}

test "what was thawed is carried in the fridge, and the rest in the freezer" {
  week = thawed(begun("Freezer: 3 lb ground beef", on_friday("1 lb ground beef")), 4)
  expect after_record(skipped(week, 5)).kitchen
    == "Fridge\n1 lb ground beef, thawed Mar 5\n\nFreezer\n2 lb ground beef"
}

test "food that can't be measured isn't carried twice, or whole once it's been cooked from" {
  var split = shopped(week_of("", on_friday("1 lb steak")), ["steak"], typed: "3 lb")
  split.dinners[5].ingredients = "2 steaks"
  expect after_record(split).kitchen == "Freezer\n1 lb steak"

  week = cooked(begun("Freezer: 2 lb steak", ["1 lb steak"]), 1, 1)
  expect after_record(Week { ..week, kitchen: "Freezer: 4 steaks" }).kitchen
    == "Freezer\nsome steak"
  expect after_record(cooked(begun("some salsa", ["salsa, to serve"]), 1, 1)).kitchen == ""
}

test "cans aren't taken to have been opened by a dinner before they were bought" {
  var week = cooked(begun("1 can chickpeas", ["1 can chickpeas"]), 1, 1)
  week.kitchen = "some chickpeas, bought Mar 3"
  next = next_week(week, holdings(plan_on(week, 7).accounts), Calendar { today: date_on(7) })

  expect next.kitchen == "Cupboard\nsome chickpeas, bought Mar 3"
}
