// How long the plan takes a food in the kitchen to keep.
import ../rules/ledger { no_date }
import ./helpers { date_in, keeping, list_for, on_friday, spoils, week_of }
import ./inputs { read_week }

type Days = Int where -9 <= it <= 40
type Letter = Int where 0 <= it < 26

const foods: List<Str> = [
  "1 lb chicken thighs",
  "ham",
  "1 tub sour cream",
  "6 eggs, bought Feb 5",
  "1 lb salmon, use by Mar 4",
  "1 bag rice",
  "1 lb frozen shrimp",
  "2 persimmons",
  "milk and eggs",
]

table Aside      | before: Str     | after: Str {
  own_part       | ", "            | " "
  between_commas | ", "            | ", "
  after_a_brand  | ", Costco, "    | ", "
  after_a_place  | ", top shelf, " | " "
  brackets       | " ("            | "), "
  dashes         | " - "           | " - "
  slash          | " / "           | " "
  from_a_shop    | " from "        | ", "
}

test keeping {
  "ham, kefir, by Friday"                               => (5, true)
  "ham, kefir, by Thursday"                             => (4, false)
  "ham, kefir, by Saturday"                             => (5, true)
  "ham by Saturday, kefir, by Mar 20"                   => (6, false)
  "ham and eggs and kefir by Saturday"                  => (5, true)
  "ham and eggs by Saturday"                            => (6, false)
  "ham, Fred, by Saturday"                              => (5, true)
  "ham, hummus bought Feb 25 exp 3/20"                  => (2, true)
  "(Perdue) chicken thighs, by Friday"                  => (5, false)
  "chicken thighs, by Friday (Perdue)"                  => (5, false)
  "chicken thighs, by Friday at the latest"             => (5, false)
  "chicken thighs, Perdue, by Friday at the latest"     => (2, true)
  "by Friday, 1 lb chicken thighs"                      => (5, false)
  "chicken thighs (at least 2 lb), boneless, by Friday" => (5, false)
  "chicken thighs (6 pieces, half used), bought Sat, top shelf, by Friday" => (5, false)
}

test "a date after an unknown word counts only if it's earlier than the food's would be" (
  letters: List<Letter>,
  aside: Aside,
  days: Days,
) {
  word = "zz" + letters.first_items(8).map(it => "{Char(u8(97 + it))}").join("")
  for food in foods {
    alone = keeping(food)
    expect keeping("{food}{aside.before}{word}{aside.after}{date_in(days)}")
      == if days < alone.0 { (days, false) } else { alone }
  }
}

test "chicken that was thawed or bought days ago isn't served" {
  past = each("thawed Thursday", "defrosted Friday", "bought a week ago", "5 days old")
  expect list_for(week_of("1 lb chicken thighs, {past}", ["1 lb chicken thighs"]))
    == ["chicken thighs: 1 package (1½ lb)"]
}

test "the day that food was frozen isn't its use-by date" {
  week = week_of("1 lb chicken thighs, frozen Jan 3", on_friday("1 lb chicken thighs"))
  expect list_for(week).is_empty()
}

type Age = Int where 1 <= it <= 6

const weekdays: List<Str> = ["Sunday", "Mon", "Tuesday", "Wed", "Thursday", "Fri", "Saturday"]

// Each of the ways to name the day that was so many days before Sunday.
fn days_back(age: Age) -> List<Text> {
  spelled = ["one", "two", "three", "four", "five", "six"][age - 1]
  [
    "{weekdays[7 - age]}",
    "on {weekdays[7 - age]}",
    "last {weekdays[7 - age]}",
    "Feb {28 - age}",
    "2/{28 - age}",
    "{age} days ago",
    "{spelled} days ago",
    "about 0-{age} days ago",
  ]
}

test "a food's usual life counts from the day that it was bought, opened, thawed or cooked" (
  age: Age,
  aside: Aside,
) {
  events: List<Str> = [
    "bought", "bought at Costco", "purchased", "got", "packed", "opened", "open", "thawed",
    "defrosted", "cooked", "made",
  ]

  for (food, keeps) in [("1 lb chicken thighs", 2), ("milk", 7)] {
    for said in events.flat_map(event => days_back(age).map(day => "{event} {day}")) {
      life = if said.starts_with("cooked") { min(keeps, 4) } else { keeps }
      expect keeping("{food}{aside.before}{said}") == (life - age, true)
    }

    expect keeping("{food}{aside.before}{age} days old") == (keeps - age, true)
    expect keeping("{food}{aside.before}bought {age} weeks ago") == (keeps - 7 * age, true)
  }
}

test "a day that isn't said to be a use-by date never lengthens a food's life" (age: Age) {
  for words in ["for", "cook", "had", "in the fridge", "marinated", "trimmed", "still sealed"] {
    for day in ["{weekdays[age]}", "Mar {age}", "{age} days", "1-{age} days"] {
      expect keeping("1 lb chicken thighs, {words} {day}").0 <= 2
    }
  }
}

test "what was made or thawed keeps for a week at most, and what was cooked four days" {
  entry = each("lasagna, made", "1 box frozen spinach, thawed")
  expect keeping("{entry} Thursday") == (4, true)
  expect keeping("2 cups rice, cooked Thursday") == (1, true)
}

test "what was cooked and then frozen doesn't spoil" {
  week = week_of("Freezer\nlasagna, made Jan 3", [])
  expect read_week(week).supplies[0].use_by == no_date
}

test "raw chicken isn't frozen by what's beside it" {
  entry = each(
    "1 lb chicken thighs and 1 bag frozen peas",
    "Freezer: 1 bag peas; Fridge: 6 eggs, 1 lb chicken thighs",
  )
  expect list_for(week_of(entry, on_friday("1 lb chicken thighs")))
    == ["chicken thighs: 1 package (1½ lb)"]
}

test "food that the list says is past its date isn't served" {
  entry = each(
    "1 quart milk, past its date",
    "Expired:\n1 quart milk",
    "Use by Monday:\n6 eggs\n1 quart milk",
    "Use by Monday: 6 eggs, 1 quart milk",
  )
  expect list_for(week_of(entry, on_friday("1 cup milk"))) == ["milk: 1 carton (½ gallon)"]
}

test "a heading's date shortens the life of each food under it, and of no other" (
  days: Days,
  place: u8,
) {
  label = ["", "Fridge, ", "Leftovers, "][Int(place) % 3]
  for food in foods {
    alone = keeping(food)
    expected = min(days, alone.0)
    for list in [
      "{label}{date_in(days)}:\n{food}",
      "{label}{date_in(days)}:\n1 lemon\n{food}",
      "{date_in(days)}: 1 lemon, {food}",
    ] {
      week = week_of("{list}\n\n1 bag flour", [])
      kept = read_week(week).supplies.filter(it => it.food.id != "lemons")
      expect kept[0].use_by - week.day_of(0) == expected
      expect kept.last()?.use_by == no_date
    }
  }
}

test "a heading that's only a day, such as the list's own, dates nothing" {
  expect keeping("{each("Feb 20", "Saturday", "Fridge as of Feb 20", "Expiring soon")}:\nmilk")
    == (7, true)
}

test "food that's said to have spoiled is past its date, wherever that's said" (aside: Aside) {
  for said in [
    "expired",
    "out of date",
    "past its date",
    "past date",
    "past their date",
    "2 days past its date",
    "gone off",
    "gone bad",
    "went off",
    "went bad",
    "rotten",
    "smells off",
  ] {
    for food in foods {
      expect keeping("{food}{aside.before}{said}").0 < 0 and keeping("{said}:\n{food}").0 < 0
    }
  }
}

test "raw meat that isn't in the catalog isn't served after five days in the fridge" {
  line = each("2 lb chicken wings", "1 lb ground lamb", "1 lb fresh tuna")
  week = week_of(line, on_friday(line))
  expect list_for(week).size == 1 and spoils(week)[0].ends_with("on day 2")
}
