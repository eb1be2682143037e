// However a line says that food is old, it's never taken for new.
import ./helpers { keeping, sunday, week_of }
import ./inputs { read_week }

// `age` is the fewest days before Sunday, February 28 that the words could mean.
table When      | text: Str               | age: Int {
  this_morning  | "this morning"          | 0
  last_evening  | "yesterday evening"     | 1
  recently      | "recently"              | 1
  on_friday     | "on Friday"             | 2
  other_day     | "the other day"         | 2
  midweek       | "earlier this week"     | 2
  few_days      | "a few days ago"        | 3
  a_while       | "a while back"          | 3
  weekend       | "last weekend"          | 7
  hedged        | "last weekend I think"  | 7
  over_a_week   | "over a week ago"       | 7
  dashed        | "2-20"                  | 8
  dashed_year   | "on 2-20-27"            | 8
  with_weekday  | "Sat 2-20"              | 8
  saturdays     | "two Saturdays ago"     | 8
  week_before   | "the week before last"  | 8
  part_of_month | "mid-Feb"               | 8
  couple        | "a couple of weeks ago" | 14
  fortnight     | "a fortnight ago"       | 14
  ages          | "ages ago"              | 14
  month         | "in January"            | 28
  no_such_day   | "1/32"                  | 28
  year          | "in 2026"               | 59
  holiday       | "before Christmas"      | 66
  season        | "last summer"           | 150
}

type Event = bought | purchased | got | packed | made | opened | thawed | cooked

table Between | text: Str {
  nothing     | " "
  colon       | ": "
  shop        | " at Costco "
  long_shop   | " at the big farmers market downtown "
  own_clause  | " at Costco, "
  pronoun     | " it "
}

table Place | before: Str  | after: Str {
  comma     | ", "         | ""
  brackets  | " ("         | ")"
  dash      | " - "        | ""
  bare      | " "          | ""
  past_name | ", Perdue, " | ""
}

data Saying { event: Event, between: Between, when: When, place: Place }

fn Saying.text(self) -> Text {
  "{@place.before}{@event.name}{@between.text}{@when.text}{@place.after}"
}

test "food that's said to be old keeps no longer than usual from then, or is left out" (
  saying: Saying,
) {
  for (food, keeps) in [("1 lb ground beef", 2), ("1 lb lamb", 2), ("1 quart milk", 7)] {
    week = week_of("{food}{saying.text()}", [])
    inputs = read_week(week)
    dated = inputs.supplies.filter(it => it.food.keeps is not none)
    expect dated.all(it => it.use_by - week.day_of(0) <= keeps - saying.when.age)

    // With no comma, the "at Costco" becomes part of an unknown name, as it does with no day.
    is_renamed = saying.place == :bare and inputs.supplies.any(it => not it.food.is_known())
    expect not dated.is_empty()
      or is_renamed
      or inputs.kitchen.left_out.any(it => it.1 == :bad_date)
  }
}

test "words about time aren't listed as a food" (event: Event, when: When) {
  supplies = read_week(week_of("1 lb ground beef, {event.name} {when.text}", [])).supplies
  expect supplies.all(it => it.food.id == "ground beef" or when == :hedged)
}

test "when food was bought makes no difference if it's frozen, dated or long-lived" (
  when: When,
  place: Place,
) {
  saying = Saying { event: :bought, between: :nothing, when, place }
  for line in [
    "Freezer\n1 lb ground beef",
    "1 lb frozen shrimp",
    "1 lb ground beef, use by Thu",
    "2 lb flour",
    "1 jar salsa",
    "3 persimmons",
  ] {
    (plain, said) = (read_week(week_of(line, [])), read_week(week_of(line + saying.text(), [])))
    expect said.kitchen.left_out.is_empty()
    expect min(said.supplies[0].use_by, far_off) == min(plain.supplies[0].use_by, far_off)
    expect said.supplies[0].amount == plain.supplies[0].amount or when == :hedged
  }
}

// A day that's read gives flour a date, which is a year on.
const far_off = sunday.day_number() + 100

test "words that aren't about time leave no food out" (event: Event, place: Place) {
  for said in [
    "at Costco", "at 7-11", "from Spring Farms", "on sale", "in bulk", "for Tuesday",
    "for the weekend", "2-3 lb", "with day-old bread", "at the Sun Market",
  ] {
    line = "1 lb ground beef{place.before}{event.name} {said}{place.after}"
    expect read_week(week_of(line, [])).kitchen.left_out.is_empty()
  }
}

test "a word about time in a food's name leaves no food out" {
  for line in [
    "frozen spring rolls", "got 2 spring onions", "got sun-dried tomatoes", "cooked Christmas ham",
    "opened winter squash", "got 2-3 carrots",
  ] {
    expect read_week(week_of(line, [])).supplies.size == 1
  }
}

// The foods that are counted on, once "mystery" has been corrected to ground beef.
fn counted(kitchen: Str) -> Text {
  var week = week_of(kitchen, [])
  week.pairings["?mystery"] = "ground beef"
  read_week(week).supplies.map(it => it.food.name).join(", ")
}

test counted {
  "1 lb ham, bought at Costco in January, frozen"        => "ham"
  "1 lb ham, bought at Costco, last weekend, use by Thu" => "ham"
  "1 lb mystery, bought last weekend"                    => ""
  "1 lb ham and 1 bag rice, bought in January"           => "rice"
  "1 lb ham, 6 eggs, bought in January"                  => "ham"
  "Bought last weekend:\n1 lb ham\n1 bag rice\n\nmilk"   => "rice, milk"
  "Bought last weekend: 1 lb ham, 1 bag rice, 6 eggs"    => "rice"
  "Use by Friday:\n1 lb ham, bought in January"          => ""
  "1 lb ham, Perdue, by Friday, bought in January"       => "perdue"
  "1 bottle soy sauce, opened in January"                => "soy sauce"
  "half a jar of salsa, bought in January"               => ""
  "chili, made last weekend"                             => ""
  "leftover chili from last weekend"                     => ""
  "1 lb ham, frozen in January, thawed yesterday"        => "ham"
}

test keeping {
  "1 lb ground beef, bought this morning"            => (2, true)
  "1 lb ground beef, bought earlier today"           => (2, true)
  "1 lb ground beef, bought Saturday morning"        => (1, true)
  "1 lb ground beef, bought on sale yesterday"       => (1, true)
  "1 lb ground beef, from Costco yesterday"          => (1, true)
  "1 lb ground beef, thawed in the fridge on Friday" => (0, true)
  "1 lb cooked ham Tuesday"                          => (2, false)
}

type Age = Int where 0 <= it <= 20
type Weekday = Int where 0 <= it < 7

const weekdays: List<Str> = ["Sunday", "Mon", "Tuesday", "Wed", "Thurs", "Friday", "Saturday"]

// Lists that say when a food was bought, each without and with a bare weekday.
fn with_and_without(food: Str, bought: Str, weekday: Str) -> List<(Text, Text)> {
  lists: List<Text> = [
    "{food}, {bought}< ({weekday})>",
    "{food}, {bought}<, {weekday}>",
    "{food}, {bought}< on {weekday}>",
    "{food} ({bought}< - {weekday}>)",
    "{food}< ({weekday})>, {bought}",
    "{food}, {bought} at Costco< ({weekday})>",
    "{food}< ({weekday})>, Perdue, {bought}",
    "{food}, packed Feb 5, {bought}< ({weekday})>",
    "{food}, {bought}< ({weekday})>, use by Mar 4",
    "{food}, {bought}< ({weekday})>, Perdue, by Mar 20",
    "{bought}:\n{food}< ({weekday})>",
    "{bought}< ({weekday})>: {food}",
    "Freezer\n{food}, {bought}< ({weekday})>",
  ]

  lists.map(list => {
    (before, after) = (list.cut('<').0, list.cut('>').1 else "")
    ("{before}{after}", list.replace("<", "").replace(">", ""))
  })
}

test "a bare weekday never lengthens the life of what has a day of buying" (
  event: Event,
  age: Age,
  other: Weekday,
) {
  own = (-age).floor_mod(7)
  for food in ["1 lb ground beef", "8 oz ham", "2 cups leftover rice"] {
    for bought in ["{event.name} Feb {28 - age}", "{event.name} {age} days ago"] {
      for (without, with_own) in with_and_without(food, bought, weekdays[own]) {
        expect keeping(with_own) == keeping(without)
      }

      for (without, with_other) in with_and_without(food, bought, weekdays[other]) {
        expect keeping(with_other).0 <= keeping(without).0
      }
    }
  }
}

test "a bare weekday doesn't keep in the kitchen what was bought at an unknown time" (
  day: Weekday,
) {
  expect counted("1 lb ground beef, bought last weekend ({weekdays[day]})") == ""
}

test keeping {
  "8 oz ham, bought today (Tuesday)"         => (2, false)
  "8 oz ham, bought today (Sunday), Tuesday" => (2, false)
  "1 lb ground beef, bought Feb 20, by Sat"  => (6, false)
  "1 lb ground beef (Thursday)"              => (4, false)
}
