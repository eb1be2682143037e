// Which written date a food has to be used by.
import ../../rules/ledger { no_date }
import ../helpers { list_for, on_friday, spoils, week_of }
import ../inputs { read_week }
import ./common { Aside, Event, FewDays, counted, date_in, keeping, weekdays }

test "a brand doesn't take a food's date" {
  week = week_of("1 tub sour cream, Daisy, exp Feb 20", ["", "1/2 cup sour cream"])
  expect list_for(week) == ["sour cream: 1 tub (8 oz)"]
  expect spoils(week).has("1 tub sour cream on day -8")
}

test "raw meat doesn't keep until the date of what's listed after it" {
  entry = each("1 lb chicken thighs, hummus exp 3/20", "1 lb chicken thighs, Perdue, by Friday")
  week = week_of(entry, on_friday("1 lb chicken thighs"))
  expect list_for(week) == ["chicken thighs: 1 package (1½ lb)"]
  expect spoils(week).has("1 lb chicken thighs on day 2")
  expect read_week(week).supplies[0].is_date_guessed
}

test "a date straight after a food is its own, however late" {
  entry = each("1 lb chicken thighs, by Friday", "1 lb chicken thighs, by Friday, Perdue")
  expect list_for(week_of(entry, on_friday("1 lb chicken thighs"))).is_empty()
}

test "milk that goes bad on Tuesday isn't served on Friday" {
  date = each("goes bad Tuesday", "goes off Tuesday", "good for 2 more days")
  week = week_of("1 quart milk, {date}", on_friday("2 cups milk"))
  expect list_for(week) == ["milk: 1 carton (½ gallon)"]
  expect spoils(week) == ["1 quart milk on day 2"]
}

type Days = Int where -9 <= it <= 40
type Letter = Int where 0 <= it < 26

const foods: List<Str> = [
  "1 lb chicken thighs",
  "ham",
  "1 tub sour cream",
  "6 eggs, bought Feb 5",
  "1 lb salmon, use by Mar 4",
  "1 bag rice",
  "1 lb frozen shrimp",
  "2 persimmons",
  "milk and eggs",
]

test keeping {
  "ham, kefir, by Friday"                               => (5, true)
  "ham, kefir, by Thursday"                             => (4, false)
  "ham, kefir, by Saturday"                             => (5, true)
  "ham by Saturday, kefir, by Mar 20"                   => (6, false)
  "ham and eggs and kefir by Saturday"                  => (5, true)
  "ham and eggs by Saturday"                            => (6, false)
  "ham, Fred, by Saturday"                              => (5, true)
  "ham, hummus bought Feb 25 exp 3/20"                  => (2, true)
  "(Perdue) chicken thighs, by Friday"                  => (5, false)
  "chicken thighs, by Friday (Perdue)"                  => (5, false)
  "chicken thighs, by Friday at the latest"             => (5, false)
  "chicken thighs, Perdue, by Friday at the latest"     => (2, true)
  "by Friday, 1 lb chicken thighs"                      => (5, false)
  "chicken thighs (at least 2 lb), boneless, by Friday" => (5, false)
  "chicken thighs (6 pieces, half used), bought Sat, top shelf, by Friday" => (5, false)
}

test "a date after an unknown word counts only if it's earlier than the food's would be" (
  letters: List<Letter>,
  aside: Aside,
  days: Days,
) {
  word = "zz" + letters.first_items(8).map(it => "{Char(u8(97 + it))}").join("")
  for food in foods {
    alone = keeping(food)
    expect keeping("{food}{aside.before}{word}{aside.after}{date_in(days)}")
      == if days < alone.0 { (days, false) } else { alone }
  }
}

test "a day that isn't said to be a use-by date never lengthens a food's life" (age: FewDays) {
  for words in ["for", "cook", "had", "in the fridge", "marinated", "trimmed", "still sealed"] {
    for day in ["{weekdays[age]}", "Mar {age}", "{age} days", "1-{age} days"] {
      expect keeping("1 lb chicken thighs, {words} {day}").0 <= 2
    }
  }
}

test "food that the list says is past its date isn't served" {
  entry = each(
    "1 quart milk, past its date",
    "Expired:\n1 quart milk",
    "Use by Monday:\n6 eggs\n1 quart milk",
    "Use by Monday: 6 eggs, 1 quart milk",
  )
  expect list_for(week_of(entry, on_friday("1 cup milk"))) == ["milk: 1 carton (½ gallon)"]
}

test "a heading's date shortens the life of each food under it, and of no other" (
  days: Days,
  place: u8,
) {
  label = ["", "Fridge, ", "Leftovers, "][Int(place) % 3]
  for food in foods {
    alone = keeping(food)
    expected = min(days, alone.0)
    for list in [
      "{label}{date_in(days)}:\n{food}",
      "{label}{date_in(days)}:\n1 lemon\n{food}",
      "{date_in(days)}: 1 lemon, {food}",
    ] {
      week = week_of("{list}\n\n1 bag flour", [])
      kept = read_week(week).supplies.filter(it => it.food.id != "lemons")
      expect kept[0].use_by - week.day_of(0) == expected
      expect kept.last()?.use_by == no_date
    }
  }
}

test "a heading that's only a day, such as the list's own, dates nothing" {
  expect keeping("{each("Feb 20", "Saturday", "Fridge as of Feb 20", "Expiring soon")}:\nmilk")
    == (7, true)
}

test "food that's said to have spoiled is past its date, wherever that's said" (aside: Aside) {
  for said in [
    "expired",
    "out of date",
    "past its date",
    "past date",
    "past their date",
    "2 days past its date",
    "gone off",
    "gone bad",
    "went off",
    "went bad",
    "rotten",
    "smells off",
  ] {
    for food in foods {
      expect keeping("{food}{aside.before}{said}").0 < 0 and keeping("{said}:\n{food}").0 < 0
    }
  }
}

type Age = Int where 0 <= it <= 20
type Weekday = Int where 0 <= it < 7

// Lists that say when a food was bought, each without and with a bare weekday.
fn with_and_without(food: Str, bought: Str, weekday: Str) -> List<(Text, Text)> {
  lists: List<Text> = [
    "{food}, {bought}< ({weekday})>",
    "{food}, {bought}<, {weekday}>",
    "{food}, {bought}< on {weekday}>",
    "{food} ({bought}< - {weekday}>)",
    "{food}< ({weekday})>, {bought}",
    "{food}, {bought} at Costco< ({weekday})>",
    "{food}< ({weekday})>, Perdue, {bought}",
    "{food}, packed Feb 5, {bought}< ({weekday})>",
    "{food}, {bought}< ({weekday})>, use by Mar 4",
    "{food}, {bought}< ({weekday})>, Perdue, by Mar 20",
    "{bought}:\n{food}< ({weekday})>",
    "{bought}< ({weekday})>: {food}",
    "Freezer\n{food}, {bought}< ({weekday})>",
  ]

  lists.map(list => {
    (before, after) = (list.cut('<').0, list.cut('>').1 else "")
    ("{before}{after}", list.replace("<", "").replace(">", ""))
  })
}

test "a bare weekday never lengthens the life of what has a day of buying" (
  event: Event,
  age: Age,
  other: Weekday,
) {
  own = (-age).floor_mod(7)
  for food in ["1 lb ground beef", "8 oz ham", "2 cups leftover rice"] {
    for bought in ["{event.name} Feb {28 - age}", "{event.name} {age} days ago"] {
      for (without, with_own) in with_and_without(food, bought, weekdays[own]) {
        expect keeping(with_own) == keeping(without)
      }

      for (without, with_other) in with_and_without(food, bought, weekdays[other]) {
        expect keeping(with_other).0 <= keeping(without).0
      }
    }
  }
}

test "a bare weekday doesn't keep in the kitchen what was bought at an unknown time" (
  day: Weekday,
) {
  expect counted("1 lb ground beef, bought last weekend ({weekdays[day]})") == ""
}

test keeping {
  "8 oz ham, bought today (Tuesday)"         => (2, false)
  "8 oz ham, bought today (Sunday), Tuesday" => (2, false)
  "1 lb ground beef, bought Feb 20, by Sat"  => (6, false)
  "1 lb ground beef (Thursday)"              => (4, false)
}
