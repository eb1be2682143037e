// How long food keeps from when it was bought. However a line says that it's old, it's never taken
// for new.
import ../../reading/days { Calendar, write_date }
import ../following { read_week_on }
import ../helpers {
  begun, date_on, list_for, on_friday, on_night, shopped, spoils, sunday, week_of,
}
import ../inputs { read_week }
import ../week { Week }
import ./common { Aside, Event, FewDays, counted, keeping, weekdays }

test "raw meat that isn't in the catalog isn't served after five days in the fridge" {
  line = each("2 lb chicken wings", "1 lb ground lamb", "1 lb fresh tuna")
  week = week_of(line, on_friday(line))
  expect list_for(week).size == 1 and spoils(week)[0].ends_with("on day 2")
}

test "chicken that was thawed or bought days ago isn't served" {
  past = each("thawed Thursday", "defrosted Friday", "bought a week ago", "5 days old")
  expect list_for(week_of("1 lb chicken thighs, {past}", ["1 lb chicken thighs"]))
    == ["chicken thighs: 1 package (1½ lb)"]
}

// Each of the ways to name the day that was so many days before Sunday.
fn days_back(age: FewDays) -> List<Text> {
  spelled = ["one", "two", "three", "four", "five", "six"][age - 1]
  [
    "{weekdays[7 - age]}",
    "on {weekdays[7 - age]}",
    "last {weekdays[7 - age]}",
    "Feb {28 - age}",
    "2/{28 - age}",
    "{age} days ago",
    "{spelled} days ago",
    "about 0-{age} days ago",
  ]
}

test "a food's usual life counts from the day that it was bought, opened, thawed or cooked" (
  age: FewDays,
  aside: Aside,
) {
  events: List<Str> = [
    "bought", "bought at Costco", "purchased", "got", "packed", "opened", "open", "thawed",
    "defrosted", "cooked", "made",
  ]

  for (food, keeps) in [("1 lb chicken thighs", 2), ("milk", 7)] {
    for said in events.flat_map(event => days_back(age).map(day => "{event} {day}")) {
      life = if said.starts_with("cooked") { min(keeps, 4) } else { keeps }
      expect keeping("{food}{aside.before}{said}") == (life - age, true)
    }

    expect keeping("{food}{aside.before}{age} days old") == (keeps - age, true)
    expect keeping("{food}{aside.before}bought {age} weeks ago") == (keeps - 7 * age, true)
  }
}

// `age` is the fewest days before Sunday, February 28 that the words could mean.
table When      | text: Str               | age: Int {
  this_morning  | "this morning"          | 0
  last_evening  | "yesterday evening"     | 1
  recently      | "recently"              | 1
  on_friday     | "on Friday"             | 2
  other_day     | "the other day"         | 2
  midweek       | "earlier this week"     | 2
  few_days      | "a few days ago"        | 3
  a_while       | "a while back"          | 3
  weekend       | "last weekend"          | 7
  hedged        | "last weekend I think"  | 7
  over_a_week   | "over a week ago"       | 7
  dashed        | "2-20"                  | 8
  dashed_year   | "on 2-20-27"            | 8
  with_weekday  | "Sat 2-20"              | 8
  saturdays     | "two Saturdays ago"     | 8
  week_before   | "the week before last"  | 8
  part_of_month | "mid-Feb"               | 8
  couple        | "a couple of weeks ago" | 14
  fortnight     | "a fortnight ago"       | 14
  ages          | "ages ago"              | 14
  month         | "in January"            | 28
  no_such_day   | "1/32"                  | 28
  year          | "in 2026"               | 59
  holiday       | "before Christmas"      | 66
  season        | "last summer"           | 150
}

table Between | text: Str {
  nothing     | " "
  colon       | ": "
  shop        | " at Costco "
  long_shop   | " at the big farmers market downtown "
  own_clause  | " at Costco, "
  pronoun     | " it "
}

table Place | before: Str  | after: Str {
  comma     | ", "         | ""
  brackets  | " ("         | ")"
  dash      | " - "        | ""
  bare      | " "          | ""
  past_name | ", Perdue, " | ""
}

data Saying { event: Event, between: Between, when: When, place: Place }

fn Saying.text(self) -> Text {
  "{@place.before}{@event.name}{@between.text}{@when.text}{@place.after}"
}

test "food that's said to be old keeps no longer than usual from then, or is left out" (
  saying: Saying,
) {
  for (food, keeps) in [("1 lb ground beef", 2), ("1 lb lamb", 2), ("1 quart milk", 7)] {
    week = week_of("{food}{saying.text()}", [])
    inputs = read_week(week)
    dated = inputs.supplies.filter(it => it.food.keeps is not none)
    expect dated.all(it => it.use_by - week.day_of(0) <= keeps - saying.when.age)

    // With no comma, the "at Costco" becomes part of an unknown name, as it does with no day.
    is_renamed = saying.place == :bare and inputs.supplies.any(it => not it.food.is_known())
    expect not dated.is_empty()
      or is_renamed
      or inputs.kitchen.left_out.any(it => it.1 == :bad_date)
  }
}

test "words about time aren't listed as a food" (event: Event, when: When) {
  supplies = read_week(week_of("1 lb ground beef, {event.name} {when.text}", [])).supplies
  expect supplies.all(it => it.food.id == "ground beef" or when == :hedged)
}

test "when food was bought makes no difference if it's frozen, dated or long-lived" (
  when: When,
  place: Place,
) {
  saying = Saying { event: :bought, between: :nothing, when, place }
  for line in [
    "Freezer\n1 lb ground beef",
    "1 lb frozen shrimp",
    "1 lb ground beef, use by Thu",
    "2 lb flour",
    "1 jar salsa",
    "3 persimmons",
  ] {
    (plain, said) = (read_week(week_of(line, [])), read_week(week_of(line + saying.text(), [])))
    expect said.kitchen.left_out.is_empty()
    expect min(said.supplies[0].use_by, far_off) == min(plain.supplies[0].use_by, far_off)
    expect said.supplies[0].amount == plain.supplies[0].amount or when == :hedged
  }
}

// A day that's read gives flour a date, which is a year on.
const far_off = sunday.day_number() + 100

test "words that aren't about time leave no food out" (event: Event, place: Place) {
  for said in [
    "at Costco", "at 7-11", "from Spring Farms", "on sale", "in bulk", "for Tuesday",
    "for the weekend", "2-3 lb", "with day-old bread", "at the Sun Market",
  ] {
    line = "1 lb ground beef{place.before}{event.name} {said}{place.after}"
    expect read_week(week_of(line, [])).kitchen.left_out.is_empty()
  }
}

test "a word about time in a food's name leaves no food out" {
  for line in [
    "frozen spring rolls", "got 2 spring onions", "got sun-dried tomatoes", "cooked Christmas ham",
    "opened winter squash", "got 2-3 carrots",
  ] {
    expect read_week(week_of(line, [])).supplies.size == 1
  }
}

test counted {
  "1 lb ham, bought at Costco in January, frozen"        => "ham"
  "1 lb ham, bought at Costco, last weekend, use by Thu" => "ham"
  "1 lb mystery, bought last weekend"                    => ""
  "1 lb ham and 1 bag rice, bought in January"           => "rice"
  "1 lb ham, 6 eggs, bought in January"                  => "ham"
  "Bought last weekend:\n1 lb ham\n1 bag rice\n\nmilk"   => "rice, milk"
  "Bought last weekend: 1 lb ham, 1 bag rice, 6 eggs"    => "rice"
  "Use by Friday:\n1 lb ham, bought in January"          => ""
  "1 lb ham, Perdue, by Friday, bought in January"       => "perdue"
  "1 bottle soy sauce, opened in January"                => "soy sauce"
  "half a jar of salsa, bought in January"               => ""
  "chili, made last weekend"                             => ""
  "leftover chili from last weekend"                     => ""
  "1 lb ham, frozen in January, thawed yesterday"        => "ham"
}

test keeping {
  "1 lb ground beef, bought this morning"            => (2, true)
  "1 lb ground beef, bought earlier today"           => (2, true)
  "1 lb ground beef, bought Saturday morning"        => (1, true)
  "1 lb ground beef, bought on sale yesterday"       => (1, true)
  "1 lb ground beef, from Costco yesterday"          => (1, true)
  "1 lb ground beef, thawed in the fridge on Friday" => (0, true)
  "1 lb cooked ham Tuesday"                          => (2, false)
}

// Each food's first and last days, counted from Sunday, as the list is read on that `day`.
fn days_in(week: Week, day: Int) -> List<(Int, Int)> {
  start = week.day_of(0)
  read_week_on(week, start + day).supplies.map(it => (max(0, it.since - start), it.use_by - start))
}

fn on_thursday(kitchen: Str) -> List<(Int, Int)> { days_in(begun(kitchen, []), 4) }

test "a date of buying up to today is believed, however it's written" {
  for verb in ["bought", "purchased", "got", "Bought on", "bought:", "got at Costco on"] {
    for date in ["Mar 4", "3/4", "4th of March", "the 4th", "Thu 3/4", "2027-03-04", "3.4.27"] {
      for line in ["1 lb ground beef, {verb} {date}", "1 lb ground beef ({verb} {date})"] {
        week = begun(line, on_night(4, "1 lb ground beef"))
        expect days_in(week, 4) == [(4, 6)] and list_for(week, day: 4).is_empty()
      }
    }
  }
}

test "a later day of buying isn't believed before the shopping, or before that day comes" {
  week =
    week_of("1 lb ground beef, {each("bought", "purchased", "got", "bought at Aldi")} Mar 4", [])
  expect read_week_on(week, week.day_of(5)).supplies == read_week(week).supplies
  expect read_week_on(shopped(week, []), week.day_of(3)).supplies == read_week(week).supplies
}

test "only a calendar date of buying in its own entry makes food newer than the list" {
  for kitchen in [
    "ground beef",
    "ground beef, bought today",
    "ground beef, got Sun",
    "ground beef, bought tomorrow",
    "ground beef, bought next Wed",
    "ground beef, bought in 2 days",
    "ground beef, from Mar 3",
    "ground beef, bought 3/4 lb",
    "Bought Mar 3:\nground beef",
    "Bought Mar 3: ground beef",
    "Got Mar 3: ground beef",
    "ground beef, hummus bought Mar 3",
    "ground beef, ham bought Mar 3",
    "ground beef, Costco, bought Mar 3",
    "ground beef, hummus, bought Mar 3 at Costco",
  ] {
    expect on_thursday(kitchen)[0] == (0, 2)
  }
}

test "a date of buying that comes before an unknown word is the food's own" {
  expect on_thursday("ground beef, {each("bought", "got")} 3/4 at Costco")[0] == (4, 6)
  expect on_thursday("Fridge: ground beef and ham, bought Mar 3") == [(3, 5), (3, 8)]
}

test "whatever else is said of food that was bought this week can still shorten its life" {
  for (entry, last_day) in [
    ("ground beef, bought Mar 3, use by Mar 9", 9),
    ("ground beef, bought Mar 3, thawed", 2),
    ("spinach, bought Mar 3, opened", 5),
    ("half a can of chickpeas, bought Mar 3", 5),
    ("cooked rice, bought Mar 3", 7),
    ("rice, cooked today, bought Mar 3", 4),
    ("Use by Thursday:\nspinach, bought Mar 3", 4),
  ] {
    expect on_thursday(entry) == [(3, last_day)]
  }
}

test "in a list that's begun on Wednesday, Monday can't have what's said to be bought since" {
  for (said, first_day) in [("", 0), ("bought today", 3), ("got Tue", 2), ("bought Mar 3", 3)] {
    var week = begun("4 eggs, {said}", [])
    week.calendar.today = date_on(3)
    expect days_in(week, 3)[0].0 == first_day
  }
}

test "the date that the page says to add is believed, however old the list is" (age: u16) {
  var week = begun("", [])
  week.calendar = Calendar { today: date_on(-Int(age % 1000)), is_month_first: age % 2 == 0 }

  week.kitchen = "ground beef, bought {write_date(week.day_of(3), week.calendar.today)}"
  expect days_in(week, 3) == [(3, 5)]
}
