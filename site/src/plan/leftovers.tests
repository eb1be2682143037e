// How long cooked food and leftovers keep.
import ../rules/ledger { no_date }
import ./helpers { date_in, keeping, list_for, on_friday, week_of }
import ./inputs { read_week }

const rice = "2 cups cooked rice"

test "cooked rice isn't served five days later, unless it has a date" {
  expect keeping(rice) == (4, true)
  expect list_for(week_of(rice, ["", "", "", rice])).is_empty()
  expect list_for(week_of(rice, on_friday(rice))) == ["cooked rice: 1 package (at least 2 cups)"]
  expect list_for(week_of("{rice}, by Friday", on_friday(rice))).is_empty()
  expect keeping("Leftover chili, made Thursday") == (1, true)
  expect keeping("Leftover chicken") == (2, true)
  expect read_week(week_of("sumac", [])).supplies[0].use_by == no_date
}

// The most that each keeps once it's cooked.
table Dish | food: Str        | keeps: Int {
  rice     | "rice"           | 4
  chili    | "chili"          | 4
  carrots  | "carrots"        | 4
  peas     | "peas"           | 4
  thighs   | "chicken thighs" | 2
}

table Wording | before: Str           | after: Str {
  cooked      | "2 cups cooked "      | ""
  leftover    | "some leftover "      | ""
  left_over   | "left-over "          | ""
  leftovers   | ""                    | " leftovers"
  remark      | "2 cups "             | ", cooked"
  brackets    | "2 cups "             | " (leftover)"
  heading     | "Leftovers:\n2 cups " | ""
}

type Age = Int where 0 <= it <= 9
type Label = Int where -9 <= it <= 40

test "what's called cooked or leftover keeps four days at most, unless it's frozen or dated" (
  dish: Dish,
  wording: Wording,
  age: Age,
  label: Label,
) {
  entry = "{wording.before}{dish.food}{wording.after}"
  expect keeping(entry) == (dish.keeps, true)
  for said in ["made Feb {28 - age}", "cooked {age} days ago", "from 2/{28 - age}"] {
    expect keeping("{entry}, {said}") == (dish.keeps - age, true)
  }

  expect read_week(week_of("{entry}, frozen", [])).supplies[0].use_by == no_date
  if dish.keeps == 4 and dish != :carrots {
    expect keeping("{entry}, {date_in(label)}") == (label, false)
  }

  // A date that may be another food's isn't its own.
  expect keeping("{entry}, hummus {date_in(label)}").0 == min(label, dish.keeps)
}

// Whether each food has four days.
fn have_four_days(kitchen: Str) -> List<Bool> {
  week = week_of(kitchen, [])
  read_week(week).supplies.map(it => it.use_by == week.day_of(4))
}

test have_four_days {
  "6 eggs, leftover chili"                  => [false, true]
  "6 eggs, some cooked rice, milk"          => [false, true, false]
  "leftover chili and 6 eggs and milk"      => [true, false, false]
  "2 cups rice, cooked earlier"             => [true, true]
  "2 cups rice, Lundberg, cooked"           => [true, true]
  "2 cups rice, bought Jan 3, cooked today" => [true]
  "2 cups uncooked rice"                    => [false]
  "2 cups rice, not cooked"                 => [false]
  "6 eggs, to be cooked"                    => [false]
  "Leftovers:\nchili\n\nsumac"              => [true, false]
  "Leftovers, use by Friday:\nchili"        => [false]
}
