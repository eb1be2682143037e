// How long food keeps once it's frozen, thawed, opened or cooked.
import ../../foods/catalog
import ../../rules/amounts { Amount, whole }
import ../../rules/ledger { no_date }
import ../helpers { accounts_of, five_day_foods, list_for, on_friday, spoils, week_of }
import ../inputs { read_week }
import ../questions { questions }
import ../week { Answer }
import ./common { date_in, keeping }

test "the day that food was frozen isn't its use-by date" {
  week = week_of("1 lb chicken thighs, frozen Jan 3", on_friday("1 lb chicken thighs"))
  expect list_for(week).is_empty()
}

test "what was cooked and then frozen doesn't spoil" {
  week = week_of("Freezer\nlasagna, made Jan 3", [])
  expect read_week(week).supplies[0].use_by == no_date
}

test "raw chicken isn't frozen by what's beside it" {
  entry = each(
    "1 lb chicken thighs and 1 bag frozen peas",
    "Freezer: 1 bag peas; Fridge: 6 eggs, 1 lb chicken thighs",
  )
  expect list_for(week_of(entry, on_friday("1 lb chicken thighs")))
    == ["chicken thighs: 1 package (1½ lb)"]
}

test "what was made or thawed keeps for a week at most, and what was cooked four days" {
  entry = each("lasagna, made", "1 box frozen spinach, thawed")
  expect keeping("{entry} Thursday") == (4, true)
  expect keeping("2 cups rice, cooked Thursday") == (1, true)
}

test "thawed beef doesn't keep until its freezer label's date" {
  beef = "1 lb ground beef"
  kitchen = "{beef}, thawed Saturday, use by Jun 1"
  expect keeping(kitchen) == (1, true)
  expect list_for(week_of(kitchen, [beef])).is_empty()
  expect list_for(week_of(kitchen, ["", beef])) == ["ground beef: 1 package (1 lb)"]
  expect keeping("{beef}, thawed, use by Jun 1") == (2, true)
  expect keeping("{beef}, thawed Saturday, use by Feb 28") == (0, false)
  expect keeping("{beef}, use by Jun 1") == (93, false)
}

test "opened ham and milk don't keep until their labels' dates" {
  week = week_of("8 oz ham, opened Feb 1, use by Mar 20", ["8 oz ham"])
  expect questions(accounts_of(week)).is_empty() and list_for(week) == ["ham: 1 package (8 oz)"]
  expect keeping("Milk, opened Feb 25, exp 3/20") == (4, true)
}

// The days that each keeps are written out here. 0 is for one that opening doesn't shorten.
table Sample | entry: Str             | opened: Int | thawed: Int {
  beef       | "1 lb ground beef"     | 2           | 2
  lamb       | "1 lb lamb shoulder"   | 2           | 2
  ham        | "8 oz ham"             | 5           | 5
  cheddar    | "1 block cheddar"      | 28          | 7
  broth      | "1 carton beef broth"  | 5           | 7
  pesto      | "1 jar pesto"          | 5           | 7
  spinach    | "1 box frozen spinach" | 0           | 7
  soy_sauce  | "1 bottle soy sauce"   | 0           | 7
  lasagna    | "1 lasagna"            | 0           | 7
}

type Age = Int where 0 <= it <= 12
type Label = Int where -9 <= it <= 120

// Ways to say that it was done so many days before Sunday.
fn ways_to_say(done: [Str], age: Age) -> List<Text> {
  days: List<Text> = [" Feb {28 - age}", " {age} days ago", " since 2/{28 - age}"]
  done.flat_map(word => (if age == 0 { days + [""] } else { days }).map(day => "{word}{day}"))
}

// Places to say it, for an entry that has a label.
fn lists_with(said: Str, entry: Str, label: Str) -> List<Text> {
  [
    "{entry}, {label}, {said}",
    "{entry}, {label} ({said})",
    "{entry}, {label}, Costco, {said}",
    "{said}:\n{entry}, {label}",
    "{said}: {entry}, {label}",
  ]
}

test "no label makes thawed or opened food keep longer, and an earlier one wins" (
  sample: Sample,
  age: Age,
  label: Label,
) {
  for (done, life) in [
    (ways_to_say(["thawed", "defrosted"], age), sample.thawed),
    (ways_to_say(["opened", "open"], age), sample.opened),
  ] {
    for said in done {
      // A line that says "frozen" is frozen under any heading.
      lists = lists_with(said, sample.entry, date_in(label))
      for list in lists.first_items(if sample == :spinach { 3 } else { 5 }) {
        is_cut_short = life > 0 and life - age < label
        expect keeping(list) == if is_cut_short { (life - age, true) } else { (label, false) }
      }
    }
  }
}

test "a label stands for what's still frozen, or is said not to be opened or thawed" {
  for sample in Sample.all {
    expect keeping("Freezer\n{sample.entry}, use by Jun 1, opened Feb 1") == (93, false)
    for said in [
      "unopened", "un-opened", "not opened", "not yet opened", "never been opened", "not frozen",
      "never frozen", "not thawed", "needs thawing", "to be defrosted", "bought Feb 1",
    ] {
      expect keeping("{sample.entry}, use by Jun 1, {said}") == (93, false)
    }
  }
}

test keeping {
  "1 box frozen spinach, thawed"                         => (7, true)
  "thawed ground beef, use by Jun 1"                     => (2, true)
  "ground beef, use by Jun 1, previously frozen"         => (2, true)
  "ground beef, use by Jun 1, thawing since Friday"      => (0, true)
  "ground beef, use by Jun 1, out of the freezer"        => (2, true)
  "an open tub of yogurt, use by Jun 1"                  => (10, true)
  "ham, bought Feb 1, opened Saturday, use by Mar 20"    => (4, true)
  "ham, bought Feb 1, opened, use by Mar 20"             => (5, true)
  "ham, opened Mar 10, use by Mar 20"                    => (5, true)
  "cheddar, opened Feb 1, thawed Saturday, use by Jun 1" => (1, true)
}

test "broth that was opened a month ago isn't asked about" {
  kitchen = "8 oz ham, opened Feb 1, use by Mar 20\n2 cups chicken broth, opened Feb 1"
  week = week_of(kitchen, ["8 oz ham\n2 cups chicken broth"])
  expect questions(accounts_of(week)).is_empty()
  expect list_for(week) == ["ham: 1 package (8 oz)", "chicken broth: 1 carton (1 quart)"]
  expect spoils(week) == ["some ham on day -22", "some chicken broth on day -22"]
}

fn has_no_date(entry: Str) -> Bool { read_week(week_of(entry, [])).supplies[0].use_by == no_date }

test "half a can keeps for five days, unless it's frozen" {
  (half, wanted) = ("half a can of coconut milk", "1/2 cup coconut milk")
  saturday: List<Str> = ["", "", "", "", "", wanted]
  expect keeping(half) == (5, true) and list_for(week_of(half, on_friday(wanted))).is_empty()
  expect list_for(week_of(half, saturday)) == ["coconut milk: 1 can (13½ oz)"]
  expect spoils(week_of(half, saturday)) == ["½ can coconut milk on day 5"]
  expect list_for(week_of("1 can coconut milk", saturday)).is_empty()
  expect list_for(week_of("Freezer\n{half}", saturday)).is_empty()
  expect has_no_date("Half a bottle of soy sauce")
}

test "an opened can, or a fraction of one, keeps five days, and no other fraction changes a date" {
  for entry in catalog.entries {
    (food, container) = (entry.food, entry.food.measures.package?.container?.one else "package")
    (name, is_five_day) = (food.name, five_day_foods.has(food.id))
    sealed = keeping("1 {container} {name}")
    for part in [
      "half a {container} of {name}",
      "0.75 {container} {name}",
      "1 1/2 {container} {name}",
      "half a (28 oz) {container} of {name}",
      "{name}, 1/3 full",
      "1 {container} {name}, half used",
    ] {
      expect keeping(part) == if is_five_day { (5, true) } else { sealed }
    }

    expect keeping("1 {container} {name}, opened") == if is_five_day { (5, true) } else { sealed }
    for unopened in ["2 (14.5 oz) {container} {name}", "1 1/2 lb {name}", "half a dozen {name}"] {
      expect not is_five_day or has_no_date(unopened)
    }
  }
}

test keeping {
  "half a can of tuna, use by Jun 1"                 => (5, true)
  "half a can of tuna, by Tuesday"                   => (2, false)
  "half a can of tuna, opened Friday"                => (3, true)
  "half a can of tuna and 1 bag rice"                => (5, true)
  "2 cans tuna and half a bag of rice, use by Jun 1" => (93, false)
  "2 cans tuna, use by 3/4"                          => (4, false)
}

test "a can is opened if the answer is that there's just a fraction of one" {
  var week = week_of("some coconut milk", [])
  key = read_week(week).supplies[0].item.key
  for (parts, is_exact, day) in [
    (whole / 2, true, week.day_of(5)),
    (whole / 2, false, no_date),
    (whole, true, no_date),
  ] {
    week.answers[key] = Answer { amount: Amount { parts, unit: :can }, is_exact }
    expect read_week(week).supplies[0].use_by == day
  }
}

const rice = "2 cups cooked rice"

test "cooked rice isn't served five days later, unless it has a date" {
  expect keeping(rice) == (4, true)
  expect list_for(week_of(rice, ["", "", "", rice])).is_empty()
  expect list_for(week_of(rice, on_friday(rice))) == ["cooked rice: 1 package (at least 2 cups)"]
  expect list_for(week_of("{rice}, by Friday", on_friday(rice))).is_empty()
  expect keeping("Leftover chili, made Thursday") == (1, true)
  expect keeping("Leftover chicken") == (2, true)
  expect read_week(week_of("sumac", [])).supplies[0].use_by == no_date
}

// The most that each keeps once it's cooked.
table Dish | food: Str        | keeps: Int {
  rice     | "rice"           | 4
  chili    | "chili"          | 4
  carrots  | "carrots"        | 4
  peas     | "peas"           | 4
  thighs   | "chicken thighs" | 2
}

table Wording | before: Str           | after: Str {
  cooked      | "2 cups cooked "      | ""
  leftover    | "some leftover "      | ""
  left_over   | "left-over "          | ""
  leftovers   | ""                    | " leftovers"
  remark      | "2 cups "             | ", cooked"
  brackets    | "2 cups "             | " (leftover)"
  heading     | "Leftovers:\n2 cups " | ""
}

type DishAge = Int where 0 <= it <= 9
type DishLabel = Int where -9 <= it <= 40

test "what's called cooked or leftover keeps four days at most, unless it's frozen or dated" (
  dish: Dish,
  wording: Wording,
  age: DishAge,
  label: DishLabel,
) {
  entry = "{wording.before}{dish.food}{wording.after}"
  expect keeping(entry) == (dish.keeps, true)
  for said in ["made Feb {28 - age}", "cooked {age} days ago", "from 2/{28 - age}"] {
    expect keeping("{entry}, {said}") == (dish.keeps - age, true)
  }

  expect read_week(week_of("{entry}, frozen", [])).supplies[0].use_by == no_date
  if dish.keeps == 4 and dish != :carrots {
    expect keeping("{entry}, {date_in(label)}") == (label, false)
  }

  // A date that may be another food's isn't its own.
  expect keeping("{entry}, hummus {date_in(label)}").0 == min(label, dish.keeps)
}

// Whether each food has four days.
fn have_four_days(kitchen: Str) -> List<Bool> {
  week = week_of(kitchen, [])
  read_week(week).supplies.map(it => it.use_by == week.day_of(4))
}

test have_four_days {
  "6 eggs, leftover chili"                  => [false, true]
  "6 eggs, some cooked rice, milk"          => [false, true, false]
  "leftover chili and 6 eggs and milk"      => [true, false, false]
  "2 cups rice, cooked earlier"             => [true, true]
  "2 cups rice, Lundberg, cooked"           => [true, true]
  "2 cups rice, bought Jan 3, cooked today" => [true]
  "2 cups uncooked rice"                    => [false]
  "2 cups rice, not cooked"                 => [false]
  "6 eggs, to be cooked"                    => [false]
  "Leftovers:\nchili\n\nsumac"              => [true, false]
  "Leftovers, use by Friday:\nchili"        => [false]
}
