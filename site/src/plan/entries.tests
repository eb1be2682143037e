// What the plan makes of a kitchen's entry that gives both a count and a weight.
import ../rules/amounts { Amount, whole }
import ../rules/wording { describe, tidy }
import ./helpers { accounts_of, list_for, spoils, week_of }
import ./inputs { read_week }
import ./questions { questions }
import ./servings { servings }
import ./week { Answer, Week }

test "the chicken that's in the kitchen isn't bought, asked about or left to spoil" {
  for (kitchen, recipe) in [
    ("1 whole chicken (3 1/2 lb)", "1 whole chicken"),
    ("1 whole chicken (4 lb)", "1 whole chicken (4 lb)"),
  ] {
    week = week_of(kitchen, [recipe])
    expect list_for(week).is_empty() and spoils(week).is_empty()
    expect questions(accounts_of(week)).is_empty()
  }
}

test "one heavy chicken isn't two" {
  week = week_of(each("1 whole chicken (8 lb)", "1 (8 lb) whole chicken"), [
    "1 whole chicken",
    "1 whole chicken",
  ])
  expect list_for(week) == ["whole chicken: 1"]
}

// What the kitchen gives to the dinners, and then what's bought.
fn outcome(kitchen: Str, dinners: [Str]) -> Text {
  week = week_of(kitchen, dinners)
  given = servings(accounts_of(week))
    .flat_map(it => it.shares.filter(share => share.origin is :kitchen(_)))
    .map(share => share.amount.map(it => describe(tidy(it))) else "a little")
  ([given.join(" + ")] + list_for(week)).join("; ")
}

const thighs = "6 chicken thighs (3 lb)"
const breasts = "4 chicken breasts (1 lb)"

test "an entry counts as its weight for dinners that go by weight, and its pieces for a count" {
  expect outcome(thighs, [thighs]) == "3 lb"
  expect outcome(thighs, ["3 lb chicken thighs"]) == "3 lb"
  expect outcome(thighs, ["8 chicken thighs"]) == "6; chicken thighs: 1 package (1½ lb)"
  expect outcome(breasts, ["4 chicken breasts"]) == "4"

  // The recipe takes four usual breasts, which are two pounds, and the kitchen's pound is half.
  expect outcome(breasts, ["4 chicken breasts (1 1/2 lb)"])
    == "2; chicken breasts: 1 package (1½ lb)"
}

test "an entry counts as the smaller for dinners that go both ways" {
  expect outcome(thighs, ["4 chicken thighs", "1 1/2 lb chicken thighs"])
    == "4 + 8 oz; chicken thighs: 1 package (1½ lb)"
}

// The amount that's counted on, for one dinner.
fn counted(kitchen: Str, dinner: Str) -> Text {
  read_week(week_of(kitchen, [dinner])).supplies[0].amount.map(describe) else "?"
}

test counted {
  thighs, ""                                    => "6"
  thighs, "1 lb chicken breasts"                => "6"
  thighs, "1 package chicken thighs"            => "6"
  thighs, "1 lb chicken thighs\nchicken thighs, to serve" => "3 lb"
  breasts, ""                                   => "1 lb"
  "4 (8 oz) chicken thighs", ""                 => "4"
  "4 onions (1 lb)", "1 onion"                  => "4"
  "4 onions (1 lb)", "1 onion\n1 cup onions"    => "1 lb"
  "4 onions (1 lb)", "1 cup onions (5 oz)"      => "1 lb"
  "4 onions (1 cup)", "1 onion"                 => "?"
  "4 onions (1 lb), opened", "1 onion"          => "?"
  "2-3 leeks (1 to 2 lb)", "1 leek"             => "2"
  "2-3 leeks (1 to 2 lb)", "8 oz leeks"         => "1 lb"
  "2 steaks (3 lb)", "2 steaks (3 lb)"          => "2"
  "2 steaks (3 lb)", "1 lb steak"               => "3 lb"
  "2 steaks (3 lb)", "1 lb steak\n1 steak"      => "2"
  "2 (8 oz) steaks", "1 lb steak\n1 steak"      => "16 oz"
  "1 (8 oz) cheddar", "4 slices cheddar"        => "8 oz"
  "2 (15 oz) cans chickpeas", "1 can chickpeas" => "30 oz"
}

test "an entry's count may come after its weight" {
  entry = each(
    "3 lb chicken thighs (6)",
    "3 lb (6 pieces) chicken thighs",
    "chicken thighs, 3 lb, 6 pieces, by Friday",
    "chicken thighs 3 lb 6 ct",
    "3 lb pack of 6 chicken thighs",
    "1 package chicken thighs (6 thighs, 3 lb)",
    "Freezer: 3 lb chicken thighs, about 6",
  )
  expect counted(entry, "1 chicken thigh") == "6"
    and counted(entry, "1 lb chicken thighs") == "3 lb"
}

test "a number that may not be the count still makes a weight unknown" {
  entry = each(
    "3 lb chicken thighs, 2 left",
    "3 lb chicken thighs (only 2)",
    "3 lb chicken thighs (2 thawed)",
    "3 lb chicken thighs (6), 2 left",
    "3 lb chicken thighs (6) (4)",
    "3 lb chicken thighs x2",
    "3 lb pack of chicken thighs (2)",
    "6 (8 oz) chicken thighs (2)",
    "3 lb ground beef (2)",
    "5 oz spinach (a handful)",
    "4 lb whole chicken (8 pieces)",
  )
  expect counted(entry, "") == "?"
}

test "the weight of the bag that they came from isn't the weight of those that are left" {
  entry = each("2 onions left (3 lb bag)", "2 onions from a 3 lb bag", "2 onions from 3 lb")
  expect counted(entry, "1 lb onions") == "2"
  expect counted("2 onions left of 3 lb", "1 lb onions") == "?"
  expect counted(each("2 onions left (3 lb)", "2 onions (3 lb bag)"), "1 lb onions") == "3 lb"
}

test "an answer outranks an entry's count and its weight" {
  var week = week_of("2 steaks (3 lb)", ["1 lb steak"])
  key = read_week(week).supplies[0].item.key
  week.answers[key] = Answer { amount: Amount.whole(8, :ounce), is_exact: true }
  expect list_for(week) == ["steak: 1 package (1 lb)"]
}

type Count = Int where 1 <= it <= 6
type Ounces = Int where 1 <= it <= 70

// `grams` is 0 if the page doesn't know what a piece weighs.
table Pieces | unit: Str | food: Str        | grams: Int | is_count_taken: Bool {
  thighs     | ""        | "chicken thighs" | 113        | false
  bacon      | "slices"  | "bacon"          | 28         | false
  scallions  | ""        | "scallions"      | 15         | false
  chicken    | ""        | "whole chickens" | 1800       | true
  leeks      | ""        | "leeks"          | 90         | true
  cabbage    | "heads"   | "cabbage"        | 900        | true
  steaks     | ""        | "steaks"         | 0          | true
}

fn Pieces.words(self) -> Text { "{@unit} {@food}" }

type Order = count_first | each_first | weight_first | weight_after_name

type Line = count(Count) | weight(Ounces) | both(Count, Ounces) | cups(Count)

fn Line.text(self, pieces: Pieces) -> Text {
  match self {
    :count(count) => "{count} {pieces.words()}"
    :weight(ounces) => "{ounces} oz {pieces.food}"
    :both(count, ounces) => "{count} {pieces.words()} ({ounces} oz)"
    :cups(cups) => "{cups} cups {pieces.food}"
  }
}

fn Line.is_by_count(self, pieces: Pieces) -> Bool {
  self is :count(_) or (self is :both(_, _) and pieces.is_count_taken)
}

fn Line.is_by_weight(self, pieces: Pieces) -> Bool {
  self is :weight(_) or (self is :both(_, _) and not pieces.is_count_taken)
}

// What the chosen lines want, and what the kitchen gives them, in the ledger's measure.
fn wanted_and_given(week: Week, is_chosen: fn(Int) -> Bool) -> (Int, Int) {
  var wanted = 0, given = 0
  for account in accounts_of(week) {
    for draw in account.ledger.draws {
      if not is_chosen(account.wants[draw.need].line) { continue }
      wanted += draw.size
      if not account.is_bought(draw) { given += draw.size }
    }
  }

  (wanted, given)
}

test "dinners get no more than an entry's pieces or its weight, and all of it if they agree" (
  pieces: Pieces,
  order: Order,
  count: Count,
  ounces_each: Ounces,
  drawn: List<Line>,
) {
  ounces = count * ounces_each
  entry = match order {
    :count_first => "{count} {pieces.words()} ({ounces} oz)"
    :each_first => "{count} ({ounces_each} oz) {pieces.words()}"
    :weight_first => "{ounces} oz {pieces.food} ({count} {pieces.words()})"
    :weight_after_name => "{pieces.food}, {ounces} oz, about {count} large {pieces.unit}"
  }

  listed_pieces = count * max(1, pieces.grams * 1000) * whole
  listed_weight = ounces * 28_350 * whole
  for lines in [
    drawn.first_items(4).list(),
    drawn.filter(it => it.is_by_count(pieces)),
    drawn.filter(it => it.is_by_weight(pieces)),
  ] {
    week = week_of(entry, [lines.map(it => it.text(pieces)).join("\n")])
    by_count = wanted_and_given(week, line => lines[line].is_by_count(pieces))
    by_weight = wanted_and_given(week, line => lines[line].is_by_weight(pieces))
    expect by_count.1 <= listed_pieces and by_weight.1 <= listed_weight

    if lines.all(it => it.is_by_count(pieces)) {
      expect by_count.1 == min(by_count.0, listed_pieces)
    } else if lines.all(it => it.is_by_weight(pieces)) {
      expect by_weight.1 == min(by_weight.0, listed_weight)
    } else if pieces.grams > 0 and accounts_of(week).all(it => it.basis == :gram) {
      (wanted, given) = wanted_and_given(week, _ => true)
      expect given == min(wanted, min(listed_pieces, listed_weight))
    }
  }
}
