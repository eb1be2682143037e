// Recipe lines that give a count and a weight, set against an entry that lists enough of both.
import ../rules/wording { describe }
import ./following { read_week_on }
import ./helpers { accounts_of, begun, list_for, spoils, week_of }
import ./inputs { read_week }
import ./lookalikes { lookalikes }
import ./swaps { swaps }
import ./trades { best_trade }
import ./week { Batch, Week }

const breasts = "4 chicken breasts (1 lb)"

test "the breasts that are in the kitchen aren't bought, or left to spoil" {
  two = "2 chicken breasts (8 oz)"
  weeks: List<List<Str>> = [[breasts], ["4 chicken breasts (12 oz)"], [two, two]]
  for dinners in weeks {
    week = week_of(breasts, dinners)
    expect list_for(week).is_empty() and spoils(week).is_empty()
  }

  for more in ["4 chicken breasts (1 1/2 lb)", "5 chicken breasts (1 lb)"] {
    expect list_for(week_of(breasts, [more])) == ["chicken breasts: 1 package (1½ lb)"]
  }
}

type Count = Int where 1 <= it <= 7
type Ounces = Int where 1 <= it <= 40
type Spare = Int where -1 <= it <= 9
type Wording = count_first | each_first | weight_first
data Line { count: Count, ounces_each: Ounces, wording: Wording, is_on_tuesday: Bool }
type Lines = List<Line> where 1 <= it.size <= 4

table Sample | unit: Str | food: Str {
  thighs     | ""        | "chicken thighs"
  bacon      | "slices"  | "bacon"
  steaks     | ""        | "steaks"
  potatoes   | ""        | "potatoes"
}

fn Line.text(self, sample: Sample) -> Text {
  (unit, food) = (sample.unit, sample.food)
  match @wording {
    :count_first => "{@count} {unit} {food} ({@count * @ounces_each} oz)"
    :each_first => "{@count} ({@ounces_each} oz) {unit} {food}"
    :weight_first => "{@count * @ounces_each} oz {food} ({@count} large {unit})"
  }
}

test "an entry with enough of both feeds the dinners, which use up their larger share of it" (
  sample: Sample,
  lines: Lines,
  is_doubled: Bool,
  spare_pieces: Spare,
  spare_ounces: Spare,
) {
  times = if is_doubled { 2 } else { 1 }
  pieces = times * lines.sum(it => Int(it.count))
  ounces = times * lines.sum(it => it.count * it.ounces_each)
  (listed_pieces, listed_ounces) = (pieces + spare_pieces, ounces + 9 * spare_ounces)
  if listed_pieces < 1 or listed_ounces < 1 { return }

  var week = week_of("{listed_pieces} {sample.unit} {sample.food} ({listed_ounces} oz)", [])
  for line in lines {
    edit dinner = week.dinners[if line.is_on_tuesday { 2 } else { 1 }]
    dinner.ingredients.add("{line.text(sample)}\n")
    dinner.batch = if is_doubled { Batch.double } else { Batch.single }
  }

  if pieces > listed_pieces or ounces > listed_ounces {
    // Each line then takes what it would with nothing in the kitchen.
    expect read_week(week).wants == read_week(Week { ..week, kitchen: "" }).wants
    return
  }

  expect list_for(week).is_empty()
  ledger = accounts_of(week)[0].ledger
  used = 1.0 - F64(ledger.left[0]) / F64(ledger.lots[0].size)
  share = max(F64(pieces) / F64(listed_pieces), F64(ounces) / F64(listed_ounces))

  // Amounts are in 2400ths of a unit, but nothing is lost to rounding when it's all used.
  expect (used - share).abs() < 1.0 / 2400.0 and (share < 1.0 or ledger.left[0] == 0)
}

// What Monday's lines take, and then what's bought or spoils.
fn outcome(kitchen: Str, monday: Str) -> Text {
  week = week_of(kitchen, [monday])
  taken = read_week(week).wants.map(it => {
    left_out = it.left_out.map(weight => " without {describe(weight)}") else ""
    "{it.amount.map(describe) else "some"}{left_out}"
  })

  (taken + list_for(week) + spoils(week)).join("; ").replace(" chicken breasts", "")
}

test outcome {
  breasts, "2 chicken breasts (6 oz)"                          => "½ lb; ½ lb on day 2"
  breasts, "1 chicken breast (12 oz)"                          => "12 oz; ¼ lb on day 2"
  "4 steaks (2 lb)", "2 steaks (1.5 lb)"                       => "3; 1 steak on day 3"
  breasts, "3 chicken breasts (4 oz)\n1 chicken breast (8 oz)" => "¾ lb; ¼ lb without 8 oz"
}

test "sharing takes one entry that's in date, and lines that all give both, of packaged food" {
  for (kitchen, lines) in [
    ("{breasts}, by Sunday", "{breasts}"),
    ("2 chicken breasts (8 oz)\n2 chicken breasts (8 oz)", "{breasts}"),
    ("{breasts}", "2 chicken breasts (8 oz)\n4 oz chicken breasts"),
    ("{breasts}", "2 chicken breasts (8 oz)\nchicken breasts, to serve"),
    ("{breasts}", "{breasts}\n1 chicken breast (0 oz)"),
    ("4 onions (2 lb)", "2 onions (1 1/2 lb)"),
    ("6 scallions (2 oz)", "6 scallions (2 oz)"),
  ] {
    expect read_week(week_of(kitchen, [lines])).wants == read_week(week_of("", [lines])).wants
  }
}

test "older food still goes first, and of two with one date, that which has enough" {
  expect outcome("8 oz chicken breasts, by Monday\n{breasts}", breasts) == "1 lb; ½ lb on day 2"
  expect outcome("4 chicken breasts\nFreezer: 8 chicken breasts (2 lb)", breasts) == "4"
  expect outcome("2 chicken breasts (2 lb)\n{breasts}", breasts) == "1 lb; 2 lb on day 2"
}

test "a trade of nights allows for whether the entry is then in date" {
  var week = week_of(breasts, ["1 lemon", "", breasts])
  trade = best_trade(week, read_week(week), accounts_of(week)) else panic("no trade")
  trade.accept(edit week)
  expect list_for(week) == ["lemons: 1"]

  // On Wednesday, they'd be four usual breasts, which is more than the other entry has.
  kitchen = "{breasts}\n1 lb chicken breasts, by Friday\n1 lemon, by Monday"
  week = week_of(kitchen, [breasts, "", "1 lemon"])
  expect best_trade(week, read_week(week), accounts_of(week)) is none
}

test "a substitute or a lookalike is offered just if it spares a package once it's accepted" {
  // With a line that has no count, the breasts would be two usual ones, and take it all.
  week = week_of(breasts, ["2 chicken breasts (8 oz)", "4 oz chicken thighs"])
  expect swaps(read_week(week), accounts_of(week), week.declined).is_empty()

  var misspelled = week_of(breasts, ["4 chicken braests (1 lb)"])
  pair = lookalikes(read_week(misspelled), accounts_of(misspelled), Set())[0]
  pair.accept(edit misspelled)
  expect list_for(misspelled).is_empty()
}

test "dinners only share out an entry's pieces if it was there for them all" {
  line = "2 chicken breasts (6 oz)"
  week = begun("4 chicken breasts (1 lb), bought Mar 3", [line, "", "", line])
  expect read_week_on(week, week.day_of(3)).wants.all(it => it.entry is none)
}
