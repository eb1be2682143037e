// Recipe lines that give a count and a weight, set against an entry that lists enough of both.
import ./helpers { accounts_of, list_for, spoils, week_of }
import ./inputs { read_week }
import ./week { Batch, Week }

const breasts = "4 chicken breasts (1 lb)"

test "the breasts that are in the kitchen aren't bought, or left to spoil" {
  two = "2 chicken breasts (8 oz)"
  weeks: List<List<Str>> = [[breasts], ["4 chicken breasts (12 oz)"], [two, two]]
  for dinners in weeks {
    week = week_of(breasts, dinners)
    expect list_for(week).is_empty() and spoils(week).is_empty()
  }

  for more in ["4 chicken breasts (1 1/2 lb)", "5 chicken breasts (1 lb)"] {
    expect list_for(week_of(breasts, [more])) == ["chicken breasts: 1 package (1½ lb)"]
  }
}

type Count = Int where 1 <= it <= 7
type Ounces = Int where 1 <= it <= 40
type Spare = Int where -1 <= it <= 9
type Wording = count_first | each_first | weight_first
data Line { count: Count, ounces_each: Ounces, wording: Wording, is_on_tuesday: Bool }
type Lines = List<Line> where 1 <= it.size <= 4

table Sample | unit: Str | food: Str {
  thighs     | ""        | "chicken thighs"
  bacon      | "slices"  | "bacon"
  steaks     | ""        | "steaks"
  potatoes   | ""        | "potatoes"
}

fn Line.text(self, sample: Sample) -> Text {
  (unit, food) = (sample.unit, sample.food)
  match @wording {
    :count_first => "{@count} {unit} {food} ({@count * @ounces_each} oz)"
    :each_first => "{@count} ({@ounces_each} oz) {unit} {food}"
    :weight_first => "{@count * @ounces_each} oz {food} ({@count} large {unit})"
  }
}

test "an entry with enough of both feeds the dinners, which use up their larger share of it" (
  sample: Sample,
  lines: Lines,
  is_doubled: Bool,
  spare_pieces: Spare,
  spare_ounces: Spare,
) {
  times = if is_doubled { 2 } else { 1 }
  pieces = times * lines.sum(it => Int(it.count))
  ounces = times * lines.sum(it => it.count * it.ounces_each)
  (listed_pieces, listed_ounces) = (pieces + spare_pieces, ounces + 9 * spare_ounces)
  if listed_pieces < 1 or listed_ounces < 1 { return }

  var week = week_of("{listed_pieces} {sample.unit} {sample.food} ({listed_ounces} oz)", [])
  for line in lines {
    edit dinner = week.dinners[if line.is_on_tuesday { 2 } else { 1 }]
    dinner.ingredients.add("{line.text(sample)}\n")
    dinner.batch = if is_doubled { Batch.double } else { Batch.single }
  }

  if pieces > listed_pieces or ounces > listed_ounces {
    // Each line then takes what it would with nothing in the kitchen.
    expect read_week(week).wants == read_week(Week { ..week, kitchen: "" }).wants
    return
  }

  expect list_for(week).is_empty()
  ledger = accounts_of(week)[0].ledger
  used = 1.0 - F64(ledger.left[0]) / F64(ledger.lots[0].size)
  share = max(F64(pieces) / F64(listed_pieces), F64(ounces) / F64(listed_ounces))

  // Amounts are in 2400ths of a unit, but nothing is lost to rounding when it's all used.
  expect (used - share).abs() < 1.0 / 2400.0 and (share < 1.0 or ledger.left[0] == 0)
}
