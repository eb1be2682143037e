// What the plan makes of a kitchen's entry that gives both a count and a weight.
import ../rules/wording { describe, tidy }
import ./helpers { accounts_of, list_for, spoils, week_of }
import ./questions { questions }
import ./servings { servings }

test "the chicken that's in the kitchen isn't bought, asked about or left to spoil" {
  for (kitchen, recipe) in [
    ("1 whole chicken (3 1/2 lb)", "1 whole chicken"),
    ("1 whole chicken (4 lb)", "1 whole chicken (4 lb)"),
  ] {
    week = week_of(kitchen, [recipe])
    expect list_for(week).is_empty() and spoils(week).is_empty()
    expect questions(accounts_of(week)).is_empty()
  }
}

test "one heavy chicken isn't two" {
  week = week_of(each("1 whole chicken (8 lb)", "1 (8 lb) whole chicken"), [
    "1 whole chicken",
    "1 whole chicken",
  ])
  expect list_for(week) == ["whole chicken: 1"]
}

// What the kitchen gives to the dinners, and then what's bought.
fn outcome(kitchen: Str, dinners: [Str]) -> Text {
  week = week_of(kitchen, dinners)
  given = servings(accounts_of(week))
    .flat_map(it => it.shares.filter(share => share.origin is :kitchen(_)))
    .map(share => share.amount.map(it => describe(tidy(it))) else "a little")
  ([given.join(" + ")] + list_for(week)).join("; ")
}

const thighs = "6 chicken thighs (3 lb)"
const breasts = "4 chicken breasts (1 lb)"

test "an entry counts as its weight for dinners that go by weight, and its pieces for a count" {
  expect outcome(thighs, [thighs]) == "3 lb"
  expect outcome(thighs, ["3 lb chicken thighs"]) == "3 lb"
  expect outcome(thighs, ["8 chicken thighs"]) == "6; chicken thighs: 1 package (1½ lb)"
  expect outcome(breasts, ["4 chicken breasts"]) == "4"

  // The recipe takes four usual breasts, which are two pounds, and the kitchen's pound is half.
  expect outcome(breasts, ["4 chicken breasts (1 1/2 lb)"])
    == "2; chicken breasts: 1 package (1½ lb)"
}

test "an entry counts as the smaller for dinners that go both ways" {
  expect outcome(thighs, ["4 chicken thighs", "1 1/2 lb chicken thighs"])
    == "4 + 8 oz; chicken thighs: 1 package (1½ lb)"
}
