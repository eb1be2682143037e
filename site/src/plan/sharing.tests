// Recipe lines that give a count and a weight, set against an entry that lists enough of both.
import ./helpers { list_for, spoils, week_of }

const breasts = "4 chicken breasts (1 lb)"

test "the breasts that are in the kitchen aren't bought, or left to spoil" {
  two = "2 chicken breasts (8 oz)"
  weeks: List<List<Str>> = [[breasts], ["4 chicken breasts (12 oz)"], [two, two]]
  for dinners in weeks {
    week = week_of(breasts, dinners)
    expect list_for(week).is_empty() and spoils(week).is_empty()
  }

  for more in ["4 chicken breasts (1 1/2 lb)", "5 chicken breasts (1 lb)"] {
    expect list_for(week_of(breasts, [more])) == ["chicken breasts: 1 package (1½ lb)"]
  }
}
