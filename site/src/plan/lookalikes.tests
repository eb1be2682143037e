import ./helpers { accounts_of, list_for, week_of }
import ./inputs { read_week }

fn pairs(week: Week) -> List<Lookalike> {
  lookalikes(read_week(week), accounts_of(week), week.declined)
}

test "an unknown name is only paired once the person says so" {
  for (kitchen, recipe) in [
    ("2 Vidalia onions", "1 onion"),
    ("2 onions", "1 Vidalia onion"),
    ("2 onions", "2 (8 oz) Vidalia onions"),
    ("1 bag spinnach", "1 cup spinach"),
    ("3 tbsp ground sumac", "1 tbsp sumac"),
  ] {
    var week = week_of(kitchen, [recipe])
    expect list_for(week).size == 1
    pair = pairs(week)[0]
    pair.accept(edit week)
    expect list_for(week).is_empty() and pairs(week).is_empty()
  }
}

test "nothing is asked about two known foods, or where it wouldn't spare a package" {
  expect pairs(week_of("1 jar peanut butter", ["1 tbsp butter"])).is_empty()
  expect pairs(week_of("2 Vidalia onions\n1 onion", ["1 onion"])).is_empty()
  expect pairs(week_of("1 cup almond milk by Sun", ["1 cup milk"])).is_empty()
  expect pairs(week_of("1 cup almond milk", ["1 cup milk"])).size == 1
}
