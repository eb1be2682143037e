import ../rules/wording { describe }
import ./helpers { accounts_of, list_for, week_of }
import ./inputs { read_week }
import ./questions { questions }

fn offers(week: Week) -> List<Swap> { swaps(read_week(week), accounts_of(week), week.declined) }

fn offered(week: Week) -> List<Text> {
  offers(week).map(it => "{it.other.name} on {it.wants.map(want => "{want.night}").join(" ")}")
}

test "nothing is swapped until it's accepted, and then the stand-in is drawn down" {
  var week = week_of("1 cup Greek yogurt", ["1/2 cup sour cream", "1/2 cup sour cream"])
  expect offered(week) == ["Greek yogurt on 1 2"] and list_for(week) == ["sour cream: 1 tub (8 oz)"]
  offer = offers(week)[0]
  offer.accept(edit week)
  expect offered(week).is_empty() and list_for(week).is_empty()

  week.dinners[3].ingredients = "1 tbsp Greek yogurt"
  expect list_for(week) == ["Greek yogurt: 1 tub (16 oz)"]
}

test "a stand-in isn't offered if it's promised, spoiled or too little to spare a package" {
  expect offered(week_of("1 cup yogurt", ["1 cup yogurt", "1 cup sour cream"])).is_empty()
  expect offered(week_of("1 cup yogurt by Mon", ["", "1 cup sour cream"])).is_empty()
  expect offered(week_of("1/2 cup yogurt", ["1/2 cup sour cream", "1/2 cup sour cream"])).is_empty()
}

test "if there's only enough of a stand-in for one night, that night is offered" {
  expect offered(week_of("1 lb linguine", ["1 lb spaghetti", "1 lb spaghetti"]))
    == ["linguine on 1"]
}

test "declining one stand-in brings the next" {
  var week = week_of("1 can pinto beans\n1 can kidney beans", ["1 can black beans"])
  expect offered(week) == ["pinto beans on 1"]
  week.declined.add(offers(week)[0].key())
  expect offered(week) == ["kidney beans on 1"]
}

test "a stand-in of unknown amount is asked about once it's accepted" {
  var week = week_of("some yogurt", ["1 cup sour cream"])
  expect questions(accounts_of(week)).is_empty()
  offer = offers(week)[0]
  offer.accept(edit week)
  expect questions(accounts_of(week)).map(it => it.supply.food.id) == ["yogurt"]
}

test "a stand-in that's sold singly takes the count, and one in packages the weight too" {
  for (kitchen, line, taken) in [
    ("2 red onions", "2 onions (1 lb)", "2"),
    ("1 lb potatoes", "1 sweet potato (1 lb)", "1 lb"),
    ("1 lb potatoes", "1 sweet potato (2 oz)", "1¼"),
    ("1 jar dried parsley", "1 bunch parsley (1 oz)", "8 tbsp"),
  ] {
    want = offers(week_of(kitchen, [line]))[0].wants[0]
    expect want.amount.map(describe) == taken
    expect (want.weight is not none, want.left_out is not none) == (taken == "2", taken == "2")
  }

  expect offered(week_of("2 potatoes", ["1 sweet potato (1 lb)"])).is_empty()
}

test "a stand-in is judged by what its entry would count as once it's accepted" {
  thighs = "6 chicken thighs (3 lb)"
  expect offered(week_of(thighs, ["3 lb chicken breasts"])) == ["chicken thighs on 1"]

  // A line that went by count would leave Monday only six usual thighs.
  expect offered(week_of(thighs, ["2 lb chicken thighs", "1 chicken breast"])).is_empty()
}
