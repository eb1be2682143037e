import ./helpers { accounts_of, list_for, week_of }
import ./inputs { read_week }
import ./questions { questions }

fn offers(week: Week) -> List<Swap> { swaps(read_week(week), accounts_of(week), week.declined) }

fn offered(week: Week) -> List<Text> {
  offers(week).map(it => "{it.other.name} on {it.wants.map(want => "{want.night}").join(" ")}")
}

test "nothing is swapped until it's accepted, and then the stand-in is drawn down" {
  var week = week_of("1 cup Greek yogurt", ["1/2 cup sour cream", "1/2 cup sour cream"])
  expect offered(week) == ["Greek yogurt on 1 2"] and list_for(week) == ["sour cream: 1 tub (8 oz)"]
  offer = offers(week)[0]
  offer.accept(edit week)
  expect offered(week).is_empty() and list_for(week).is_empty()

  week.dinners[3].ingredients = "1 tbsp Greek yogurt"
  expect list_for(week) == ["Greek yogurt: 1 tub (16 oz)"]
}

test "a stand-in isn't offered if it's promised, spoiled or too little to spare a package" {
  expect offered(week_of("1 cup yogurt", ["1 cup yogurt", "1 cup sour cream"])).is_empty()
  expect offered(week_of("1 cup yogurt by Mon", ["", "1 cup sour cream"])).is_empty()
  expect offered(week_of("1/2 cup yogurt", ["1/2 cup sour cream", "1/2 cup sour cream"])).is_empty()
}

test "if there's only enough for one night, that night is offered" {
  expect offered(week_of("1 lb linguine", ["1 lb spaghetti", "1 lb spaghetti"]))
    == ["linguine on 1"]
}

test "declining one stand-in brings the next" {
  var week = week_of("1 can pinto beans\n1 can kidney beans", ["1 can black beans"])
  expect offered(week) == ["pinto beans on 1"]
  week.declined.add(offers(week)[0].key())
  expect offered(week) == ["kidney beans on 1"]
}

test "a stand-in of unknown amount is asked about once it's accepted" {
  var week = week_of("some yogurt", ["1 cup sour cream"])
  expect questions(accounts_of(week)).is_empty()
  offer = offers(week)[0]
  offer.accept(edit week)
  expect questions(accounts_of(week)).map(it => it.supply.food.id) == ["yogurt"]
}
