import ../foods/catalog
import ../rules/amounts { Amount }
import ./helpers {
  begun, chores_on, date_on, list_for, on_friday, plan_on, shopped, spoils, week_of,
}
import ./questions { questions }
import ./record { Refusal }

const thighs: List<Str> = ["1 lb chicken thighs", "", "", "", "1 lb chicken thighs"]

test "until the shopping is first done, the day makes no difference" {
  week = week_of("", thighs)
  expect plan_on(week, 4).purchases == plan_on(week, 0).purchases
  expect chores_on(week, 4) == chores_on(week, 0)
}

test "beef that's put off spoils, and more is bought and frozen today" {
  var week = shopped(week_of("", ["1 lb ground beef\n1 cup rice"]), ["ground beef"])
  expect list_for(week) == ["rice: 1 bag (2 lb)"]
  week.dinners.swap(1, 4)
  expect spoils(week, day: 1) == ["1 lb ground beef on day 2"]
  expect list_for(week, day: 1)
    == ["ground beef: 1 package (1 lb) on day 1", "rice: 1 bag (2 lb) on day 1"]
  expect chores_on(week, 1)
    == ["freeze 1 lb ground beef on day 1", "thaw 1 lb ground beef on day 3"]
}

test "what the dinners would take after a purchase spoils is frozen, as far as it goes" {
  chores: List<Text> = ["freeze 1 lb chicken thighs on day 0", "thaw 1 lb chicken thighs on day 4"]
  for (typed, spoiled) in [("", 1), ("2 lb", 0)] {
    week = shopped(week_of("", thighs), ["chicken thighs"], typed: typed)
    expect chores_on(week, 0) == chores and chores_on(week, 1) == chores[1..]
    expect list_for(week).is_empty()
    expect spoils(week) == List.filled(spoiled, "1 lb chicken thighs on day 2")
  }

  short = shopped(week_of("", thighs), ["chicken thighs"], typed: "1 1/2 lb")
  expect list_for(short) == ["chicken thighs: 1 package (1½ lb)"]
  expect plan_on(short, 0).purchases[0].nights == [5]
  expect chores_on(short, 0)[0] == "freeze 8 oz chicken thighs on day 0"
}

test "an amount that isn't sure, or can't be compared, is refused" {
  expect shopped(
    week_of("", thighs),
    ["chicken thighs"],
    typed: "2 cups",
  ) fails Refusal.incomparable
  expect shopped(week_of("", thighs), ["chicken thighs"], typed: "lots") fails Refusal.unsure
  expect shopped(week_of("", thighs), ["chicken thighs"], typed: "none").record?.bought.size == 0
}

test "a correction is shared out as if it had been typed, and a removal brings the row back" {
  var week = shopped(week_of("", thighs), ["chicken thighs"])
  correct_purchase(edit week, 1, Got { amount: Amount.whole(24, :ounce) })
  expect chores_on(week, 0)
    == chores_on(shopped(week_of("", thighs), ["chicken thighs"], typed: "24 oz"), 0)
  remove_purchase(edit week, 1)
  expect list_for(week) == ["chicken thighs: 2 packages (1½ lb each)"]
}

test "a purchase counts from its row's day, however late that's recorded" {
  var week = shopped(week_of("", ["", "", "2 cups spinach"]), ["spinach"], day: 2)
  week.calendar.today = date_on(2)
  expect spoils(week, day: 2) == ["3.02 oz spinach on day 5"] and list_for(week, day: 2).is_empty()
}

test "a row that's bought ahead of its day counts from today, and then may not last" {
  week = shopped(week_of("", on_friday("1 avocado")), ["avocados"])
  expect spoils(week) == ["1 avocados on day 4"] and list_for(week) == ["avocados: 1 on day 5"]
  expect week.ticked.is_empty()

  early = shopped(week_of("", ["1 lb ground beef"]), ["ground beef"], day: -2)
  expect chores_on(early, -2)
    == ["freeze 1 lb ground beef on day -2", "thaw 1 lb ground beef on day 0"]
}

test "a later trip's tick lasts overnight, and keeps its day" {
  var week = begun("", on_friday("2 cups spinach"))
  week.ticked.add(plan_on(week, 1).purchases[0].key())
  finish_shopping(edit week, week.day_of(3))
  expect spoils(week, day: 3) == ["3.02 oz spinach on day 6"] and list_for(week, day: 3).is_empty()
}

test "a past dinner can't have what was bought after it" {
  var week = begun("", ["12 oz spaghetti", "", "", "12 oz spaghetti"])
  week = shopped(week, ["spaghetti"], day: 2)
  expect list_for(week, day: 2).is_empty()
}

test "the bag that was in the kitchen goes before the new one" {
  week = shopped(week_of("1 cup rice", ["2 cups rice"]), ["rice"])
  expect plan_on(week, 0).accounts[0].ledger.left[0] == 0
}

test "a can's size in a later recipe doesn't change the cans that were bought" {
  var week = shopped(week_of("", ["2 cans chickpeas"]), ["chickpeas"], typed: each("", "2 cans"))
  week.dinners[1].ingredients = "1 (400 g) can chickpeas"
  expect plan_on(week, 0).accounts[0].supplies[0].amount == Amount.whole(30, :ounce)
}

test "a package of no known size has at least what it was bought for" {
  var week = shopped(week_of("", ["2 tbsp sumac\nsumac, to serve"]), ["sumac"])
  expect list_for(week).is_empty()
  week.dinners[2].ingredients = "1 tbsp sumac"
  expect questions(plan_on(week, 0).accounts).map(it => it.enough) == [Amount.whole(3, :tablespoon)]
}

test "a purchase follows its name when that's paired with a known food" {
  var week = shopped(week_of("", ["2 Vidalia onions"]), ["vidalia onions"])
  week.pairings[plan_on(week, 0).accounts[0].food.id] = "onions"
  expect plan_on(week, 0).accounts.map(it => it.food.id) == ["onions"] and list_for(week).is_empty()
}

test "buying the list leaves nothing more to buy that day, and the same reminders, for any food" {
  names = catalog.entries.map(it => it.food.name) + ["lamb shoulder", "sumac", "cooked dal"]
  for name in names {
    lines = [
      "2/3 cup {name}\n3 {name}",
      "{name}",
      "7 oz {name}",
      "1/3 can {name}\n3 {name}\n{name}",
    ]
    before = week_of("", [lines[0], lines[1], "", lines[2], "", lines[3]])
    var week = copy before
    for row in plan_on(week, 0).purchases.filter(it => it.day == week.day_of(0)) {
      week.ticked.add(row.key())
    }

    finish_shopping(edit week, week.day_of(0))
    expect list_for(week) == list_for(before).filter(it => it.contains(" on day "))
    expect chores_on(week, 0) == chores_on(before, 0)
  }
}

type Pieces = Int where 1 <= it <= 6
type Grams = Int where 0 <= it <= 6000

// Each food that's sold singly, with the word for one and the grams that it usually weighs.
fn sold_singly() -> List<(Text, Str, Int)> {
  catalog.entries.filter_map(entry => {
    measures = entry.food.measures
    unit = (try measures.package).contents.unit
    if not measures.is_sold_singly(unit) { return none }
    word = if unit == :piece { "" } else { unit.one }
    (entry.food.name, word, (try measures.weights.get(unit)) / 1000)
  })
}

// Once so many grams have been typed, how many that counts as, and how many more pieces are listed.
fn got_and_short(name: Str, lines: Str, grams: Int) -> (Int, Int) {
  plan = plan_on(shopped(week_of("", [lines]), [name], typed: "{grams} g"), 0)
  account = plan.accounts[0]
  got = account.supplies.filter(it => not it.is_split_off()).sum(it => Int(account.entry_size(it)))
  (got / Amount.whole(1, :gram).size(), plan.purchases.sum(it => it.count))
}

test "any weight of what's sold singly is whole ones, unless a line doesn't count it" (
  pick: u8,
  wanted: Pieces,
  grams: Grams,
  other: u8,
) {
  foods = sold_singly()
  (name, word, usual) = foods[Int(pick) % foods.size]
  counted = "{wanted} {word} {name}"

  pieces = if grams == 0 { 0 } else { max(1, grams / usual) }

  // A pinch has no say in how a weight is read, but it does begin another piece.
  (lines, needed) = [
    (counted, Int(wanted)),
    ("{counted} (1 lb)", Int(wanted)),
    ("{counted}\n{name}, to serve", wanted + 1),
  ][Int(other) % 3]
  expect got_and_short(name, lines, grams) == (pieces * usual, max(0, needed - pieces))
  expect got_and_short(name, "{counted}\n50 g {name}", grams).0 == grams
}

// The first purchase's amount, if it were corrected to this.
fn corrected(week: Week, typed: Str) -> Amount {
  inputs = read_week_on(week, week.day_of(0))
  supply =
    inputs.supplies.first_where(it => it.purchase() is not none) else panic("none was bought")
  got_instead(supply.purchase() else panic("it's a purchase"), typed, supply.food, inputs).amount
}

test "a correction goes by the row as it was, whatever the dinners are now" {
  (counted, weighed) = ("3 onions", "1 lb onions")
  for (then, now, amount) in [
    (counted, weighed, Amount.whole(6, :piece)),
    (weighed, counted, Amount.whole(2, :pound)),
  ] {
    var week = shopped(week_of("", [then]), ["onions"])
    week.dinners[1].ingredients = now
    expect corrected(week, "2 lb") == amount and corrected(week, "0 lb").parts == 0
  }
}

test "only the lines that a row is for say whether a typed weight is whole pieces" {
  week = shopped(week_of("1 lb onions", ["1 lb onions", "3 onions"]), ["onions"])
  expect corrected(week, "a 2 lb bag") == Amount.whole(6, :piece)
}

test "an amount is taken as typed, unless it's a weight of what's sold singly and counted" {
  for (line, name, typed, amount) in [
    ("3 onions", "onions", "2 cups", Amount.whole(2, :cup)),
    ("2 cups onions", "onions", "2 lb", Amount.whole(2, :pound)),
    ("onions, to serve", "onions", "2 lb", Amount.whole(2, :pound)),
    ("3 carrots", "carrots", "2 lb", Amount.whole(2, :pound)),
  ] {
    expect corrected(shopped(week_of("", [line]), [name]), typed) == amount
  }

  unweighed = shopped(week_of("", ["2 persimmons"]), ["persimmons"])
  expect corrected(unweighed, "2 lb") fails Refusal.incomparable
}

test "a chicken that's for Friday is frozen and thawed whole" {
  week = shopped(week_of("", on_friday("1 whole chicken")), ["whole chicken"], typed: "3.8 lb")
  expect chores_on(week, 0) == ["freeze 1 whole chicken on day 0", "thaw 1 whole chicken on day 4"]
  expect list_for(week).is_empty() and spoils(week).is_empty()
}
