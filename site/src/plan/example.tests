import ../foods/food { Food }
import ../rules/measures { Measures }
import ./helpers { accounts_of, cooked, date_on, on_friday, plan_on, shopped, thawed, week_of }
import ./holdings { holdings }
import ./inputs { read_week }
import ./lookalikes { lookalikes }
import ./next_week { next_week }
import ./questions { questions }
import ./reminders { reminders }
import ./servings { servings }
import ./shopping { shopping_list }
import ./swaps { swaps }
import ./trades { best_trade }
import ./week { Batch }

test "the example has every kind of decision, whichever day it's opened on" {
  calendar = Calendar { today: date_on(each(0..7)) }
  week = example_week(calendar)
  (inputs, accounts) = (read_week(week), accounts_of(week))
  expect inputs.kitchen.left_out.is_empty() and inputs.recipes.all(it => it.unread.is_empty())
  expect questions(accounts).size == 3 and swaps(inputs, accounts, Set()).size == 2
  expect lookalikes(inputs, accounts, Set()).size == 1
  expect best_trade(week, inputs, accounts) is not none
}

const vocabulary: List<Str> = [
  "0", "1", "1/2", "0.0001", "999", "99999", "half", "a", "x", "(", ")", ",", "-", ":", "and", "or",
  "\n", "\n", "cups", "gallons", "kg", "can", "bag", "cloves", "each", "rice", "garlic", "mince",
  "ground pork", "sumac", "ground sumac", "water", "by", "Tue", "1/14/9999", "bought",
  "9999 days ago", "Freezer", "+", "for", "total", "good for", "weeks", "opened", "Daisy", "Fridge",
  "eggs", "oz", "dozen", "/", "lb", "leeks", "head", "steaks", "large", "pieces", "of", "left",
  "thawed", "frozen", "at", "old", "months", "past", "need", "out", "pack", "with", "reserved",
  "$", "2.", "lamb", "Sauce", "cooked", "leftover", "since", "not", "drawer", "tuna", "salsa",
]

fn jumble(picks: [u8]) -> Text {
  picks.map(it => "{vocabulary[Int(it) % vocabulary.size]}").join(" ")
}

// The lists are saved as they're typed, so a panic here would blank the page for good.
test "no jumble of words breaks the plan" (kitchen: List<u8>, first: List<u8>, second: List<u8>) {
  set_time_limit(120s)
  plan_all_of(week_of(jumble(kitchen), [jumble(first), "", "", "", jumble(second)]))
}

test "the largest and smallest counts and weights don't break the plan" {
  lines: List<Str> = [
    "1000 whole chickens (100000 g)",
    "1000 (100 g) whole chickens",
    "0.001 whole chickens (100 kg)",
    "1000 whole chickens (0 g)",
    "0-1 whole chickens (0.001 g)",
    "100 kg whole chicken (1000)",
  ]

  food = each("whole chicken", "chicken breast", "steak")
  worded = lines.map(line => line.replace("whole chicken", food))
  var week = week_of("Freezer: {worded[each(0..6)]}", on_friday(worded[each(0..6)]))
  week.dinners[5].batch = each(Batch.half, Batch.triple)
  plan_all_of(week)
}

test "lines that are worded differently agree about their food" {
  var week = week_of("1 tin tomatoes\n1 lb chicken\n2 persimmons", [
    "1 (15 oz) can diced tomatoes\n1 persimmon",
    "400 g tin tomatoes\n1 lb ground pork\n1 lb ground beef\n2 chicken thighs",
  ])
  week.pairings[read_week(week).supplies[1].item.mention.wording()] = "chicken thighs"
  week.swaps["2 ground pork"] = "ground beef"
  week.measures["ground beef"] = Measures {}
  week.measures["chicken thighs"] = Measures {}
  expect accounts_of(week)
    .all(it => it.food.id != "ground pork" and it.food.id != "chicken breasts")
  plan_all_of(week)
}

fn plan_all_of(week: Week) {
  (inputs, accounts) = (read_week(week), accounts_of(week))
  purchases = shopping_list(accounts)
  expect purchases.all(it => it.count > 0 and not it.describe().is_empty())
  _ = (
    purchases.map(it => it.describe_weights()),
    servings(accounts).map(it => it.weight_left_out()),
  )
  _ = (questions(accounts), swaps(inputs, accounts, Set()), lookalikes(inputs, accounts, Set()))
  _ = (
    best_trade(week, inputs, accounts),
    reminders(servings(accounts), purchases, inputs.progress),
  )

  // An account goes by the first line's food, so the other lines have to agree with it.
  for account in accounts {
    for food in inputs.foods().filter(it => it.id == account.food.id) {
      expect Food { ..food, name: account.food.name } == account.food
    }
  }

  _ = read_week(next_week(week, holdings(accounts), week.calendar))

  // The same lists can be shopped for, thawed, cooked and carried over.
  bought = shopped(week, purchases.map(it => it.food.name[..]))
  plan = plan_on(cooked(thawed(thawed(bought, 0), 1), 1, 1), 2)
  _ = (
    questions(plan.accounts),
    read_week(next_week(bought, holdings(plan.accounts), week.calendar)),
  )
}
