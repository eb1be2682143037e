import ../rules/wording { describe }
import ./helpers { accounts_of, begun, list_for, on_night, plan_on, week_of }

fn asked(week: Week) -> List<Text> {
  questions(accounts_of(week)).map(it => "line {it.supply.item.line}: {describe(it.enough)}")
}

fn answer(edit week: Week, amount: Amount, is_exact: Bool) {
  week.answers[questions(accounts_of(week))[0].supply.item.key] = Answer { amount, is_exact }
}

test "the question asks for what the dinners take beyond the known amounts" {
  expect asked(week_of("some rice", ["2 cups rice", "8 tbsp rice"])) == ["line 0: 2½ cups"]
  expect asked(week_of("1 cup rice\nsome rice", ["3 cups rice"])) == ["line 1: 2 cups"]
  expect asked(week_of("some rice", ["2 cups rice", "1 tsp rice"])) == ["line 0: 2¼ cups"]
}

test "nothing is asked that wouldn't change the list" {
  expect asked(week_of("some rice", ["2 eggs"])).is_empty()
  expect asked(week_of("some rice\n1 bag rice", ["2 cups rice"])).is_empty()
  expect asked(week_of("some milk by Mon", ["", "1 cup milk"])).is_empty()
  expect asked(week_of("some salt", ["salt to taste"])).is_empty()

  // Friday needs a new carton anyway, and that has enough for Monday too.
  expect asked(week_of("some milk by Mon", ["1 cup milk", "", "", "", "1 cup milk"])).is_empty()
}

test "an amount that can't be converted is asked about in the recipe's units" {
  expect asked(week_of("200 g sumac", ["2 tbsp sumac"])) == ["line 0: 2 tbsp"]
}

test "saying that there's enough isn't a promise of any more" {
  var week = week_of("some rice", ["2 cups rice"])
  answer(edit week, Amount.whole(2, :cup), false)
  expect list_for(week).is_empty() and asked(week).is_empty()

  week.dinners[3].ingredients = "1 cup rice"
  expect list_for(week) == ["rice: 1 bag (2 lb)"] and asked(week) == ["line 0: 3 cups"]
  answer(edit week, Amount.whole(2, :cup), true)
  expect list_for(week) == ["rice: 1 bag (2 lb)"] and asked(week).is_empty()
}

type Cups = Int where 0 <= it <= 9
type Days = Int where 0 <= it <= 6
type Sample = milk | spinach | rice | sumac
data Jug { cups: Cups, is_told: Bool, days: Days }

fn week_with(food: Sample, jugs: [Jug], dinners: [Cups], tells_all: Bool) -> Week {
  kitchen = jugs.first_items(4).map(jug => {
    amount = if jug.is_told or tells_all { "{jug.cups} cups" } else { "some" }
    "{amount} {food.name} expires in {jug.days} days"
  })

  var week = week_of(kitchen.join("\n"), [])
  for night, cups in dinners.first_items(7) {
    week.dinners[night].ingredients = "{cups} cups {food.name}"
  }

  week
}

test "once nothing is asked, the true amounts wouldn't change the list" (
  food: Sample,
  jugs: List<Jug>,
  dinners: List<Cups>,
) {
  rough = week_with(food, jugs, dinners, false)
  if asked(rough).is_empty() {
    expect list_for(rough) == list_for(week_with(food, jugs, dinners, true))
  }
}

test "having enough always changes the list, and settles that question" (
  food: Sample,
  jugs: List<Jug>,
  dinners: List<Cups>,
) {
  week = week_with(food, jugs, dinners, false)
  for question in questions(accounts_of(week)) {
    var answered = copy week
    answered.answers[question.supply.item.key] = Answer { amount: question.enough, is_exact: false }
    expect list_for(answered) != list_for(week)
    expect questions(accounts_of(answered)).all(it => it.supply.item != question.supply.item)
  }
}

test "a food that has run out is bought in its usual package, even for a pinch" {
  var week = week_of("some salt", ["1 tsp salt"])
  answer(edit week, Amount.whole(0, :piece), true)
  week.dinners[1].ingredients = "salt to taste"
  expect list_for(week) == ["salt: 1 box (26 oz)"]
}

test "a new line above one that's worded alike doesn't take its answer" {
  var week = begun("some eggs", on_night(4, "4 eggs"))
  asked = questions(plan_on(week, 0).accounts)[0]
  asked.answer(edit week, Answer { amount: Amount.whole(1, :piece), is_exact: true })
  week.kitchen = "some eggs, bought Mar 3\nsome eggs"
  expect questions(plan_on(week, 3).accounts).map(it => (it.supply.item.line, it.enough))
    == [(0, Amount.whole(3, :piece))]
}
