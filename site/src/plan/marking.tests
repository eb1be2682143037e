import ../rules/amounts { Amount, Unit }
import ../rules/measures { Measures }
import ./helpers { begun, chores_on, cooked, list_for, plan_on, shopped, spoils, takes_on, thawed }
import ./questions { questions }
import ./swaps { swaps }
import ./trades { best_trade }
import ./week { Answer }

fn eggs() -> Week { cooked(begun("6 eggs", ["4 eggs", "", "2 eggs"]), 1, 1) }

test "a cooked dinner takes as much from an entry that's changed" {
  expect list_for(eggs(), day: 1).is_empty()
  expect list_for(Week { ..eggs(), kitchen: "5 eggs" }, day: 1) == ["eggs: 1 carton of 12 on day 1"]
}

test "a cooked dinner whose entry is changed takes the oldest that was good on its night" {
  week = Week { ..eggs(), kitchen: "2 eggs by Fri\n9 eggs by Feb 28\n1 egg by Mon" }
  expect takes_on(week, 1) == ["9 eggs:", "1 eggs: 1 on day 1", "2 eggs: 2 on day 1"]
  expect takes_on(shopped(week, ["eggs"], day: 2), 2).last() == "12 eggs: 2 on day 3"
}

test "a cooked dinner keeps its own entry when an older one turns up, until it's unmarked" {
  var week = Week { ..eggs(), kitchen: "6 eggs\n4 eggs, by Tuesday" }
  week.dinners[3].ingredients = "3 eggs"
  expect takes_on(week, 1) == ["4 eggs:", "6 eggs: 4 on day 1, 2 on day 3"]
  expect spoils(week, day: 1) == ["4 eggs on day 2"]
    and list_for(week, day: 1) == ["eggs: 1 carton of 12 on day 1"]
  take_mark_back(edit week, 1)
  expect takes_on(week, 1) == ["4 eggs: 4 on day 1", "6 eggs: 3 on day 3"]
    and list_for(week, day: 1).is_empty()
}

test "a cooked dinner keeps what it took when a weight or a name is corrected" {
  var week = eggs()
  week.measures["eggs"] =
    each(Measures {}, Measures { weights: Map.of([70_000], mg => (Unit.piece, mg)) })
  expect takes_on(week, 1) == ["6 eggs: 4 on day 1, 2 on day 3"]

  var renamed =
    cooked(begun("1 lb chicken", ["12 oz chicken breasts", "8 oz chicken thighs"]), 1, 1)
  renamed.pairings[plan_on(renamed, 1).accounts[0].supplies[0].item.mention.wording()] =
    "chicken thighs"
  expect takes_on(renamed, 1) == ["1 lb chicken thighs: 12 oz on day 1, 4 oz on day 2"]
}

test "half of an entry stays gone, whether it counts as its pieces or as its weight" {
  var week = cooked(begun("6 chicken thighs (3 lb)", ["1 1/2 lb chicken thighs"]), 1, 1)
  week.dinners[2].ingredients = "3 chicken thighs"
  expect list_for(week, day: 1).is_empty()
  week.dinners[2].ingredients = "4 chicken thighs"
  expect list_for(week, day: 1).size == 1
}

test "a past dinner takes its food until it's skipped, and moving it clears that" {
  var week = begun("1 lb spaghetti", ["12 oz spaghetti", "", "", "12 oz spaghetti"])
  box: List<Text> = ["spaghetti: 1 box (1 lb) on day 2"]
  expect list_for(week, day: 2) == box and list_for(cooked(week, 1, 2), day: 2) == box
  mark_skipped(edit week, 1)
  expect list_for(week, day: 2).is_empty()
  trade_nights(edit week, 1, 6, week.day_of(2))
  expect list_for(week, day: 2) == box
    and week.mark_on(6) is none
    and not week.dinners[1].is_planned()
}

test "no dinner is cooked ahead or put in the past, and a cooked one stays put" {
  week = begun("", ["1 egg", "1 onion", "", "1 lemon"])
  today = week.day_of(2)
  expect cooked(week, 4, 2) == week
  expect obstacle_to_trading(week, 4, each(0, 1), today) == :past
  expect obstacle_to_trading(week, 1, each(0, 4), today) == :past
  expect obstacle_to_trading(week, 4, 2, today) is none
  expect obstacle_to_trading(cooked(week, 2, 2), 3, 2, today) == :cooked
}

test "what a cooked dinner lacked leaves the list, with its offer and its reminder" {
  week = begun("2 lemons\nFreezer: 1 lb cod", ["2 tbsp lime juice\n1 lb cod"])
  for (it, count) in [(week, 1), (cooked(week, 1, 1), 0)] {
    offers = swaps(read_week_on(it, it.day_of(1)), plan_on(it, 1).accounts, Set())
    expect (offers.size, list_for(it, day: 1).size, chores_on(it, 1).size) == (count, count, count)
    expect takes_on(it, 1).has("2 lemons:")
  }
}

fn is_trade_offered(week: Week, day: Int) -> Bool {
  best_trade(week, read_week_on(week, week.day_of(0) + day), plan_on(week, day).accounts)
    is not none
}

test "only dinners that are still to come are offered a trade" {
  var week = begun("1 egg by Mon", ["1 onion", "", "1 egg"])
  expect is_trade_offered(week, 1)
  expect not is_trade_offered(week, 2) and not is_trade_offered(cooked(week, 1, 1), 1)
  mark_skipped(edit week, 1)
  expect not is_trade_offered(week, 1)
}

test "an answer is about what there was before the week, and one is enough" {
  past = begun("some rice", ["2 cups rice", "", "1 cup rice"])
  changed = Week { ..cooked(Week { ..past, kitchen: "1 bag rice" }, 1, 2), kitchen: "some rice" }
  var week = each(past, changed)
  question = questions(plan_on(week, 2).accounts)[0]
  expect question.enough == Amount.whole(3, :cup) and question.about_the_start
  week.answers[question.supply.item.key] = Answer { amount: question.enough, is_exact: false }
  expect list_for(week, day: 2).is_empty()
}

test "a cooked dinner isn't charged to what was bought after it, even once that's thawed" {
  var week = begun("1 lb ground beef", ["1 lb ground beef", "", "", "", "1 lb ground beef"])
  week = cooked(week, 1, 1)
  week.kitchen = "1 lb ground beef, bought Mar 3"
  expect takes_on(week, 3) == ["1 lb ground beef: 1 lb on day 5"]

  week.kitchen = "Freezer\n1 lb ground beef, bought Mar 3"
  expect takes_on(thawed(week, 4), 4) == ["1 lb ground beef: 1 lb on day 5", "0 oz ground beef:"]
}
