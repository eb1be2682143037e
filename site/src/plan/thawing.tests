import ../rules/amounts { Amount }
import ./buying { remove_purchase }
import ./helpers {
  begun, chores_on, cooked, list_for, on_friday, on_night, plan_on, shopped, spoils, takes_on,
  thawed, week_of,
}
import ./marking { mark_skipped, trade_nights }
import ./questions { questions }

fn beef() -> Week { begun("Freezer\n1 lb ground beef", ["", "1 lb ground beef"]) }

// Tuesday's dinner is moved on Tuesday.
fn put_off(take week: Week, night: Int) -> Week {
  trade_nights(edit week, 2, night, week.day_of(2))
  week
}

test "beef that went to the fridge on Monday keeps until Thursday" {
  var week = thawed(beef(), 1)
  expect chores_on(week, 1) == ["done: thaw 1 lb ground beef on day 1"]
    and chores_on(week, 2).is_empty()
  mark_skipped(edit week, 2)
  expect spoils(week, day: 2) == ["1 lb ground beef on day 4"]
  expect list_for(put_off(week, 4), day: 2).is_empty() and chores_on(put_off(week, 4), 2).is_empty()
  expect list_for(put_off(week, 5), day: 2) == ["ground beef: 1 package (1 lb) on day 2"]
}

test "beef whose reminder is unticked stays frozen" {
  var week = thawed(beef(), 1)
  toggle_thawing(edit week, plan_on(week, 1).reminders[0], week.day_of(1))
  expect chores_on(week, 2) == ["thaw_quickly 1 lb ground beef on day 2"]
  expect list_for(put_off(week, 5), day: 2).is_empty()
  expect chores_on(put_off(week, 5), 2) == ["thaw 1 lb ground beef on day 4"]
}

// The last day of the first food, once Tuesday's reminder has been ticked on Tuesday.
fn thawed_until(entry: Str, line: Str) -> Int {
  week = thawed(begun("Freezer\n{entry}", ["", line]), 2)
  expect chores_on(week, 2).all(it => it.starts_with("done"))
  plan_on(week, 2).accounts[0].supplies[0].use_by - week.day_of(0)
}

test thawed_until {
  "2 lb ground beef", "1 lb ground beef"         => 4
  "2 lb ground beef, by Wed", "1 lb ground beef" => 3
  "2 lb ground beef, bought Jan 3", "1 lb mince" => 4
  "1 lb butter", "2 tbsp butter"                 => 9
  "some butter", "butter, for greasing"          => 9
  "half a can of tuna", "1 oz tuna"              => 7
  "2 cups cooked rice", "1 cup cooked rice"      => 6
}

test "only the reminder's amount is thawed, and today's dinner can't have tomorrow's" {
  var week = begun("Freezer: 3 lb ground beef", ["8 oz ground beef", "1 lb ground beef"])
  toggle_thawing(edit week, plan_on(week, 1).reminders[1], week.day_of(1))
  expect chores_on(week, 1)
    == ["thaw_quickly 8 oz ground beef on day 1", "done: thaw 1 lb ground beef on day 1"]
  expect takes_on(week, 1) == ["1 lb ground beef: 1 lb on day 2", "2 lb ground beef: 8 oz on day 1"]
}

test "ticking leaves no crumb to thaw, however the entry and the line are measured" {
  (entry, line) = each(
    ("4 chicken breasts (1 lb)", "2 chicken breasts (6 oz)"),
    ("6 chicken thighs (3 lb)", "1 chicken thigh"),
    ("1 lb chicken thighs\n1 package chicken thighs", "7 chicken thighs"),
    ("200 g cheddar\n7 slices cheddar", "2 cups cheddar\n1 slice cheddar"),
  )
  week = begun("Freezer\n{entry}", ["", line])
  expect chores_on(thawed(week, 1), 1) == chores_on(week, 1).map(it => "done: {it}")
  expect chores_on(thawed(week, 1), 2).is_empty() and list_for(thawed(week, 1), day: 2).is_empty()
}

test "food stays thawed when its line is changed, but a cooked dinner's share comes first" {
  week = thawed(cooked(begun("Freezer: 2 lb mince", ["1 lb mince", "", "", "1 lb mince"]), 1, 1), 3)
  expect chores_on(Week { ..week, kitchen: "Freezer: 5 lb mince" }, 4).is_empty()
  expect list_for(Week { ..week, kitchen: "Freezer: 1 lb mince" }, day: 4)
    == ["ground beef: 1 package (1 lb) on day 4"]
}

test "a purchase that's removed doesn't leave the kitchen's own food thawed" {
  var week = thawed(shopped(week_of("", on_friday("1 lb cod")), ["white fish"]), 4)
  week.kitchen = "Freezer: 1 lb cod"
  expect chores_on(week, 5).is_empty()
  remove_purchase(edit week, 1)
  expect chores_on(week, 5) == ["thaw_quickly 1 lb white fish on day 5"]
}

test "a purchase isn't taken out of the freezer on the day that it went in" {
  week = shopped(week_of("", ["", "", "3 whole chickens"]), ["whole chicken"])
  expect chores_on(week, 0)
    == ["freeze 3 whole chicken on day 0", "thaw_quickly 3 whole chicken on day 3"]
}

test "an answer has to cover what was thawed from an entry that's since become unknown" {
  listed = begun("Freezer: 2 lb mince", ["1 lb mince", "", "", "", "1 lb mince"])
  var week = Week { ..thawed(listed, 0), kitchen: "Freezer: some mince" }
  mark_skipped(edit week, 1)
  question = questions(plan_on(week, 0).accounts)[0]
  expect question.enough == Amount.whole(2, :pound) and question.about_the_start
}

test "what's thawed from a changed line doesn't depend on what the dinners go by" {
  var week = thawed(begun("Freezer: 2 lb steak", ["1 lb steak"]), 0)
  week.kitchen = "Freezer: 6 steaks (3 lb)"
  week.dinners[1].ingredients = "2 steaks"
  expect takes_on(week, 1) == ["2 steak: 2 on day 1", "4 steak:"]
}

test "a tick doesn't thaw food before the day that it was bought" {
  var week = thawed(begun("Freezer\n1 lb ground beef", on_night(2, "1 lb ground beef")), 1)
  expect takes_on(week, 3)[0] == "1 lb ground beef: 1 lb on day 2"
  week.kitchen.add(", bought Mar 3")
  expect takes_on(week, 3) == ["1 lb ground beef:"]
}

test "what's in the freezer on the shopping day can still go to the fridge that day" {
  week = week_of("Freezer\n1 lb ground beef, bought Feb 28", ["1 lb ground beef"])
  expect chores_on(shopped(week, []), 0) == ["thaw 1 lb ground beef on day 0"]
}
