// Food that's added to the kitchen's text with the day that it was bought.
import ../reading/dates { Calendar, write_date }
import ../rules/amounts { Amount }
import ./following { read_week_on }
import ./helpers {
  begun, chores_on, cooked, date_on, list_for, plan_on, shopped, takes_on, thawed, week_of,
}
import ./holdings { holdings }
import ./inputs { read_week }
import ./next_week { next_week }
import ./questions { questions }
import ./week { Answer, Week }

// Each food's first and last days, counted from Sunday, as the list is read on that `day`.
fn days_in(week: Week, day: Int) -> List<(Int, Int)> {
  start = week.day_of(0)
  read_week_on(week, start + day).supplies.map(it => (max(0, it.since - start), it.use_by - start))
}

fn on_thursday(kitchen: Str) -> List<(Int, Int)> { days_in(begun(kitchen, []), 4) }

test "a date of buying up to today is believed, however it's written" {
  for verb in ["bought", "purchased", "got", "Bought on", "bought:", "got at Costco on"] {
    for date in ["Mar 4", "3/4", "4th of March", "the 4th", "Thu 3/4", "2027-03-04", "3.4.27"] {
      for line in ["1 lb ground beef, {verb} {date}", "1 lb ground beef ({verb} {date})"] {
        week = begun(line, on_night(4, "1 lb ground beef"))
        expect days_in(week, 4) == [(4, 6)] and list_for(week, day: 4).is_empty()
      }
    }
  }
}

fn on_night(night: Int, ingredients: Str) -> List<Str> {
  List.filled(night - 1, "") + [ingredients]
}

test "a later day of buying isn't believed before the shopping, or before that day comes" {
  week =
    week_of("1 lb ground beef, {each("bought", "purchased", "got", "bought at Aldi")} Mar 4", [])
  expect read_week_on(week, week.day_of(5)).supplies == read_week(week).supplies
  expect read_week_on(shopped(week, []), week.day_of(3)).supplies == read_week(week).supplies
}

test "only a calendar date of buying in its own entry makes food newer than the list" {
  for kitchen in [
    "ground beef",
    "ground beef, bought today",
    "ground beef, got Sun",
    "ground beef, bought tomorrow",
    "ground beef, bought next Wed",
    "ground beef, bought in 2 days",
    "ground beef, from Mar 3",
    "ground beef, bought 3/4 lb",
    "Bought Mar 3:\nground beef",
    "Bought Mar 3: ground beef",
    "Got Mar 3: ground beef",
    "ground beef, hummus bought Mar 3",
    "ground beef, ham bought Mar 3",
    "ground beef, Costco, bought Mar 3",
    "ground beef, hummus, bought Mar 3 at Costco",
  ] {
    expect on_thursday(kitchen)[0] == (0, 2)
  }
}

test "a date of buying that comes before an unknown word is the food's own" {
  expect on_thursday("ground beef, {each("bought", "got")} 3/4 at Costco")[0] == (4, 6)
  expect on_thursday("Fridge: ground beef and ham, bought Mar 3") == [(3, 5), (3, 8)]
}

test "whatever else is said of food that was bought this week can still shorten its life" {
  for (entry, last_day) in [
    ("ground beef, bought Mar 3, use by Mar 9", 9),
    ("ground beef, bought Mar 3, thawed", 2),
    ("spinach, bought Mar 3, opened", 5),
    ("half a can of chickpeas, bought Mar 3", 5),
    ("cooked rice, bought Mar 3", 7),
    ("rice, cooked today, bought Mar 3", 4),
    ("Use by Thursday:\nspinach, bought Mar 3", 4),
  ] {
    expect on_thursday(entry) == [(3, last_day)]
  }
}

test "in a list that's begun on Wednesday, Monday can't have what's said to be bought since" {
  for (said, first_day) in [("", 0), ("bought today", 3), ("got Tue", 2), ("bought Mar 3", 3)] {
    var week = begun("4 eggs, {said}", [])
    week.calendar.today = date_on(3)
    expect days_in(week, 3)[0].0 == first_day
  }
}

test "a cooked dinner isn't charged to what was bought after it, even once that's thawed" {
  var week = begun("1 lb ground beef", ["1 lb ground beef", "", "", "", "1 lb ground beef"])
  week = cooked(week, 1, 1)
  week.kitchen = "1 lb ground beef, bought Mar 3"
  expect takes_on(week, 3) == ["1 lb ground beef: 1 lb on day 5"]

  week.kitchen = "Freezer\n1 lb ground beef, bought Mar 3"
  expect takes_on(thawed(week, 4), 4) == ["1 lb ground beef: 1 lb on day 5", "0 oz ground beef:"]
}

test "a tick doesn't thaw food before the day that it was bought" {
  var week = thawed(begun("Freezer\n1 lb ground beef", on_night(2, "1 lb ground beef")), 1)
  expect takes_on(week, 3)[0] == "1 lb ground beef: 1 lb on day 2"
  week.kitchen.add(", bought Mar 3")
  expect takes_on(week, 3) == ["1 lb ground beef:"]
}

test "what's in the freezer on the shopping day can still go to the fridge that day" {
  week = week_of("Freezer\n1 lb ground beef, bought Feb 28", ["1 lb ground beef"])
  expect chores_on(shopped(week, []), 0) == ["thaw 1 lb ground beef on day 0"]
}

test "a new line above one that's worded alike doesn't take its answer" {
  var week = begun("some eggs", on_night(4, "4 eggs"))
  asked = questions(plan_on(week, 0).accounts)[0]
  asked.answer(edit week, Answer { amount: Amount.whole(1, :piece), is_exact: true })
  week.kitchen = "some eggs, bought Mar 3\nsome eggs"
  expect questions(plan_on(week, 3).accounts).map(it => (it.supply.item.line, it.enough))
    == [(0, Amount.whole(3, :piece))]
}

test "dinners only share out an entry's pieces if it was there for them all" {
  line = "2 chicken breasts (6 oz)"
  week = begun("4 chicken breasts (1 lb), bought Mar 3", [line, "", "", line])
  expect read_week_on(week, week.day_of(3)).wants.all(it => it.entry is none)
}

test "cans aren't taken to have been opened by a dinner before they were bought" {
  var week = cooked(begun("1 can chickpeas", ["1 can chickpeas"]), 1, 1)
  week.kitchen = "some chickpeas, bought Mar 3"
  next = next_week(week, holdings(plan_on(week, 7).accounts), Calendar { today: date_on(7) })

  expect next.kitchen == "Cupboard\nsome chickpeas, bought Mar 3"
}

test "the date that the page says to add is believed, however old the list is" (age: u16) {
  var week = begun("", [])
  week.calendar = Calendar { today: date_on(-Int(age % 1000)), is_month_first: age % 2 == 0 }

  week.kitchen = "ground beef, bought {write_date(week.day_of(3), week.calendar.today)}"
  expect days_in(week, 3) == [(3, 5)]
}
