// What the plan's tests share. Here a `day` is counted from Sunday.
import time { Date }
import ../reading/days { Calendar }
import ../rules/wording { describe, tidy }
import ./account { Account }
import ./buying { finish_shopping }
import ./following { read_week_on }
import ./freezing { entry_to_freeze, freeze }
import ./holdings { holdings, spoiling }
import ./inputs { read_week }
import ./marking { mark_cooked }
import ./plan { Plan }
import ./settle { settle }
import ./thawing { toggle_thawing }
import ./week { Night, Week }

// A page test begins on the Monday after this.
pub const sunday = Date { year: 2027, month: 2, day: 28 }

pub fn date_on(day: Int) -> Date { sunday.plus_days(day) else panic("no such day") }

// The first of the dinners is on Monday.
pub fn week_of(kitchen: Str, dinners: [Str]) -> Week {
  var week = Week { ..Week.blank(Calendar { today: sunday }), kitchen }
  for i, ingredients in dinners { week.dinners[i + 1].ingredients = ingredients }
  week
}

// A ticket's cases have a bag of rice before the lines that they give.
pub fn week_with_rice(lines: Str, dinners: [Str]) -> Week {
  week_of("1 bag rice\n{lines}", dinners)
}

pub fn accounts_of(week: Week) -> List<Account> {
  inputs = read_week(week)
  settle(inputs.wants, inputs.supplies, inputs.progress)
}

pub fn plan_on(week: Week, day: Int) -> Plan { Plan(read_week_on(week, week.day_of(0) + day)) }

// The shopping list as it is on that `day`. A row names its own day, unless that's Sunday.
pub fn list_for(week: Week, day: Int = 0) -> List<Text> {
  plan_on(week, day).purchases.map(it => {
    later = it.day - week.day_of(0)
    "{it.food.name}: {it.describe()}{if later == 0 { "" } else { " on day {later}" }}"
  })
}

// Each thing that will spoil, with its last day.
pub fn spoils(week: Week, day: Int = 0) -> List<Text> {
  spoiling(holdings(plan_on(week, day).accounts), week.last_day()).map(it => {
    amount = if it.may_be_more { "some" } else { describe(it.left) }
    "{amount} {it.food.name} on day {it.fresh_until - week.day_of(0)}"
  })
}

// The dinners of a week in which only Friday has one.
pub fn on_friday(ingredients: Str) -> List<Str> { on_night(5, ingredients) }

pub fn on_night(night: Int, ingredients: Str) -> List<Str> {
  List.filled(night - 1, "") + [ingredients]
}

// All that keeps for five days once it's opened. It's written out, and not taken from foods.txt.
pub const five_day_foods: List<Str> = [
  "black beans", "beef broth", "canned tomatoes", "chicken broth", "chickpeas", "coconut milk",
  "canned corn", "kidney beans", "marinara", "pesto", "pinto beans", "salsa", "tomato paste",
  "tomato sauce", "tuna", "vegetable broth", "white beans",
]

pub fn chores_on(week: Week, day: Int) -> List<Text> {
  plan_on(week, day).reminders.map(it => {
    amount = it.amount.map(amount => describe(tidy(amount))) else "the"
    done = if it.done_as is none { "" } else { "done: " }
    "{done}{it.chore.name} {amount} {it.food.name} on day {it.day - week.day_of(0)}"
  })
}

// Ticks the rows of these foods, types the amount for each, and presses "Done shopping".
pub fn shopped(take week: Week, foods: [Str], day: Int = 0, typed: Str = "") -> Week {
  for row in plan_on(week, day).purchases.filter(it => foods.has(it.food.name)) {
    week.ticked.add(row.key())
    week.typed[row.key()] = typed
  }

  finish_shopping(edit week, week.day_of(0) + day)
  week
}

// The shopping is done on Sunday, with nothing ticked.
pub fn begun(kitchen: Str, dinners: [Str]) -> Week { shopped(week_of(kitchen, dinners), []) }

pub fn cooked(take week: Week, night: Night, day: Int) -> Week {
  mark_cooked(edit week, night, week.day_of(0) + day)
  week
}

// What each night takes of each lot in the kitchen, with the oldest lot of a food first.
pub fn takes_on(week: Week, day: Int) -> List<Text> {
  holdings(plan_on(week, day).accounts).filter(it => it.origin is :kitchen(_)).map(it => {
    nights = List.filled_by(7, night => night).filter(night => it.taken[night].parts > 0)
    taken = nights.map(night => " {describe(tidy(it.taken[night]))} on day {night}")
    "{describe(tidy(it.start))} {it.food.name}:{taken.join(",")}"
  })
}

// Ticks each of that day's reminders to thaw.
pub fn thawed(take week: Week, day: Int) -> Week {
  for reminder in plan_on(week, day).reminders.filter(it => it.done_as is none) {
    toggle_thawing(edit week, reminder, week.day_of(0) + day)
  }

  week
}

// The entries whose rows have "Freeze it" on that day.
pub fn to_freeze_on(week: Week, day: Int) -> List<Text> {
  spoiling(holdings(plan_on(week, day).accounts), week.last_day())
    .filter_map(it => entry_to_freeze(it, week, week.day_of(0) + day))
}

// Presses each of those buttons.
pub fn frozen(take week: Week, day: Int) -> Week {
  for entry in to_freeze_on(week, day) { freeze(edit week, entry, week.day_of(0) + day) }

  week
}
