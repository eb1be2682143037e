// How long food keeps. Its tests are in the folder of this name.
import ../foods/food { Food, leftover_life, long_life }
import ../reading/dates { Dates, earlier }
import ../reading/kitchen { Item }
import ../rules/ledger { Day, no_date }

// `opened` is the day that the package was opened, if it's known to have been.
pub data Life { opened: Day?, use_by: Day, is_guessed: Bool }

// It `is_part_used` if its line or an answer says that there's a fraction of one.
pub fn life_of_entry(item: Item, food: Food, is_part_used: Bool, listed_on: Day) -> Life {
  opened: Day? = item.dates.opened
    else if is_part_used and food.spoils_once_opened { listed_on } else { none }

  guess = guessed_date(item, food, listed_on)
  written = trusted_date(item.dates.use_by, item.has_own_date, guess)
  untouched = written else guess else no_date
  use_by = min(untouched, last_safe_day(item, food, opened) else untouched)
  Life { opened, use_by, is_guessed: use_by < untouched or (written is none and guess is not none) }
}

// Whether it would be given a date even if its line didn't say when it was bought or to use it.
pub fn ages(item: Item, food: Food, listed_on: Day) -> Bool {
  claim if not item.is_frozen and food.keeps is some(days) and days < 365 { result }

  undated = Item { ..item, dates: Dates { ..item.dates, use_by: none, bought: none } }
  life_of_entry(undated, food, item.has_fraction, listed_on).is_guessed
}

// A date that may be another food's can only bring a guess forward.
fn trusted_date(written: Day?, is_own: Bool, guess: Day?) -> Day? {
  claim result is none or result == written
  claim if is_own or guess is none { result == written }

  // The food then keeps no longer than the guess, and no longer than the date.
  claim if not is_own and guess is some(guessed) and written is some(day) {
    (result else guessed) == min(day, guessed)
  }

  if not is_own and guess is some(guessed) and written is some(day) and guessed <= day {
    return none
  }

  written
}

// Fresh food with no date is given as long as it usually keeps. Whatever it is, it has no more than
// a week once it's cooked or thawed, and leftovers have four days.
fn guessed_date(item: Item, food: Food, listed_on: Day) -> Day? {
  if item.is_frozen { return none }
  latest = max(item.dates.arrived else listed_on, listed_on)
  bought = min(item.dates.bought else listed_on, latest)
  made = min(item.dates.cooked else bought, latest)
  limit: Day? = if item.is_leftover {
    made + leftover_life
  } else {
    item.dates.cooked.map(day => day + 7)
  }

  keeps = food.keeps else return limit
  if keeps >= long_life and item.dates.bought is none { return limit }
  usual = bought + keeps
  min(usual, limit else usual)
}

// A label is about food that's still sealed, or still frozen.
fn last_safe_day(item: Item, food: Food, opened: Day?) -> Day? {
  if item.is_frozen { return none }
  once_thawed = item.dates.thawed.map(day => day + food.keeps_thawed())
  (some(day), some(days)) = (opened, food.keeps_opened()) else return once_thawed
  earlier(day + days, once_thawed)
}

// As in the kitchen, food that keeps a year has no date, so the bag that was there goes first.
pub fn life_of_purchase(food: Food, is_part_used: Bool, day: Day) -> Life {
  is_opened = is_part_used and food.spoils_once_opened
  days = min(
    (if is_opened { food.keeps_opened() } else { food.keeps }) else long_life,
    food.keeps else long_life,
  )
  Life {
    opened: if is_opened { day } else { none },
    use_by: if days < long_life { day + days } else { no_date },
    is_guessed: days < long_life,
  }
}

// How many days it keeps once it's ticked as thawed.
pub fn days_once_thawed(food: Food, is_leftover: Bool, is_opened: Bool) -> Size {
  var days = food.keeps_thawed()
  if is_leftover { days = min(days, leftover_life) }
  if is_opened and food.keeps_opened() is some(most) { days = min(days, most) }
  days
}
