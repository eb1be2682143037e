// Turns the entries of the kitchen's list into supplies.
import ../foods/food { Food, long_life }
import ../reading/dates { Dates }
import ../reading/kitchen { Item, Kitchen }
import ../reading/weighing { both_in, least_meant }
import ../rules/both { Both }
import ../rules/ledger { long_ago }
import ./lookup { meant_by }
import ./shelf_life { ages, life_of_entry }
import ./supply { Supply }
import ./week { Week }

// Food that was bought or opened at some unknown time is left out, if its date would count from
// then. That depends on which food it's been corrected to, so the list's reader can't tell.
pub fn without_unknown_ages(take kitchen: Kitchen, week: Week) -> Kitchen {
  listed_on = week.calendar.today.day_number()
  var items = List<Item>()
  for item in kitchen.items {
    is_dated = item.is_frozen or item.has_own_date
    if item.dates.is_age_unknown
        and not is_dated
        and ages(item, meant_by(item.mention, week), listed_on) {
      kitchen.left_out.push((item.line, :bad_date))
    } else {
      items.push(item)
    }
  }

  Kitchen { ..kitchen, items }
}

pub spec fn is_fit_to_count(item: Item, week: Week) -> Bool {
  is_perishable = meant_by(item.mention, week).keeps is some(days) and days < 365
  not (item.dates.is_age_unknown and is_perishable) or item.is_frozen or item.has_own_date
}

pub fn listed_supply(take item: Item, food: Food, week: Week) -> Supply {
  claim is_supplied_as(old item, result, week) and result.waits_until_bought(week.day_of(0))

  var both: Both? = none
  if item.amount is some(sure) and item.mention.quantity is some(quantity) {
    if not item.is_rest_of_more { both = both_in(sure, quantity, food.measures) }
    item.amount = least_meant(sure, quantity, food.measures)
  }

  answer = week.answers.get(item.key)
  is_part_used = item.has_fraction
    or (answer is some(left) and left.is_exact and left.amount.is_fraction_of_one())
  life = life_of_entry(item, food, is_part_used, week.calendar.today.day_number())
  Supply {
    source: :listed,
    item,
    food,
    amount: answer?.amount else item.amount,
    both: if answer is none and item.amount is not none { both } else { none },
    may_be_more: if answer is some(given) { not given.is_exact } else { item.amount is none },
    opened: life.opened,
    use_by: life.use_by,
    is_date_guessed: life.is_guessed,
    since: if item.dates.arrived is some(day) and day > week.day_of(0) { day } else { long_ago },
  }
}

// The supply has the entry's own date, unless it's been thawed or opened, and never outlasts one
// that may be another food's. Fresh food with none keeps no longer than usual from when it was
// listed, or from when it was bought, and leftovers keep four days.
pub spec fn is_supplied_as(item: Item, supply: Supply, week: Week) -> Bool {
  opaque

  if not identical(supply.item, Item { ..item, amount: supply.item.amount }) { return false }
  if item.dates.use_by is some(day) and supply.use_by > day { return false }
  listed_on = week.calendar.today.day_number()
  came = max(item.dates.arrived else listed_on, listed_on)
  is_opened =
    item.dates.opened is not none or (item.has_fraction and supply.food.spoils_once_opened)
  if is_opened and supply.opened != (item.dates.opened else listed_on) { return false }
  limits = limits_on(supply)
  if any limit in limits { supply.use_by > limit } { return false }
  if not has_its_life(item, supply) { return false }
  if item.has_own_date and item.dates.use_by is some(day) {
    return supply.use_by == day or (supply.is_date_guessed and limits.has(supply.use_by))
  }

  if item.is_frozen { return true }
  made = item.dates.cooked else came
  if item.is_leftover and supply.use_by > made + 4 { return false }
  days = supply.food.keeps else return true
  if item.dates.bought is some(day) and supply.use_by > day + days { return false }
  days >= long_life or supply.use_by <= came + days
}

// Fresh food that only says when it was bought has all its usual life from then.
spec fn has_its_life(item: Item, supply: Supply) -> Bool {
  (some(day), some(days)) = (item.dates.arrived, supply.food.keeps) else return true
  is_plain = item.dates == Dates { bought: day, arrived: day }
    and not (item.is_frozen or item.is_leftover or supply.opened is not none)
  not is_plain or supply.use_by == day + days
}

// The days that no label can make it outlast. There are none for what's still frozen.
spec fn limits_on(supply: Supply) -> [Int] {
  (dates, food) = (supply.item.dates, supply.food)
  if supply.item.is_frozen { return [] }
  usual = food.keeps else long_life
  thawed: [Int] = if dates.thawed is some(day) { [day + usual, day + 7] } else { [] }
  life = if food.spoils_once_opened { 5 } else { usual }
  opened: [Int] = if supply.opened is some(day) and life < long_life { [day + life] } else { [] }
  thawed + opened
}
