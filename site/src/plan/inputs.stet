// Turns a week's lists into what its dinners want and what its kitchen can supply.
import ../foods/catalog
import ../foods/food { Food, leftover_life, long_life }
import ../foods/pairing { food_named }
import ../foods/substitutes { replacement_amount }
import ../reading/dates { Dates, earlier }
import ../reading/kitchen { Item, Kitchen, read_kitchen }
import ../reading/mentions { Mention }
import ../reading/phrases { Timeframe }
import ../reading/recipe { Ingredient, Recipe, read_recipe }
import ../reading/weighing {
  both_in, is_count_taken, least_meant, most_meant, weight_left_out, weight_of_count, weights_in,
}
import ../reading/words { split }
import ../rules/amounts { Amount }
import ../rules/both { Both, Way }
import ../rules/ledger { Day, long_ago, no_date }
import ../rules/measures { Measured, Package }
import ./progress { Progress }
import ./record { Bought, Helping }
import ./reminders { Reminder }
import ./sharing { fitted }
import ./trails { with_lasting_keys }
import ./week { Batch, Dinner, Night, Week, swap_key }

// One ingredient of one dinner. It has no amount if it's only "to taste". If the amount is a count
// that was taken as it stands, `weight` is what the recipe says that it all weighs. `left_out` is a
// weight as the recipe states it, if the amount may not cover it. If the amount is a share of one
// entry in the kitchen, `entry` is that one's key.
pub data Want {
  night: Night,
  line: Size,
  mention: Mention,
  food: Food,
  batch: Batch,
  amount: Amount? = none,
  weight: Amount? = none,
  left_out: Amount? = none,
  replaces: Food? = none,
  entry: Text? = none,
}

// How much a line takes depends on how its food is sold, and on what a piece of it weighs.
pub fn Want.read_as(take self, food: Food) -> Want {
  quantity = @mention.quantity else return Want { ..self, food }
  Want {
    ..self,
    food,
    amount: most_meant(quantity, food.measures).times(@batch.parts),
    weight: weight_of_count(quantity, food.measures).map(it => it.times(@batch.parts)),
    left_out: weight_left_out(quantity, food.measures),
    entry: none,
  }
}

// A pinch goes by nothing, and has no say.
fn Want.way(self) -> Way? {
  (amount, quantity) = (try @amount, try @mention.quantity)
  if amount.unit.kind == :weight { return :weight }
  if not @food.measures.counts_pieces(amount.unit) { return :other }
  if @weight is none and not weights_in(quantity).is_empty() { :weight } else { :count }
}

pub fn go_by_count(wants: [Want]) -> Bool {
  ways = wants.filter_map(want => want.way())
  not ways.is_empty() and ways.all(way => way == :count)
}

// A stand-in is never replaced in its turn.
pub fn Want.replaced_by(self, other: Food) -> Want? {
  if @replaces is not none { return none }
  var want = Want { ..self, food: other, replaces: @food }
  given = @amount else return want
  amount = try replacement_amount(given, @food, other)
  want.amount = amount

  // A stand-in that comes in packages has to cover the recipe's weight too.
  if @weight is some(weight) and not is_count_taken(amount.unit, other.measures) {
    want.weight = none
    if @food.measures.is_more(weight, given) {
      (want.amount, want.left_out) = (try replacement_amount(weight, @food, other), none)
    }
  }

  want
}

// One thing in the kitchen. `amount` is what can be counted on, and if `is_open`, there may be
// more. If it has `both` a count and a weight, the amount is one of those. `opened` is the
// day that its package was opened, if it's known to have been. No dinner before `since` can have
// it.
//
// What's been frozen or thawed this week is a supply of its own, which was `split_from` the one
// with that key. Both keep the whole `amount`, and each has its `part` of that. It `has_pinch` if
// one that's of no known amount went with it. If more was frozen or thawed than it's sure to have
// had, it's `overdrawn`, and an answer has to cover that.
pub data Supply {
  item: Item,
  food: Food,
  amount: Amount?,
  both: Both?,
  is_open: Bool,
  opened: Day?,
  use_by: Day,
  is_date_guessed: Bool,
  since: Day = long_ago,
  purchase: Bought? = none,
  split_from: Text? = none,
  part: Part? = none,
  has_pinch: Bool = false,
  overdrawn: List<Measured> = [],
  frozen_by: FrozenBy? = none,
}

// The id of a press of "Freeze it", and how much went in, whatever has been thawed of it since. If
// it `took_the_entry` whole, that's so in whatever measure an answer gives.
pub data FrozenBy { id: Int, amount: Amount, took_the_entry: Bool }

pub data Part { size: Size, of: Size } where size <= of

// How much this supply has, if its whole amount comes to `all`.
pub fn Supply.part_of(self, all: Size) -> Size {
  claim result <= all and (@part is not none or result == all)

  part = @part else return all
  if part.of == 0 { 0 } else { Size(i128(all) * part.size / part.of) }
}

// What a helping of this supply comes to, if its whole amount comes to `all`. Half of an entry is
// half of it whether that now counts as its pieces or as its weight.
pub fn Supply.size_of(self, helping: Helping, all: Measured, food: Food) -> Size {
  if @both is none {
    helping.size_from(all, food.measures)
  } else {
    helping.same_share_of(all.size)
  }
}

pub fn Supply.is_thawed_part(self) -> Bool { @split_from is not none and not @item.is_frozen }

pub spec fn keeps_entries(before: [Supply], after: [Supply]) -> Bool {
  after.size >= before.size and every i, it in before {
    identical(after[i].item, it.item) and after[i].use_by == it.use_by
  }
}

pub fn Supply.is_listed(self) -> Bool { @purchase is none and @split_from is none }

// It may have been frozen then, or have spoiled.
pub fn Supply.was_there_on(self, day: Day) -> Bool { (@item.dates.arrived else day) <= day }

// So the ledger gives none of it to a dinner before the day that it was bought.
pub spec fn Supply.waits_until_bought(self, shop_day: Day) -> Bool {
  @was_there_on(max(@since, shop_day))
}

pub fn Supply.is_good_on(self, day: Day) -> Bool { @since <= day <= @use_by }

pub fn Supply.is_fresh_on(self, day: Day) -> Bool { not @item.is_frozen and @is_good_on(day) }

pub fn Supply.covers_pinch_on(self, day: Day) -> Bool {
  (@is_open or @has_pinch) and @is_good_on(day)
}

// Whether it's the count or the weight that's counted on depends on the dinners.
pub fn Supply.counted_for(take self, wants: [Want]) -> Supply {
  both = @both else return self
  ways = wants.filter(want => want.food.id == @food.id).filter_map(want => way_of(want, both))
  Supply { ..self, amount: both.counted_for(ways, @food.measures) }
}

// Slices can't be counted out of pieces of no known weight.
fn way_of(want: Want, both: Both) -> Way? {
  (way, amount, measures) = (try want.way(), try want.amount, want.food.measures)
  is_apart = way == :count and measures.measure(amount).basis != measures.measure(both.count).basis
  if is_apart { :other } else { way }
}

// `recorded` has the reminders that come from the record, and not from the dinners. The lines of
// `skipped` dinners aren't among the `wants`.
pub data Inputs {
  progress: Progress,
  recipes: List<Recipe>,
  kitchen: Kitchen,
  wants: List<Want>,
  supplies: List<Supply>,
  skipped: List<Want> = [],
  recorded: List<Reminder> = [],
}

// Each food that the lists name, as often as they name it.
pub fn Inputs.foods(self) -> List<Food> {
  @wants.map(it => it.food) + @supplies.map(it => it.food) + @skipped.map(it => it.food)
}

// `now` is the day that it is, once there's a record. Food may be listed as bought up to then.
pub fn read_week(week: Week, now: Day? = none) -> Inputs {
  // Each ingredient that was read is wanted on its own night, and nothing else is.
  claim result.recipes.size == week.dinners.size
  claim result.wants.size == result.recipes.sum(recipe => Int(recipe.ingredients.size))
  claim every night, recipe in result.recipes {
    are_wanted(recipe.ingredients, night, result.wants)
  }

  // With no record, no dinner is past or cooked.
  claim result.progress.shop_day == result.progress.buy_day == week.day_of(0)
  claim result.progress.cooked.is_empty() and result.progress.taken.is_empty()

  // Each entry in the kitchen is one supply.
  claim result.supplies.size == result.kitchen.items.size
  claim every i, item in result.kitchen.items { is_supplied_as(item, result.supplies[i], week) }
  claim every supply in result.supplies { supply.waits_until_bought(week.day_of(0)) }

  // Fresh food of unknown age is never taken for new.
  claim every item in result.kitchen.items { is_fit_to_count(item, week) }

  recipes = week.dinners.map(dinner => read_recipe(dinner.ingredients))
  keyed =
    with_lasting_keys(read_kitchen(week.kitchen, Timeframe { calendar: week.calendar, now }), week)
  kitchen = without_unknown_ages(keyed, week)
  mentions = recipes.flat_map(recipe => recipe.ingredients.map(it => it.mention))
    + kitchen.items.map(item => item.mention)

  stated = mentions.filter_map(it => (meant_by(it, week).id, try it.quantity?.package))

  var wants = List<Want>()
  for night, dinner in week.dinners {
    invariant wants.size == recipes[..night].sum(recipe => Int(recipe.ingredients.size))
    invariant every past in 0..night { are_wanted(recipes[past].ingredients, past, wants) }

    wants.append(wants_of(night, dinner, recipes[night], stated, week))
  }

  listed = kitchen.items.map(item => {
    supply_from(item, as_sold(meant_by(item.mention, week), stated, week), week)
  })

  progress = Progress.before_shopping(week.day_of(0))
  taken = fitted(wants, listed, progress)
  Inputs {
    progress,
    recipes,
    kitchen,
    wants: taken,
    supplies: listed.map(it => it.counted_for(taken)),
  }
}

// Food that was bought or opened at some unknown time is left out, if its date would count from
// then. That depends on which food it's been corrected to, so the list's reader can't tell.
fn without_unknown_ages(take kitchen: Kitchen, week: Week) -> Kitchen {
  var items = List<Item>()
  for item in kitchen.items {
    is_dated = item.is_frozen or item.has_own_date
    if item.dates.is_age_unknown and not is_dated and ages(item, meant_by(item.mention, week)) {
      kitchen.left_out.push((item.line, :bad_date))
    } else {
      items.push(item)
    }
  }

  Kitchen { ..kitchen, items }
}

spec fn is_fit_to_count(item: Item, week: Week) -> Bool {
  is_perishable = meant_by(item.mention, week).keeps is some(days) and days < 365
  not (item.dates.is_age_unknown and is_perishable) or item.is_frozen or item.has_own_date
}

// Whether it would be given a date, even if it had been bought today.
fn ages(item: Item, food: Food) -> Bool {
  is_opened = item.dates.opened is not none or item.has_fraction
  (food.keeps else long_life) < long_life
    or (is_opened and food.spoils_once_opened)
    or item.is_leftover
    or item.dates.cooked is not none
    or item.dates.thawed is not none
}

fn wants_of(
  night: Night,
  dinner: Dinner,
  recipe: Recipe,
  stated: [(Text, Package)],
  week: Week,
) -> List<Want> {
  claim result.size == recipe.ingredients.size and are_wanted(recipe.ingredients, night, result)

  var wants = List<Want>()
  for ingredient in recipe.ingredients {
    Ingredient { line, mention } = ingredient
    written = Want { night, line, mention, food: mention.food, batch: dinner.batch }
    want = written.read_as(as_sold(meant_by(mention, week), stated, week))

    stand_in = week.swaps.get(swap_key(dinner, want.food)).map(id => catalog.with_id(id))
    swapped = if stand_in is some(some(other)) {
      want.replaced_by(as_sold(other, stated, week))
    } else {
      none
    }

    wants.push(swapped else want)
  }

  wants
}

spec fn are_wanted(ingredients: [Ingredient], night: Int, wants: [Want]) -> Bool {
  opaque

  every ingredient in ingredients {
    any want in wants {
      want.night == night
        and want.line == ingredient.line
        and identical(want.mention, ingredient.mention)
    }
  }
}

// The supply has the entry's own date, unless it's been thawed or opened, and never outlasts one
// that may be another food's. Fresh food with none keeps no longer than usual from when it was
// listed, or from when it was bought, and leftovers keep four days.
spec fn is_supplied_as(item: Item, supply: Supply, week: Week) -> Bool {
  opaque

  if not identical(supply.item, Item { ..item, amount: supply.item.amount }) { return false }
  if item.dates.use_by is some(day) and supply.use_by > day { return false }
  listed_on = week.calendar.today.day_number()
  came = max(item.dates.arrived else listed_on, listed_on)
  is_opened =
    item.dates.opened is not none or (item.has_fraction and supply.food.spoils_once_opened)
  if is_opened and supply.opened != (item.dates.opened else listed_on) { return false }
  limits = limits_on(supply)
  if any limit in limits { supply.use_by > limit } { return false }
  if not has_its_life(item, supply) { return false }
  if item.has_own_date and item.dates.use_by is some(day) {
    return supply.use_by == day or (supply.is_date_guessed and limits.has(supply.use_by))
  }

  if item.is_frozen { return true }
  made = item.dates.cooked else came
  if item.is_leftover and supply.use_by > made + 4 { return false }
  days = supply.food.keeps else return true
  if item.dates.bought is some(day) and supply.use_by > day + days { return false }
  days >= long_life or supply.use_by <= came + days
}

// Fresh food that only says when it was bought has all its usual life from then.
spec fn has_its_life(item: Item, supply: Supply) -> Bool {
  (some(day), some(days)) = (item.dates.arrived, supply.food.keeps) else return true
  is_plain = item.dates == Dates { bought: day, arrived: day }
    and not (item.is_frozen or item.is_leftover or supply.opened is not none)
  not is_plain or supply.use_by == day + days
}

// The days that no label can make it outlast. There are none for what's still frozen.
spec fn limits_on(supply: Supply) -> [Int] {
  (dates, food) = (supply.item.dates, supply.food)
  if supply.item.is_frozen { return [] }
  usual = food.keeps else long_life
  thawed: [Int] = if dates.thawed is some(day) { [day + usual, day + 7] } else { [] }
  life = if food.spoils_once_opened { 5 } else { usual }
  opened: [Int] = if supply.opened is some(day) and life < long_life { [day + life] } else { [] }
  thawed + opened
}

pub fn meant_by(mention: Mention, week: Week) -> Food {
  name = week.pairings.get(mention.wording()) else return mention.food
  food_named(split(name)) else mention.food
}

// `stated` has each package size that a line gives, with its food's id.
fn as_sold(take food: Food, stated: [(Text, Package)], week: Week) -> Food {
  if week.measures.get(food.id) is some(own) { return Food { ..food, measures: own } }
  if stated.first_where(((id, package)) => id == food.id and is_usual_size(package, food))
      is some((_, package)) {
    food.measures.package = package
  }

  food
}

// Cans are 400 g in one country and 14.5 oz in another. So if the lists name a size that's within a
// tenth of the usual one, that's taken as what the shop sells, and one such can means buying one.
fn is_usual_size(stated: Package, food: Food) -> Bool {
  usual = food.measures.package else return true
  (given, known) = (food.measures.measure(stated.contents), food.measures.measure(usual.contents))
  given.basis == known.basis and (given.size - known.size).abs() <= known.size / 10
}

fn supply_from(take item: Item, food: Food, week: Week) -> Supply {
  claim is_supplied_as(old item, result, week) and result.waits_until_bought(week.day_of(0))

  var both: Both? = none
  if item.amount is some(sure) and item.mention.quantity is some(quantity) {
    if not item.is_rest_of_more { both = both_in(sure, quantity, food.measures) }
    item.amount = least_meant(sure, quantity, food.measures)
  }

  answer = week.answers.get(item.key)
  listed_on = week.calendar.today.day_number()
  is_part_used = item.has_fraction
    or (answer is some(left) and left.is_exact and left.amount.is_fraction_of_one())
  opened: Day? = item.dates.opened
    else if is_part_used and food.spoils_once_opened { listed_on } else { none }

  guess = guessed_date(item, food, listed_on)
  written = trusted_date(item.dates.use_by, item.has_own_date, guess)
  untouched = written else guess else no_date
  use_by = min(untouched, last_safe_day(item, food, opened) else untouched)
  Supply {
    item,
    food,
    amount: answer?.amount else item.amount,
    both: if answer is none and item.amount is not none { both } else { none },
    is_open: if answer is some(given) { not given.is_exact } else { item.amount is none },
    opened,
    use_by,
    is_date_guessed: use_by < untouched or (written is none and guess is not none),
    since: if item.dates.arrived is some(day) and day > week.day_of(0) { day } else { long_ago },
  }
}

// A date that may be another food's can only bring a guess forward.
fn trusted_date(written: Day?, is_own: Bool, guess: Day?) -> Day? {
  claim result is none or result == written
  claim if is_own or guess is none { result == written }

  // The food then keeps no longer than the guess, and no longer than the date.
  claim if not is_own and guess is some(guessed) and written is some(day) {
    (result else guessed) == min(day, guessed)
  }

  if not is_own and guess is some(guessed) and written is some(day) and guessed <= day {
    return none
  }

  written
}

// Fresh food with no date is given as long as it usually keeps. Whatever it is, it has no more than
// a week once it's cooked or thawed, and leftovers have four days.
fn guessed_date(item: Item, food: Food, listed_on: Day) -> Day? {
  if item.is_frozen { return none }
  latest = max(item.dates.arrived else listed_on, listed_on)
  bought = min(item.dates.bought else listed_on, latest)
  made = min(item.dates.cooked else bought, latest)
  limit: Day? = if item.is_leftover {
    made + leftover_life
  } else {
    item.dates.cooked.map(day => day + 7)
  }

  keeps = food.keeps else return limit
  if keeps >= long_life and item.dates.bought is none { return limit }
  usual = bought + keeps
  min(usual, limit else usual)
}

// A label is about food that's still sealed, or still frozen.
fn last_safe_day(item: Item, food: Food, opened: Day?) -> Day? {
  if item.is_frozen { return none }
  once_thawed = item.dates.thawed.map(day => day + food.keeps_thawed())
  (some(day), some(days)) = (opened, food.keeps_opened()) else return once_thawed
  earlier(day + days, once_thawed)
}
