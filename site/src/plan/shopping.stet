// The shopping list: what the accounts have to buy, in whole packages.
import ../foods/food { Food }
import ../rules/amounts { Amount }
import ../rules/ledger { Day, Lot }
import ../rules/measures { Package }
import ../rules/wording
import ./account { Account }
import ./week { Night }

// `short` is how much of it the dinners take, which is none if they only take a pinch. With no
// `package`, the count is of packages that hold at least that much. `weights` has what the recipes
// say that their counts of it weigh.
pub data Purchase {
  food: Food,
  day: Day,
  count: Int,
  package: Package?,
  short: Amount?,
  nights: List<Night>,
  weights: List<StatedWeight>,
}

// `count` is how many the weight is for. It's none if the weights are for just what's bought.
pub data StatedWeight { weight: Amount, count: Amount? }

// A tick is kept under this, so it's lost if there turns out to be more to buy.
pub fn Purchase.key(self) -> Text {
  contents = @package?.contents else @short
  "{@food.id} {@day} {@count} {contents?.parts else 0} {contents?.unit.name else ""}"
}

pub fn shopping_list(accounts: [Account]) -> List<Purchase> {
  accounts.flat_map(purchases)
    .sorted_by(it => (it.day, Int(it.food.aisle), it.food.name.lower_ascii()))
}

pub fn purchases(account: Account) -> List<Purchase> {
  ledger = account.ledger
  packages_by_day(ledger.lots).map((day, count) => {
    draws = ledger.draws.filter(draw => packages_on(day, ledger.lots[draw.lot]) > 0)
    measured = draws.filter(draw => account.wants[draw.need].amount is not none)
    short = measured.sum(draw => Int(draw.size))
    Purchase {
      food: account.food,
      day,
      count,
      package: account.package,
      short: if short == 0 { none } else { account.amount(short) },
      nights: account.nights_of(draws),
      weights: stated_weights(Set.of(measured.map(draw => draw.need)).keys(), count, account),
    }
  })
}

// The kitchen may give some of what a recipe weighs, and another recipe may give no weight.
fn stated_weights(needs: [Size], packages: Int, account: Account) -> List<StatedWeight> {
  ledger = account.ledger
  wants = needs.map(need => account.wants[need])
  is_whole_purchase = wants.all(want => want.weight is not none)
    and needs.sum(need => Int(ledger.needs[need].size)) == packages * ledger.shop.package
  wants.filter_map(want => StatedWeight {
    weight: try want.weight,
    count: if is_whole_purchase { none } else { want.amount },
  })
}

// Every package that the ledger counts on is on the list for its day, and no other is.
pub fn packages_by_day(lots: [Lot]) -> Map<Day, Int> {
  claim every day: Day {
    (result.get(day) else 0) == lots.sum(lot => packages_on(day, lot))
  }

  var counts = Map<Day, Int>()
  for lot in lots {
    if lot.source is :bought(packages, day) { counts.get_or_insert(day, 0) += packages }
  }

  counts
}

fn packages_on(day: Day, lot: Lot) -> Size {
  if lot.source is :bought(packages, bought_on) and bought_on == day { packages } else { 0 }
}

pub fn package_count(accounts: [Account]) -> Int {
  accounts.sum(account => packages_by_day(account.ledger.lots).values().sum())
}

// This hopes for the best of the unknown amounts. Any that come to matter are then asked about.
pub fn least_packages(accounts: [Account]) -> Int {
  package_count(accounts.map(account => account.with_plenty(_ => true)))
}

// Gives "2 cans (15 oz each)", "3" for loose food, or "at least 200 g".
pub fn Purchase.describe(self) -> Text {
  package = @package else {
    least = @short else return "1 package"
    return "1 package (at least {wording.describe(wording.tidy(least, rounding: :up))})"
  }

  count = wording.describe_packages(@count, package)
  if package.container is none { return count }
  size = wording.describe(package.contents)
  if package.contents.unit == :piece { return "{count} of {size}" }
  if @count == 1 { "{count} ({size})" } else { "{count} ({size} each)" }
}

// Gives "4 lb", "1 lb in all", "4 lb + 5 lb" for two recipes, or "1 lb for 2".
pub fn Purchase.describe_weights(self) -> Text? {
  if @weights.is_empty() { return none }
  each = @weights.map(it => {
    weight = wording.describe(it.weight)
    if it.count is some(count) { return "{weight} for {wording.describe(count)}" }
    if @count > 1 and @weights.size == 1 { "{weight} in all" } else { weight }
  })

  each.join(if @weights[0].count is none { " + " } else { ", " })
}
