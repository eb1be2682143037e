// The shopping list: what the accounts have to buy, in whole packages.
import ../foods/food { Food }
import ../rules/amounts { Amount, Unit, whole }
import ../rules/ledger { Day, Lot }
import ../rules/measures { Package }
import ../rules/wording
import ./account { Account }
import ./record { Got }
import ./want { go_by_count }
import ./week { Night }

// `short` is how much of it the dinners take, which is none if they only take a pinch. With no
// `package`, the count is of packages that hold at least that much. `weights` has what the recipes
// say that their counts of it weigh. `unit` is the one that its account is given in. It
// `is_by_count` if all the lines that it's for go by count.
pub data Purchase {
  food: Food,
  day: Day,
  count: Int,
  package: Package?,
  short: Amount?,
  unit: Unit,
  nights: List<Night>,
  weights: List<StatedWeight>,
  is_by_count: Bool,
}

// `count` is how many the weight is for. It's none if the weights are for just what's bought.
pub data StatedWeight { weight: Amount, count: Amount? }

// A tick is kept under this, so it's lost if there turns out to be more to buy.
pub fn Purchase.key(self) -> Text {
  contents = @package?.contents else @short
  "{@food.id} {@day} {@count} {contents?.parts else 0} {contents?.unit.name else ""}"
}

// What the row lists, which is "at least" so much if the package isn't known.
pub fn Purchase.as_listed(self) -> Got {
  package = @package else {
    least = @short.map(it => wording.tidy(it, rounding: :up)) else Amount.whole(0, @unit)
    return Got { amount: least, is_exact: false }
  }

  container = package.container else return Got { amount: package.contents.times(@count * whole) }
  Got { amount: Amount.whole(@count, container), package }
}

pub fn shopping_list(accounts: [Account]) -> List<Purchase> {
  // For each food, package and day, the list has just as many as the ledgers count on.
  claim every id: Text, package: Package?, day: Day {
    times_listed(result, id, package, day) == times_bought(accounts, id, package, day)
  }

  // Each row is all that one account buys on one day, and each such purchase has its row.
  claim every row in result { is_row_of_any(row, accounts) }
  claim every account in accounts { has_rows_for(result, account) }

  var rows = List<Purchase>()
  for account in accounts { rows.append(purchases(account)) }

  rows.sorted_by(it => (it.day, Int(it.food.aisle), it.food.name.lower_ascii()))
}

spec fn times_listed(rows: [Purchase], id: Text, package: Package?, day: Day) -> Int {
  rows.sum(it => if it.food.id == id and it.package == package and it.day == day {
    it.count
  } else {
    0
  })
}

spec fn times_bought(accounts: [Account], id: Text, package: Package?, day: Day) -> Int {
  accounts.sum(it => if it.food.id == id and it.package == package {
    bought_on(day, it.ledger.lots)
  } else {
    0
  })
}

spec fn bought_on(day: Day, lots: [Lot]) -> Int {
  lots.sum(lot => if lot.source is :bought(count, on) and on == day { Int(count) } else { 0 })
}

spec fn is_row_of_any(row: Purchase, accounts: [Account]) -> Bool {
  opaque

  any account in accounts { is_row_of(row, account) }
}

spec fn is_row_of(row: Purchase, account: Account) -> Bool {
  opaque

  identical(row.food, account.food)
    and row.package == account.package
    and 0 < row.count == bought_on(row.day, account.ledger.lots)
    and gives_shortfall(row, account)
}

// With no known package, the shopper goes by this amount, so it's never less than the dinners take.
spec fn gives_shortfall(row: Purchase, account: Account) -> Bool {
  opaque

  taken = taken_from(row.day, account)
  short = row.short else return taken == 0
  measures = account.food.measures
  measures.basis_of(short.unit) == account.basis and measures.covers(short, taken)
}

spec fn taken_from(day: Day, account: Account) -> Int {
  account.ledger.draws.sum(draw => {
    is_bought = account.ledger.lots[draw.lot].source is :bought(_, on) and on == day
    if is_bought and account.wants[draw.need].amount is not none { Int(draw.size) } else { 0 }
  })
}

pub spec fn has_rows_for(rows: [Purchase], account: Account) -> Bool {
  every lot in account.ledger.lots {
    if lot.source is :bought(_, day) {
      any row in rows { row.day == day and is_row_of(row, account) }
    }
  }
}

pub fn purchases(account: Account) -> List<Purchase> {
  claim every id: Text, package: Package?, day: Day {
    times_listed(result, id, package, day) == times_bought([account], id, package, day)
  }

  claim every row in result { is_row_of(row, account) }
  claim has_rows_for(result, account)

  var rows = List<Purchase>()
  counts = packages_by_day(account.ledger.lots)
  for day, count in counts {
    invariant every id: Text, package: Package?, on: Day {
      spec is_listed = id == account.food.id and package == account.package and not _rest.has(on)
      times_listed(rows, id, package, on) == if is_listed { counts.get(on) else 0 } else { 0 }
    }

    rows.push(purchase(account, day, count))
  }

  rows
}

fn purchase(account: Account, day: Day, count: Int) -> Purchase {
  claim identical(result.food, account.food) and result.package == account.package
  claim result.day == day and result.count == count
  claim gives_shortfall(result, account)

  ledger = account.ledger
  draws = ledger.draws.filter(draw => packages_on(day, ledger.lots[draw.lot]) > 0)
  measured = draws.filter(draw => account.wants[draw.need].amount is not none)
  short = measured.sum(draw => Int(draw.size))
  prove short == taken_from(day, account)

  Purchase {
    food: account.food,
    day,
    count,
    package: account.package,
    short: if short == 0 { none } else { account.amount(short) },
    unit: account.unit(),
    nights: account.nights_of(draws),
    weights: stated_weights(Set.of(measured.map(draw => draw.need)).keys(), count, account),
    is_by_count: go_by_count(measured.map(draw => account.wants[draw.need])),
  }
}

// The kitchen may give some of what a recipe weighs, and another recipe may give no weight.
fn stated_weights(needs: [Size], packages: Int, account: Account) -> List<StatedWeight> {
  ledger = account.ledger
  wants = needs.map(need => account.wants[need])
  is_whole_purchase = wants.all(want => want.weight is not none)
    and needs.sum(need => Int(ledger.needs[need].size)) == packages * ledger.shop.package
  wants.filter_map(want => StatedWeight {
    weight: try want.weight,
    count: if is_whole_purchase { none } else { want.amount },
  })
}

// Every package that the ledger counts on is on the list for its day, and no other is.
pub fn packages_by_day(lots: [Lot]) -> Map<Day, Int> {
  claim every day: Day { (result.get(day) else 0) == bought_on(day, lots) }
  claim every _, count in result { count > 0 }
  claim every lot in lots {
    if lot.source is :bought(_, day) { result.has(day) }
  }

  var counts = Map<Day, Int>()
  for lot in lots {
    if lot.source is :bought(packages, day) { counts.get_or_insert(day, 0) += packages }
  }

  counts
}

pub fn packages_on(day: Day, lot: Lot) -> Size {
  if lot.source is :bought(packages, on) and on == day { packages } else { 0 }
}

pub fn package_count(accounts: [Account]) -> Int {
  accounts.sum(account => packages_by_day(account.ledger.lots).values().sum())
}

// This hopes for the best of the unknown amounts. Any that come to matter are then asked about.
pub fn least_packages(accounts: [Account]) -> Int {
  package_count(accounts.map(account => account.with_plenty(_ => true)))
}

// Gives "2 cans (15 oz each)", "3" for loose food, or "at least 200 g".
pub fn Purchase.describe(self) -> Text {
  package = @package else {
    least = @short else return "1 package"
    return "1 package (at least {wording.describe(wording.tidy(least, rounding: :up))})"
  }

  count = wording.describe_packages(@count, package)
  if package.container is none { return count }
  size = wording.describe(package.contents)
  if package.contents.unit == :piece { return "{count} of {size}" }
  if @count == 1 { "{count} ({size})" } else { "{count} ({size} each)" }
}

// Gives "4 lb", "1 lb in all", "4 lb + 5 lb" for two recipes, or "1 lb for 2".
pub fn Purchase.describe_weights(self) -> Text? {
  if @weights.is_empty() { return none }
  each = @weights.map(it => {
    weight = wording.describe(it.weight)
    if it.count is some(count) { return "{weight} for {wording.describe(count)}" }
    if @count > 1 and @weights.size == 1 { "{weight} in all" } else { weight }
  })

  each.join(if @weights[0].count is none { " + " } else { ", " })
}
