// Sets all that's wanted of one food against all that there is of it. Amounts that no known factor
// connects go in separate accounts, so they're never added or compared.
import ../foods/food { Food }
import ../reading/kitchen { Item }
import ../rules/amounts { Amount, Unit }
import ../rules/ledger { Day, Draw, Ledger, Need, Portion, Shop, Stock, draw_down }
import ../rules/measures { Package, basis_is_settled }
import ./inputs { Supply, Want }
import ./week { Night, night_count }

// `supplies` are the ledger's first lots, and `wants` are its needs. `unmeasured` are the wants
// with no amount that a supply of unknown size is trusted to cover, as "some salt" covers a pinch.
// `package` is none if the food's size in the shop can't be told in this basis.
pub type Account {
  pub readonly food: Food,
  pub readonly basis: Unit,
  pub readonly package: Package?,
  pub readonly supplies: List<Supply>,
  pub readonly wants: List<Want>,
  pub readonly unmeasured: List<Want>,
  pub readonly ledger: Ledger,
}
  // All of it is in one measure, so a weight is never set against a volume without a factor.
  claim @food.measures.basis_of(@basis) == @basis
  claim every want in @wants { is_in(@basis, want.amount, @food) }
  claim every supply in @supplies { fits(@basis, supply, @food) }
  claim is_in(@basis, @package?.contents, @food)
  // Only a pinch stays out of the ledger, and only if there's some of the food in date that night.
  claim every want in @unmeasured {
    want.amount is none and any supply in @supplies {
      supply.is_open and @ledger.shop.day + want.night <= supply.use_by
    }
  }
  // The ledger is given each dinner's own night and amount, and each supply's own date and amount.
  claim @ledger.needs.size == @wants.size and @ledger.lots.size >= @supplies.size
  claim every i, want in @wants { @ledger.needs[i].day == @ledger.shop.day + want.night }
  claim every i, want in @wants { @ledger.needs[i].size == max(1, size_of(want.amount, @food)) }
  claim every i, supply in @supplies { @ledger.lots[i].use_by == supply.use_by }
  claim every i, supply in @supplies { @ledger.lots[i].size == size_of(supply.amount, @food) }
  // The package that the list names is the one that the ledger bought.
  claim if @package is some(named) {
    @ledger.shop.package == @food.measures.measure(named.contents).size
  }
  claim every i, lot in @ledger.lots { (lot.source == :kitchen) == (i < @supplies.size) }
  // A purchase has the food's own shelf life. If that isn't known, it's taken to last the week.
  claim @ledger.shop.keeps == (@food.keeps else night_count)
  claim @ledger.shop.can_freeze == (@food.aisle is :meat | :bakery)
  // So no dinner gets bought food that's older than it keeps, apart from meat and bread. Those have
  // to be frozen, which reminders.stet sees to.
  claim every draw in @ledger.draws {
    if @ledger.lots[draw.lot].source is :bought(_, day) and @food.keeps is some(days) {
      spec age = @ledger.shop.day + @wants[draw.need].night - day
      0 <= age and (age <= days or @food.aisle is :meat | :bakery)
    }
  }

// A line with no amount can go in any measure.
spec fn is_in(basis: Unit, amount: Amount?, food: Food) -> Bool {
  if amount is some(given) { food.measures.basis_of(given.unit) == basis } else { true }
}

// So can a supply that has run out.
spec fn fits(basis: Unit, supply: Supply, food: Food) -> Bool {
  supply.amount?.parts == 0 or is_in(basis, supply.amount, food)
}

pub spec fn Account.all_wants(self) -> [Want] { @wants + @unmeasured }

// How many times these accounts have this want.
spec fn times_wanted(accounts: [Account], want: Want) -> Int {
  accounts.sum(account => account.wants.count_of(want) + account.unmeasured.count_of(want))
}

// How many of these are that food and that entry on the kitchen's list.
spec fn times_listed(supplies: [Supply], id: Text, item: Item) -> Int {
  supplies.count(supply => supply.food.id == id and identical(supply.item, item))
}

spec fn times_held(accounts: [Account], id: Text, item: Item) -> Int {
  accounts.sum(account => times_listed(account.supplies, id, item))
}

// Each of the account's supplies is one of these, with its own date and an amount that it gives.
spec fn holds_only(account: Account, supplies: [Supply], wants: [Want]) -> Bool {
  opaque

  every held in account.supplies {
    held.food.id == account.food.id
      and any given in supplies { is_held_as(held, given, account.food, wants) }
  }
}

spec fn is_held_as(held: Supply, given: Supply, food: Food, wants: [Want]) -> Bool {
  opaque

  both = given.both else return is_kept(held, given, food, wants)
  is_kept(held, Supply { ..given, amount: both.count }, food, wants)
    or is_kept(held, Supply { ..given, amount: both.weight }, food, wants)
}

// An amount only becomes an unknown one if no dinner wants the food in a measure that it's in.
spec fn is_kept(held: Supply, given: Supply, food: Food, wants: [Want]) -> Bool {
  opaque

  is_set_aside = identical(held, Supply { ..given, amount: none, is_open: true })
  identical(held, given) or (is_set_aside and is_unwanted(given.amount, food, wants))
}

spec fn is_unwanted(amount: Amount?, food: Food, wants: [Want]) -> Bool {
  every want in wants {
    if want.food.id == food.id and want.amount is some(wanted) {
      not is_in(food.measures.basis_of(wanted.unit), amount, food)
    }
  }
}

spec fn are_apart(one: Account, other: Account) -> Bool {
  one.food.id != other.food.id or one.basis != other.basis
}

pub fn settle(wants: [Want], supplies: [Supply], shop_day: Day) -> List<Account> {
  // No ingredient is lost, repeated or made up. Only water from the tap is left out.
  claim every want: Want {
    if want.food.aisle != :tap { times_wanted(result, want) == wants.count_of(want) }
  }

  claim every account in result {
    account.ledger.shop.day == shop_day
      and every want in account.all_wants() { want.food.id == account.food.id }
  }

  // Nor is anything in the kitchen, so no entry can be promised from two accounts.
  claim every id: Text, item: Item {
    times_held(result, id, item) <= times_listed(supplies, id, item)
  }

  claim every supply in supplies {
    spec (id, item) = (supply.food.id, supply.item)
    if supply.food.aisle != :tap {
      times_held(result, id, item) == times_listed(supplies, id, item)
    }
  }

  claim every account in result { holds_only(account, supplies, wants) }

  // A food has just one account in each measure, so its supplies are with the dinners that they
  // suit.
  claim every later in 0..result.size {
    every earlier in 0..later { are_apart(result[earlier], result[later]) }
  }

  foods = wants.map(it => it.food) + supplies.map(it => it.food)
  var accounts = List<Account>(), settled = Set<Text>()
  for at, food in foods {
    invariant every done in foods[..at] { done.aisle == :tap or settled.has(done.id) }
    invariant every want: Want {
      times_wanted(accounts, want)
        == if settled.has(want.food.id) { wants.count_of(want) } else { 0 }
    }

    invariant every account in accounts {
      account.ledger.shop.day == shop_day
        and every want in account.all_wants() { want.food.id == account.food.id }
    }

    invariant every id: Text, item: Item {
      times_held(accounts, id, item)
        == if settled.has(id) { times_listed(supplies, id, item) } else { 0 }
    }

    invariant every account in accounts { settled.has(account.food.id) }
    invariant every account in accounts { holds_only(account, supplies, wants) }
    invariant every later in 0..accounts.size {
      every earlier in 0..later { are_apart(accounts[earlier], accounts[later]) }
    }

    if food.aisle == :tap or settled.has(food.id) { continue }
    settled.add(food.id)
    wanted = wants.filter(it => it.food.id == food.id)

    // An offer is tried with other wants than the week's, which may change what an entry counts as.
    held = supplies.filter(it => it.food.id == food.id).map(it => it.counted_for(wanted))
    added = settle_food(food, wanted, held, shop_day)
    prove every account in added { holds_only(account, supplies, wants) } by {
      prove every supply in account.supplies {
        supply.food.id == food.id
          and any given in supplies { is_held_as(supply, given, food, wants) }
      } by {
        prove every counted in held {
          if is_kept(supply, counted, food, wanted) {
            supply.food.id == food.id
              and any given in supplies { is_held_as(supply, given, food, wants) }
          }
        } by {
          prove is_kept(supply, counted, food, wants)
          prove any given in supplies { given.food.id == food.id and is_counted_as(counted, given) }
        }
      }
    }

    accounts.append(added)
  }

  accounts
}

spec fn is_counted_as(counted: Supply, given: Supply) -> Bool {
  both = given.both else return identical(counted, given)
  identical(counted, Supply { ..given, amount: both.count })
    or identical(counted, Supply { ..given, amount: both.weight })
}

fn settle_food(food: Food, wants: [Want], supplies: [Supply], shop_day: Day) -> List<Account> {
  claim every want: Want { times_wanted(result, want) == wants.count_of(want) }
  claim every id: Text, item: Item {
    times_held(result, id, item) == times_listed(supplies, id, item)
  }

  claim every account in result { is_made_of(account, food, wants, supplies, shop_day) }
  claim every later in 0..result.size {
    every earlier in 0..later { result[earlier].basis != result[later].basis }
  }

  bases = bases_in_use(food, wants, supplies)
  var accounts = List<Account>()
  for at, basis in bases {
    invariant accounts.size == at and every i, account in accounts { account.basis == bases[i] }
    invariant every account in accounts { is_made_of(account, food, wants, supplies, shop_day) }
    invariant every want: Want {
      times_wanted(accounts, want)
        == if bases[..at].has(home(want.amount, food, bases)) { wants.count_of(want) } else { 0 }
    }

    invariant every id: Text, item: Item {
      times_held(accounts, id, item) == times_at(bases[..at], supplies, id, item, food, bases)
    }

    accounts.push(account_in(basis, bases, food, wants, supplies, shop_day))
    prove every id: Text, item: Item {
      times_at(bases[..at + 1], supplies, id, item, food, bases)
        == times_at(bases[..at], supplies, id, item, food, bases)
          + times_at([basis], supplies, id, item, food, bases)
    } by {
      homes_add_up(bases[..at], basis, supplies, id, item, food, bases)
    }
  }

  accounts
}

spec fn is_made_of(
  account: Account,
  food: Food,
  wants: [Want],
  supplies: [Supply],
  shop_day: Day,
) -> Bool {
  opaque

  identical(account.food, food)
    and account.ledger.shop.day == shop_day
    and (every want in account.all_wants() { wants.count_of(want) > 0 })
    and every held in account.supplies {
      any given in supplies { is_kept(held, given, food, wants) }
    }
}

spec fn home(amount: Amount?, food: Food, bases: [Unit]) -> Unit {
  opaque

  claim bases.size == 0 or bases.has(result)

  first = bases.first() else :gram
  given = amount else return first
  basis = food.measures.basis_of(given.unit)
  if bases.has(basis) { basis } else { first }
}

spec fn times_at(
  homes: [Unit],
  supplies: [Supply],
  id: Text,
  item: Item,
  food: Food,
  bases: [Unit],
) -> Int {
  supplies.count(
    it => it.food.id == id and identical(it.item, item) and homes.has(home(it.amount, food, bases))
  )
}

proof fn homes_add_up(
  homes: [Unit],
  next: Unit,
  supplies: [Supply],
  id: Text,
  item: Item,
  food: Food,
  bases: [Unit],
) {
  require not homes.has(next)
  claim times_at(homes + [next], supplies, id, item, food, bases)
    == times_at(homes, supplies, id, item, food, bases)
      + times_at([next], supplies, id, item, food, bases)
}

fn account_in(
  basis: Unit,
  bases: [Unit],
  food: Food,
  wants: [Want],
  supplies: [Supply],
  shop_day: Day,
) -> Account {
  proved require bases.has(basis) and food.measures.basis_of(basis) == basis
  proved require every want in wants {
    if want.amount is some(amount) { bases.has(food.measures.basis_of(amount.unit)) }
  }

  claim result.basis == basis and is_made_of(result, food, wants, supplies, shop_day)
  claim every want: Want {
    result.wants.count_of(want) + result.unmeasured.count_of(want)
      == if home(want.amount, food, bases) == basis { wants.count_of(want) } else { 0 }
  }

  claim every id: Text, item: Item {
    times_listed(result.supplies, id, item) == times_at([basis], supplies, id, item, food, bases)
  }

  wanted = wants.filter(it => home_of(it.amount, food, bases) == basis)
  var held = List<Supply>()
  for at, supply in supplies {
    invariant every kept in held { fits(basis, kept, food) }
    invariant every kept in held {
      any given in supplies { is_kept(kept, given, food, wants) }
    }

    invariant every id: Text, item: Item {
      times_listed(held, id, item) == times_at([basis], supplies[..at], id, item, food, bases)
    }

    if home_of(supply.amount, food, bases) != basis { continue }
    seen = as_seen_from(basis, supply, food)
    prove is_kept(seen, supply, food, wants)
    held.push(seen)
  }

  Account(food, basis, wanted, held, shop_day)
}

// The dinners decide which accounts there are. The first takes whatever fits in no other.
fn bases_in_use(food: Food, wants: [Want], supplies: [Supply]) -> List<Unit> {
  claim result.size > 0
  claim every later in 0..result.size {
    every earlier in 0..later { result[earlier] != result[later] }
  }

  claim every basis in result { food.measures.basis_of(basis) == basis }
  claim every want in wants {
    if want.amount is some(amount) { result.has(food.measures.basis_of(amount.unit)) }
  }

  var amounts = wants.filter_map(want => want.amount)
  if amounts.is_empty() {
    amounts = supplies.filter_map(it => it.amount).filter(it => it.parts > 0).first_items(1).list()
  }

  if amounts.is_empty() { amounts = [Amount.whole(1, :package)] }

  var bases = List<Unit>()
  for amount in amounts {
    basis = food.measures.measure(amount).basis
    proof basis_is_settled(food.measures, amount.unit)
    if not bases.has(basis) { bases.push(basis) }
  }

  bases
}

fn home_of(amount: Amount?, food: Food, bases: [Unit]) -> Unit {
  claim result == home(amount, food, bases)

  basis = amount.map(it => food.measures.measure(it).basis) else bases[0]
  if bases.has(basis) { basis } else { bases[0] }
}

// With no factor, 200 g in the kitchen is an unknown number of spoonfuls.
fn as_seen_from(basis: Unit, take supply: Supply, food: Food) -> Supply {
  amount = supply.amount else return supply
  if amount.parts == 0 or food.measures.measure(amount).basis == basis { return supply }
  Supply { ..supply, amount: none, is_open: true }
}

pub fn Account.new(
  food: Food,
  basis: Unit,
  wanted: [Want],
  held: [Supply],
  shop_day: Day,
) -> Account {
  proved require food.measures.basis_of(basis) == basis
  proved require every want in wanted { is_in(basis, want.amount, food) }
  proved require every supply in held { fits(basis, supply, food) }
  claim identical(result.food, food) and result.basis == basis
  claim result.ledger.shop.day == shop_day
  claim is_permutation(result.all_wants(), wanted)
  claim is_permutation(result.supplies, held)

  supplies = held.sorted_by(supply => supply.use_by)
  wants = wanted.filter(want => not is_trusted(want, held, shop_day)).sorted_by(want => want.night)
  unmeasured = wanted.filter(want => is_trusted(want, held, shop_day))

  stock = supplies.map(it => Stock { size: size_of(it.amount, food), use_by: it.use_by })
  needs = wants.map(it => Need { size: max(1, size_of(it.amount, food)), day: shop_day + it.night })
  package = package_in(basis, food)
  shop = Shop {
    package: package_size(package, food, stock, needs, shop_day),
    day: shop_day,
    keeps: food.keeps else night_count,
    can_freeze: food.can_freeze(),
  }

  Account {
    food,
    basis,
    package,
    supplies,
    wants,
    unmeasured,
    ledger: draw_down(stock, needs, shop),
  }
}

fn is_trusted(want: Want, supplies: [Supply], shop_day: Day) -> Bool {
  want.amount is none and supplies.any(it => it.is_open and shop_day + want.night <= it.use_by)
}

fn size_of(amount: Amount?, food: Food) -> Size {
  claim result == if amount is some(given) { food.measures.measure(given).size } else { 0 }

  amount.map(it => food.measures.measure(it).size) else 0
}

// Things that are counted can always be bought one at a time.
fn package_in(basis: Unit, food: Food) -> Package? {
  if food.measures.package is some(usual) and food.measures.measure(usual.contents).basis == basis {
    return usual
  }

  if basis.is_counted() {
    Package { contents: Amount.whole(1, basis), container: none }
  } else {
    none
  }
}

// If the size isn't known, the list asks for one package that's large enough for the whole week.
fn package_size(package: Package?, food: Food, stock: [Stock], needs: [Need], day: Day) -> Portion {
  if package is some(known) { return food.measures.measure(known.contents).size }
  by_the_crumb = draw_down(stock, needs, Shop { package: 1, day, keeps: 0, can_freeze: true })
  max(1, by_the_crumb.lots[stock.size..].sum(lot => Int(lot.size)))
}

// What the account would be if the chosen supplies of unknown size each had enough for the week.
pub fn Account.with_plenty(self, is_chosen: fn(Supply) -> Bool) -> Account {
  var supplies = copy @supplies
  for lot, supply in @supplies {
    invariant every held in supplies { fits(@basis, held, @food) }

    plenty = @ledger.lots[lot].size + @ledger.needs.sum(need => Int(need.size))
    if supply.is_open and is_chosen(supply) { supplies[lot].amount = @amount(plenty) }
  }

  Account(@food, @basis, @wants + @unmeasured, supplies, @ledger.shop.day)
}

pub fn Account.is_bought(self, draw: Draw) -> Bool { draw.lot >= @supplies.size }

pub fn Account.nights_of(self, draws: [Draw]) -> List<Night> {
  Set.of(draws.map(draw => @wants[draw.need].night)).keys()
}

// The unit that this food's figures are given in, which is the one that a recipe used.
pub fn Account.unit(self) -> Unit {
  claim @food.measures.basis_of(result) == @basis

  amounts = @wants.filter_map(it => it.amount) + @supplies.filter_map(it => it.amount)
  amounts.first_where(it => it.parts > 0)?.unit else @package?.contents.unit else @basis
}

pub fn Account.amount(self, size: Size) -> Amount { @food.measures.express(size, @unit()) }

// How much the dinners take beyond what the kitchen has.
pub fn Account.shortfall(self) -> Size {
  @ledger.draws.sum(draw => if @is_bought(draw) { Int(draw.size) } else { 0 })
}
