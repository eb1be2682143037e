// Sets all that's wanted of one food against all that there is of it, in one measure.
import ../foods/food { Food }
import ../rules/amounts { Amount, Unit }
import ../rules/dues { Due, pay }
import ../rules/ledger { Day, Draw, Ledger, Need, Portion, Shop, Stock, draw_down, drawn_from }
import ../rules/measures { Measured, Package }
import ./progress { Progress, Taken }
import ./record { FoodName, Helping, Taking }
import ./supply { Supply }
import ./want { Want }
import ./week { Night, night_count }

// `supplies` are the ledger's first lots, and `wants` are its needs. `unmeasured` are the wants
// with no amount that a supply of unknown size is trusted to cover, as "some salt" covers a pinch.
// `package` is none if the food's size in the shop can't be told in this basis.
//
// The `cooked` wants stay out of the ledger too. `progress` has just what was taken of this
// account, which comes to `due`. `spent` has where that comes from, and the ledger is given the
// rest.
pub type Account {
  pub readonly food: Food,
  pub readonly basis: Unit,
  pub readonly package: Package?,
  pub readonly supplies: List<Supply>,
  pub readonly wants: List<Want>,
  pub readonly unmeasured: List<Want>,
  pub readonly cooked: List<Want>,
  pub readonly progress: Progress,
  pub readonly due: Size,
  pub readonly spent: List<Draw>,
  pub readonly ledger: Ledger,
}
  claim @ledger.shop.day == @progress.buy_day
  // All of it is in one measure, so a weight is never set against a volume without a factor.
  claim @food.measures.basis_of(@basis) == @basis
  claim every want in @wants { is_in(@basis, want.amount, @food) }
  claim every want in @cooked { is_in(@basis, want.amount, @food) }
  claim every supply in @supplies { fits(@basis, supply, @food) }
  claim is_in(@basis, @package?.contents, @food)
  // Only a pinch stays out of the ledger, and only if there's some of the food in date that night.
  claim every want in @unmeasured {
    want.amount is none and any supply in @supplies {
      (supply.may_be_more or supply.has_pinch)
        and supply.since <= @progress.shop_day + want.night <= supply.use_by
    }
  }
  claim every want in @cooked { @progress.cooked.has(want.night) }
  claim every want in @wants { not @progress.cooked.has(want.night) }
  // The ledger is given each dinner's own night and amount, and each supply's own date and amount.
  claim @ledger.needs.size == @wants.size and @ledger.lots.size >= @supplies.size
  claim every i, want in @wants { @ledger.needs[i].day == @progress.shop_day + want.night }
  claim every i, want in @wants {
    @ledger.needs[i].size == max(1, measured(want.amount, @food))
  }
  claim every i, supply in @supplies { @ledger.lots[i].use_by == supply.use_by }
  claim every i, supply in @supplies { @ledger.lots[i].since == supply.since }
  // What a cooked dinner took is no part of that, so it's never promised again or left over.
  claim every i, supply in @supplies {
    @ledger.lots[i].size + drawn_from(@spent, i) == held_in(supply, @food)
  }
  // The package that the list names is the one that the ledger bought.
  claim @package is none or @ledger.shop.package == measured(@package?.contents, @food)
  claim every i, lot in @ledger.lots { (lot.source == :kitchen) == (i < @supplies.size) }
  // The earliest dinners are served first, and from the oldest food.
  claim every later in 0..@wants.size {
    every earlier in 0..later { @wants[earlier].night <= @wants[later].night }
  }
  claim every later in 0..@supplies.size {
    every earlier in 0..later { @supplies[earlier].use_by <= @supplies[later].use_by }
  }
  // A purchase has the food's own shelf life. If that isn't known, it's taken to last the week.
  claim @ledger.shop.keeps == (@food.keeps else night_count)
  claim @ledger.shop.can_freeze == (@food.aisle is :meat | :bakery)
  // So no dinner gets bought food that's older than it keeps, apart from meat and bread. Those have
  // to be frozen, which reminders.stet sees to.
  claim every draw in @ledger.draws {
    if @ledger.lots[draw.lot].source is :bought(_, day) and @food.keeps is some(days) {
      spec age = @progress.shop_day + @wants[draw.need].night - day
      0 <= age and (age <= days or @food.aisle is :meat | :bakery)
    }
  }

spec fn measured(amount: Amount?, food: Food) -> Int {
  if amount is some(given) { food.measures.size_of(given.parts, given.unit) } else { 0 }
}

spec fn held_in(supply: Supply, food: Food) -> Int {
  all = measured(supply.amount, food)
  part = supply.part else return all
  if part.of == 0 { 0 } else { all * part.size / part.of }
}

// A line with no amount can go in any measure.
pub spec fn is_in(basis: Unit, amount: Amount?, food: Food) -> Bool {
  if amount is some(given) { food.measures.basis_of(given.unit) == basis } else { true }
}

// So can a supply that has run out.
pub spec fn fits(basis: Unit, supply: Supply, food: Food) -> Bool {
  supply.amount?.parts == 0 or is_in(basis, supply.amount, food)
}

pub spec fn Account.keeps_to(self, progress: Progress) -> Bool {
  @progress.shop_day == progress.shop_day
    and @progress.buy_day == progress.buy_day
    and @progress.cooked == progress.cooked
}

pub spec fn Account.all_wants(self) -> [Want] { @wants + @unmeasured + @cooked }

// How much of what one want takes is bought.
pub spec fn Account.bought_for(self, need: Int) -> Int { @bought_in(@ledger.draws, need) }

pub spec fn Account.bought_in(self, draws: [Draw], need: Int) -> Int {
  draws.sum(draw => if draw.need == need and draw.lot >= @supplies.size {
    Int(draw.size)
  } else {
    0
  })
}

pub fn Account.new(
  food: Food,
  basis: Unit,
  wanted: [Want],
  held: [Supply],
  progress: Progress,
) -> Account {
  proved require food.measures.basis_of(basis) == basis
  proved require every want in wanted { is_in(basis, want.amount, food) }
  proved require every supply in held { fits(basis, supply, food) }
  claim identical(result.food, food) and result.basis == basis
  claim result.keeps_to(progress)
  claim is_permutation(result.all_wants(), wanted)
  claim is_permutation(result.supplies, held)

  shop_day = progress.shop_day

  // Of entries with one date, what's been thawed goes first, and then that which the dinners were
  // fitted to.
  entry = wanted.first()?.entry
  supplies =
    held.sorted_by(supply => (supply.use_by, not supply.is_thawed_part(), entry != supply.item.key))
  cooked = wanted.filter(want => progress.cooked.has(want.night))
  to_cook = wanted.filter(want => not progress.cooked.has(want.night))
  wants = to_cook.filter(want => not is_trusted(want, held, shop_day)).sorted_by(want => want.night)
  unmeasured = to_cook.filter(want => is_trusted(want, held, shop_day))

  taken = progress.taken.filter(it => is_taken_of(it, food, basis, held))
  dues = taken.map(it => due_for(it, food, basis, supplies, shop_day))
  paid = pay(supplies.map(it => it.part_of(size_of(it.amount, food))), dues)
  stock = List.filled_by(supplies.size, lot => Stock {
    size: paid.left[lot],
    use_by: supplies[lot].use_by,
    since: supplies[lot].since,
  })

  needs = wants.map(it => Need { size: max(1, size_of(it.amount, food)), day: shop_day + it.night })
  package = package_in(basis, food)
  shop = Shop {
    package: package_size(package, food, stock, needs, progress.buy_day),
    day: progress.buy_day,
    keeps: food.keeps else night_count,
    can_freeze: food.can_freeze(),
  }

  Account {
    food,
    basis,
    package,
    supplies,
    wants,
    unmeasured,
    cooked,
    progress: Progress { shop_day, buy_day: progress.buy_day, cooked: progress.cooked, taken },
    due: dues.sum(it => Int(it.size)),
    spent: paid.draws,
    ledger: draw_down(stock, needs, shop),
  }
}

fn is_taken_of(taken: Taken, food: Food, basis: Unit, supplies: [Supply]) -> Bool {
  if taken.food_id != food.id { return false }
  key = taken.entry else return taken.helping.size_in(basis, food.measures) is not none
  supplies.any(it => it.item.key == key)
}

// The supplies are in order, with the oldest first.
fn due_for(taken: Taken, food: Food, basis: Unit, supplies: [Supply], shop_day: Day) -> Due {
  lots = List.filled_by(supplies.size, lot => Size(lot))
  day = shop_day + taken.night

  // What has been thawed since was in the freezer on its night, and what's been frozen was fresh.
  split_since = lots.filter(lot => {
    supply = supplies[lot]
    supply.is_split_off() and supply.was_there_on(day) and day < supply.since
  })

  others = lots.filter(lot => supplies[lot].is_good_on(day)) + split_since
  own = supplies.find_where(it => taken.entry == it.item.key) else {
    size = taken.helping.size_in(basis, food.measures) else panic("it's in another account")
    return Due { size: max(1, size), own: none, others }
  }

  all = Measured { basis, size: size_of(supplies[own].amount, food) }
  Due { size: supplies[own].size_of(taken.helping, all, food), own, others }
}

fn is_trusted(want: Want, supplies: [Supply], shop_day: Day) -> Bool {
  want.amount is none and supplies.any(it => it.covers_pinch_on(shop_day + want.night))
}

fn size_of(amount: Amount?, food: Food) -> Size {
  claim result == measured(amount, food)

  amount.map(it => food.measures.measure(it).size) else 0
}

// Things that are counted can always be bought one at a time.
fn package_in(basis: Unit, food: Food) -> Package? {
  if food.measures.package is some(usual) and food.measures.measure(usual.contents).basis == basis {
    return usual
  }

  if basis.is_counted() {
    Package { contents: Amount.whole(1, basis), container: none }
  } else {
    none
  }
}

// If the size isn't known, the list asks for one package that's large enough for the whole week.
fn package_size(package: Package?, food: Food, stock: [Stock], needs: [Need], day: Day) -> Portion {
  if package is some(known) { return food.measures.measure(known.contents).size }
  by_the_crumb = draw_down(stock, needs, Shop { package: 1, day, keeps: 0, can_freeze: true })
  max(1, by_the_crumb.lots[stock.size..].sum(lot => Int(lot.size)))
}

// What the account would be if the chosen supplies of unknown size each had enough for the week.
pub fn Account.with_plenty(self, is_chosen: fn(Supply) -> Bool) -> Account {
  var supplies = copy @supplies
  for lot, supply in @supplies {
    if not (supply.may_be_more and is_chosen(supply)) { continue }
    plenty = @ledger.lots[lot].size + @due + @ledger.needs.sum(need => Int(need.size))
    (supplies[lot].amount, supplies[lot].part) = (@amount(plenty), none)
  }

  Account(@food, @basis, @every_want(), supplies, @progress)
}

pub fn Account.every_want(self) -> List<Want> { @wants + @unmeasured + @cooked }

// All that an entry was sure to have, before any of it was frozen, thawed or cooked.
pub fn Account.entry_size(self, supply: Supply) -> Size { size_of(supply.amount, @food) }

pub fn Account.is_bought(self, draw: Draw) -> Bool { draw.lot >= @supplies.size }

pub fn Account.nights_of(self, draws: [Draw]) -> List<Night> {
  Set.of(draws.map(draw => @wants[draw.need].night)).keys()
}

// The unit that this food's figures are given in, which is the one that a recipe used.
pub fn Account.unit(self) -> Unit {
  claim @food.measures.basis_of(result) == @basis

  amounts = @wants.filter_map(it => it.amount)
    + @cooked.filter_map(it => it.amount)
    + @supplies.filter_map(it => it.amount)
  amounts.first_where(it => it.parts > 0)?.unit else @package?.contents.unit else @basis
}

pub fn Account.amount(self, size: Size) -> Amount { @food.measures.express(size, @unit()) }

// How much of what the dinners take is still to be bought.
pub fn Account.shortfall(self) -> Size {
  @ledger.draws.sum(draw => if @is_bought(draw) { Int(draw.size) } else { 0 })
}

// That, and what past or cooked dinners go without.
pub fn Account.lack(self) -> Size {
  drawn = (@spent + @ledger.draws).sum(draw => Int(draw.size))
  @shortfall() + @due + @ledger.needs.sum(need => Int(need.size)) - drawn
}

// The nights that take from these lots, and how much, whether they're cooked or not.
pub fn Account.taken_from(self, lots: [Size]) -> List<(Night, Size)> {
  spent =
    @spent.filter(it => lots.has(it.lot)).map(it => (@progress.taken[it.need].night, Size(it.size)))
  spent
    + @ledger.draws.filter(it => lots.has(it.lot)).map(it => (@wants[it.need].night, Size(it.size)))
}

// The supply that's trusted to cover one of the `unmeasured` wants.
pub fn Account.pinch_for(self, want: Want) -> read Supply {
  @supplies.first_where(it => it.covers_pinch_on(@progress.shop_day + want.night))
    else panic("an unmeasured want has no supply")
}

// How a dinner's share of a supply is written in the record.
pub fn Account.taking(self, size: Size, supply: Supply, want: Want) -> Taking {
  helping = Helping.of(size, want.amount?.unit else @unit(), @entry_size(supply), @food.measures)
  Taking { entry: supply.item.key, food: FoodName.of(@food), helping }
}
