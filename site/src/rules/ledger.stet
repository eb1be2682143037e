// Draws down one food night by night, and buys what's missing. The page's main rules are claims on
// the Ledger, so no plan that breaks one can be built. All sizes here are in the same measure.

// Days are numbered as `time.Date.day_number` does it.
pub type Day = Int

// The use-by day of food that doesn't spoil, which is later than any date.
pub const no_date: Day = 3_000_000

// Food that was in the kitchen before the week has been there since this day.
pub const long_ago: Day = -no_date

pub type Portion = Size where it > 0

// Some food that's in the kitchen. No dinner before `since` can have it.
pub data Stock { size: Size, use_by: Day, since: Day = long_ago }

// What one line of a recipe takes.
pub data Need { size: Portion, day: Day }

// What can be bought, from `day` on. A package keeps for `keeps` days, or for good if it goes in
// the freezer.
pub data Shop { package: Portion, day: Day, keeps: Size, can_freeze: Bool }

pub type Source = kitchen | bought(packages: Portion, day: Day)

pub data Lot { size: Size, since: Day, use_by: Day, source: Source }

// So much of one lot is promised to one need. Both are given by their places in the ledger.
pub data Draw { need: Size, lot: Size, size: Portion }

pub fn Lot.is_good_on(self, day: Day) -> Bool { @since <= day <= @use_by }

pub type Ledger {
  pub readonly shop: Shop,
  pub readonly needs: List<Need>,
  pub readonly lots: List<Lot>,
  pub readonly draws: List<Draw>,
  pub readonly left: List<Size>,
}
  claim @left.size == @lots.size
  claim every draw in @draws { draw.need < @needs.size and draw.lot < @lots.size }
  // No food is promised beyond the amount on hand. What's promised and what's left make up the lot.
  claim every i, lot in @lots { drawn_from(@draws, i) + @left[i] == lot.size }
  // Every need is met exactly, so the purchases cover the whole shortfall. It's too late to buy for
  // a day that has passed, which gets what there was.
  claim every i, need in @needs { drawn_for(@draws, i) <= need.size }
  claim every i, need in @needs { need.day < @shop.day or drawn_for(@draws, i) == need.size }
  // No food is used after its use-by day, or before it's there.
  claim every draw in @draws { @needs[draw.need].day <= @lots[draw.lot].use_by }
  claim every draw in @draws { @lots[draw.lot].since <= @needs[draw.need].day }
  claim every lot in @lots {
    if lot.source is :bought(_, day) { lot.since == day }
  }
  // A lot is touched only once those before it that are still good have been used up.
  claim every draw in @draws {
    every i in 0..draw.lot {
      @left[i] == 0 or not @lots[i].is_good_on(@needs[draw.need].day)
    }
  }
  // A purchase is of whole packages, and one package fewer wouldn't have done.
  claim every i, lot in @lots {
    if lot.source is :bought(packages, _) {
      lot.size == packages * @shop.package and @left[i] < @shop.package
    }
  }
  // A purchase keeps for the shop's number of days, unless it's frozen on the shopping day.
  claim every lot in @lots {
    if lot.source is :bought(_, day) {
      if @shop.can_freeze {
        day == @shop.day and lot.use_by == no_date
      } else {
        lot.use_by == day + @shop.keeps
      }
    }
  }
  // There's only a second trip for what wouldn't have lasted from the shopping day.
  claim every lot in @lots {
    if lot.source is :bought(_, day) { day == @shop.day or day > @shop.day + @shop.keeps }
  }

pub spec fn drawn_from(draws: [Draw], lot: Int) -> Int {
  draws.sum(draw => if draw.lot == lot { Int(draw.size) } else { 0 })
}

pub spec fn drawn_for(draws: [Draw], need: Int) -> Int {
  draws.sum(draw => if draw.need == need { Int(draw.size) } else { 0 })
}

// Meets the needs in the order given, from the stock and then from the shop.
pub fn draw_down(stock: [Stock], needs: [Need], shop: Shop) -> Ledger {
  require every later in 0..stock.size {
    every earlier in 0..later { stock[earlier].use_by <= stock[later].use_by }
  }

  require every need in needs { need.day <= no_date }
  claim result.shop == shop and result.needs == needs

  // The lots are the kitchen's stock as it was given, and after those only purchases.
  claim result.lots.size >= stock.size
  claim every i, lot in result.lots {
    if i < stock.size { lot == from_kitchen(stock[i]) } else { lot.source is :bought(_, _) }
  }

  // The oldest food goes first. None is left to spoil that could have stood in for newer food, or
  // for a purchase.
  claim every draw in result.draws {
    every i, older in stock {
      spec is_older = draw.lot >= stock.size or older.use_by < stock[draw.lot].use_by
      if is_older and older.since <= needs[draw.need].day <= older.use_by { result.left[i] == 0 }
    }
  }

  lots = stock.map(from_kitchen)
  var ledger = Ledger { shop, needs: [], lots, draws: [], left: stock.map(it => it.size) }
  for need in needs { ledger.meet(need) }

  ledger
}

fn from_kitchen(stock: Stock) -> Lot {
  Lot { size: stock.size, since: stock.since, use_by: stock.use_by, source: :kitchen }
}

fn Ledger.meet(edit self, need: Need) {
  require need.day <= no_date
  claim @shop == old @shop and @needs == old @needs + [need]
  claim @lots.size >= old @lots.size
  claim every i, lot in @lots {
    if i < old @lots.size { lot == (old @lots)[i] } else { lot.source is :bought(_, _) }
  }

  index = @needs.size
  @needs.push(need)
  var short: Size = need.size
  for i, lot in @lots {
    invariant @left.size == @lots.size
    invariant every draw in @draws { draw.need <= index and draw.lot < @lots.size }
    invariant every j, other in @lots { drawn_from(@draws, j) + @left[j] == other.size }
    invariant every j in 0..index { drawn_for(@draws, j) == drawn_for(old @draws, j) }
    invariant drawn_for(@draws, index) + short == need.size
    invariant every draw in @draws { @lots[draw.lot].is_good_on(@needs[draw.need].day) }
    invariant every j in 0..@lots.size { @left[j] <= (old @left)[j] }
    invariant short == 0 or every j in 0..i { @left[j] == 0 or not @lots[j].is_good_on(need.day) }
    invariant every draw in @draws {
      every j in 0..draw.lot {
        @left[j] == 0 or not @lots[j].is_good_on(@needs[draw.need].day)
      }
    }

    size = min(short, @left[i])
    if size == 0 or not lot.is_good_on(need.day) { continue }
    @draws.push(Draw { need: index, lot: i, size })
    @left[i] -= size
    short -= size
  }

  if short == 0 or need.day < @shop.day { return }
  lot = @shop.sell(short, need.day)
  @draws.push(Draw { need: index, lot: @lots.size, size: short })
  @left.push(lot.size - short)
  @lots.push(lot)
}

// Food is bought on the shopping day if it will last until it's needed, and otherwise on the day.
fn Shop.sell(self, short: Portion, needed_on: Day) -> Lot {
  packages = short.ceil_div(@package)
  day = if @can_freeze or needed_on <= @day + @keeps { @day } else { needed_on }
  use_by = if @can_freeze { no_date } else { day + @keeps }
  Lot { size: packages * @package, since: day, use_by, source: :bought(packages, day) }
}
