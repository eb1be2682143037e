// The plan as the pantry sees it: for each lot, what the nights take from it and what remains.
import ../foods/food { Food }
import ../rules/amounts { Amount, Unit }
import ../rules/ledger { Day, no_date }
import ../rules/wording { tidy }
import ./account { Account }
import ./servings { Origin, origin_of }
import ./supply { Supply }
import ./week { Night, night_count }

// `taken` and `percent_left` have an entry for each night. `start` and `left` are in the lot's own
// unit, and `taken` is in the recipes'. `fresh_until` is when the lot would spoil if nobody froze
// it. `size_left` is `left` in the ledger's measure, with no rounding. `as_listed` is the amount
// that the kitchen's list gave, if it couldn't be converted and so wasn't drawn on. If an amount
// isn't sure, there `may_be_more` than `start`.
pub data Holding {
  food: Food,
  origin: Origin,
  start: Amount,
  may_be_more: Bool,
  as_listed: Amount?,
  taken: List<Amount>,
  percent_left: List<Int>,
  left: Amount,
  size_left: Size,
  is_used: Bool,  // Some dinner takes from it, if only a pinch.
  fresh_until: Day,
  wanted_on: List<Night>,
}

pub fn Holding.bought_on(self) -> Day? {
  match @origin {
    :shop(day) => day
    :kitchen(supply) => supply.purchase()?.day
  }
}

pub fn Holding.is_there_on(self, day: Day) -> Bool {
  match @origin {
    :shop(bought_on) => bought_on <= day
    :kitchen(supply) => supply.was_there_on(day)
  }
}

pub fn Holding.is_frozen(self) -> Bool { @origin is :kitchen(supply) and supply.item.is_frozen }

// What was ticked as thawed has to be eaten.
pub fn Holding.can_freeze(self) -> Bool {
  is_split_off = @origin is :kitchen(supply) and supply.is_split_off()
  @food.can_freeze() and not @is_frozen() and not is_split_off
}

// A crumb that would round to nothing doesn't count.
pub fn Holding.has_leftovers(self) -> Bool {
  (@may_be_more and @as_listed?.parts != 0) or tidy(@left).parts > 0
}

// A purchase that a later dinner draws on is in the freezer until then.
pub fn Holding.is_spoiled_on(self, day: Day, shop_day: Day) -> Bool {
  last_used = @taken.find_last_where(amount => amount.parts > 0) else return day > @fresh_until
  day > max(@fresh_until, shop_day + last_used)
}

// The ledger buys for one dinner at a time, but what's bought on one day is one lot to the cook.
pub fn holdings(accounts: [Account]) -> List<Holding> {
  accounts.flat_map(account => {
    places = List.filled_by(account.ledger.lots.size, lot => Size(lot))
    places.chunks_by(lot => origin_of(lot, account)).map(lots => holding(lots, account))
  })
}

// What will be past its date, and not used up, by the time the week is over. The soonest is first.
pub fn spoiling(holdings: [Holding], last_day: Day) -> List<Holding> {
  holdings
    .filter(it => it.fresh_until <= last_day and it.has_leftovers())
    .sorted_by(it => it.fresh_until)
}

fn holding(lots: [Size], account: Account) -> Holding {
  (ledger, food) = (account.ledger, account.food)
  origin = origin_of(lots[0], account)
  (unit, fresh_until): (Unit, Day) = match origin {
    :kitchen(supply) => (supply.amount?.unit else account.unit(), supply.use_by)
    :shop(day) => (
      account.package?.contents.unit else account.unit(),
      food.keeps.map(days => day + days) else no_date,
    )
  }

  draws = account.taken_from(lots)
  taken =
    List.filled_by(night_count, night => draws.filter(it => it.0 == night).sum(it => Int(it.1)))

  size_left = lots.sum(lot => Int(ledger.left[lot]))
  size = size_left + taken.sum()
  shop_day = account.progress.shop_day
  was_cooked_from = origin is :kitchen(supply) and account.progress.taken.any(it => {
    (it.entry else supply.item.key) == supply.item.key and supply.was_there_on(shop_day + it.night)
  })

  may_give_pinch = origin is :kitchen(supply)
    and supply.may_be_more
    and (was_cooked_from or account.unmeasured.any(it => supply.was_there_on(shop_day + it.night)))
  Holding {
    food,
    origin,
    start: food.measures.express(size, unit),
    may_be_more: if origin is :kitchen(supply) {
      supply.may_be_more
    } else {
      account.package is none
    },
    as_listed: if origin is :kitchen(supply) and not was_cooked_from {
      set_aside(supply)
    } else {
      none
    },
    taken: taken.map(part => account.amount(part)),
    percent_left: List.filled_by(
      night_count,
      night => (size - taken[..night + 1].sum()) * 100 / max(1, size),
    ),
    left: food.measures.express(size_left, unit),
    size_left,
    is_used: not draws.is_empty() or may_give_pinch,
    fresh_until,
    wanted_on: Set.of(account.every_want().map(want => want.night)).keys().sorted(),
  }
}

fn set_aside(supply: Supply) -> Amount? {
  if supply.amount is not none { return none }
  supply.item.amount.map(it => Amount { ..it, parts: supply.part_of(it.parts) })
}
