// What has to be done ahead of each dinner: thawing, freezing, and shopping on the day.
import ../foods/food { Food }
import ../rules/amounts { Amount, Unit, whole }
import ../rules/ledger { Day }
import ./progress { Progress }
import ./record { Taking }
import ./servings { Serving, Share, bought_parts }
import ./shopping { Purchase }
import ./want { Want }
import ./week { Night, night_count }

// `thaw_quickly` is for when there's no time to thaw in the fridge, or it would take too long.
// `take_out` is for then too, if it isn't meat or fish.
pub type Chore = freeze | buy | thaw_quickly | take_out | thaw

// This is to be done on `day`, for that `line` of the dinner of `night`. A reminder to thaw says
// where the food is to come `from`, and once it's been ticked, it has the id that it's `done_as`.
pub data Reminder {
  day: Day,
  chore: Chore,
  food: Food,
  amount: Amount?,
  night: Night,
  line: Size = 0,
  from: List<Taking> = [],
  done_as: Int? = none,
}

pub fn Reminder.is_to_thaw(self) -> Bool { @chore is :thaw | :thaw_quickly | :take_out }

pub fn chore_on_the_day(food: Food) -> Chore {
  if food.aisle == :meat { :thaw_quickly } else { :take_out }
}

// A fridge thaws about this much in a day.
const thawed_in_a_day = Amount { parts: 4 * whole, unit: :pound }

pub fn reminders(servings: [Serving], purchases: [Purchase], progress: Progress) -> List<Reminder> {
  claim every serving in servings { has_chores(serving, progress, result) }
  claim every purchase in purchases { has_trip(purchase, progress, result) }
  claim every reminder in result {
    reminder.has_time(progress) and reminder.suits_its_food() and reminder.day >= progress.buy_day
  }

  var found = List<Reminder>()
  for at, serving in servings {
    invariant every done in servings[..at] { has_chores(done, progress, found) }
    invariant every reminder in found {
      reminder.has_time(progress) and reminder.suits_its_food() and reminder.day >= progress.buy_day
    }

    found.append(freezer_chores(serving, progress))
  }

  found.append(trips_for(purchases, progress))
  in_order(found)
}

// Trips stay in the order of the list.
pub fn in_order(reminders: [Reminder]) -> List<Reminder> {
  claim is_permutation(result, reminders)

  reminders.sorted_by(it => if it.chore == :buy {
    (it.day, Int(it.chore), 0, 0)
  } else {
    (it.day, Int(it.chore), Int(it.night), Int(it.line))
  })
}

// Meat or bread that wouldn't last is frozen, and whatever is frozen is thawed, apart from peas and
// the like. There's nothing to do for a dinner that's past.
pub spec fn has_chores(serving: Serving, progress: Progress, reminders: [Reminder]) -> Bool {
  opaque

  (food, want) = (serving.food, serving.want)
  wait = progress.shop_day + want.night - progress.buy_day
  if wait < 0 { return true }
  is_too_early = food.aisle is :meat | :bakery and food.keeps is some(days) and wait > days
  must_freeze = is_too_early and any share in serving.shares { share.origin is :shop(_) }
  must_thaw = food.aisle is not (:frozen | :produce)
    and any share in serving.shares { share.origin is :kitchen(supply) and supply.item.is_frozen }

  bought = bought_parts(serving.shares)
  is_frozen = any it in reminders { it.freezes(want, progress) and it.has_at_least(bought, want) }
  is_thawed_later = any it in reminders {
    it.thaws(want, food, progress, progress.buy_day + 1) and it.has_at_least(bought, want)
  }

  is_thawed = any it in reminders { it.thaws(want, food, progress, progress.buy_day) }
  (not must_freeze or (is_frozen and is_thawed_later)) and (not must_thaw or is_thawed)
}

pub spec fn has_trip(purchase: Purchase, progress: Progress, reminders: [Reminder]) -> Bool {
  purchase.day <= progress.buy_day or any it in reminders { it.buys(purchase.food, purchase.day) }
}

spec fn Reminder.is_for(self, want: Want) -> Bool {
  @food.id == want.food.id and @night == want.night
}

pub spec fn Reminder.freezes(self, want: Want, progress: Progress) -> Bool {
  @is_for(want) and @chore == :freeze and @day == progress.buy_day
}

// That's in the fridge, from `earliest` on but before the dinner's day, or out of it on the day. A
// small package thaws in one day, and then keeps no longer than fresh food does.
pub spec fn Reminder.thaws(
  self,
  want: Want,
  food: Food,
  progress: Progress,
  earliest: Int,
) -> Bool {
  dinner_day = progress.shop_day + want.night
  is_in_date = dinner_day - @day <= 1 + (food.keeps else night_count)
  is_slow = @chore == :thaw and earliest <= @day < dinner_day and is_in_date
  @is_for(want) and (is_slow or (@chore is :thaw_quickly | :take_out and @day == dinner_day))
}

pub spec fn Reminder.buys(self, food: Food, day: Day) -> Bool {
  @chore == :buy and @food.id == food.id and @day == day
}

// The fridge gets a day for each 4 lb. That's written out here, so that it checks
// `thawed_in_a_day`.
spec fn Reminder.has_time(self, progress: Progress) -> Bool {
  opaque

  amount = @amount else return true
  if @chore != :thaw or @food.measures.basis_of(amount.unit) != :gram { return true }
  days = progress.shop_day + @night - @day
  @food.measures.size_of(amount.parts, amount.unit) <= days * 4 * whole * Unit.pound.size()
}

// Only meat and fish go in cold water, and they're never just left out.
spec fn Reminder.suits_its_food(self) -> Bool {
  if @food.aisle == :meat { @chore != :take_out } else { @chore != :thaw_quickly }
}

spec fn Reminder.has_at_least(self, parts: Int, want: Want) -> Bool {
  @amount?.unit == want.amount?.unit and (@amount?.parts else 0) >= parts
}

fn trips_for(purchases: [Purchase], progress: Progress) -> List<Reminder> {
  claim every purchase in purchases { has_trip(purchase, progress, result) }
  claim every reminder in result { reminder.chore == :buy and reminder.day > progress.buy_day }

  var found = List<Reminder>()
  for purchase in purchases {
    (day, food) = (purchase.day, purchase.food)
    if day <= progress.buy_day { continue }
    found.push(Reminder {
      day,
      chore: :buy,
      food,
      amount: purchase.short,
      night: purchase.nights[0],
    })
  }

  found
}

fn freezer_chores(serving: Serving, progress: Progress) -> List<Reminder> {
  claim has_chores(serving, progress, result)
  claim every reminder in result {
    reminder.has_time(progress) and reminder.suits_its_food() and reminder.day >= progress.buy_day
  }

  (food, night, line) = (serving.want.food, serving.want.night, serving.want.line)
  (buy_day, dinner_day) = (progress.buy_day, progress.shop_day + night)
  if progress.is_past(night) { return [] }

  is_too_early =
    serving.food.can_freeze() and serving.food.keeps is some(days) and dinner_day > buy_day + days
  to_freeze = serving.shares.filter(share => is_too_early and share.origin is :shop(_))
  frozen =
    serving.shares.filter(share => share.origin is :kitchen(supply) and supply.item.is_frozen)
  to_thaw = if serving.food.needs_thawing() { frozen + to_freeze } else { [] }

  var found = List<Reminder>()
  if not to_freeze.is_empty() {
    found.push(Reminder {
      day: buy_day,
      chore: :freeze,
      food,
      amount: total(to_freeze, serving.want),
      night,
      line,
    })
  }

  if not to_thaw.is_empty() {
    amount = total(to_thaw, serving.want)
    start = dinner_day - days_to_thaw(amount, serving.want)

    // What came out on the day that it went in would never have frozen.
    has_frozen = frozen.all(share => share.origin is :kitchen(supply) and supply.since < start)
    has_time = has_frozen and if to_freeze.is_empty() { start >= buy_day } else { start > buy_day }

    // There's no telling one large joint from small packages, which would thaw in a day.
    would_keep = dinner_day - start <= 1 + (serving.food.keeps else night_count)
    (day, chore): (Day, Chore) = if has_time and would_keep {
      (start, :thaw)
    } else {
      (dinner_day, chore_on_the_day(food))
    }

    reminder = Reminder {
      day,
      chore,
      food,
      amount,
      night,
      line,
      from: frozen.filter_map(it => it.frozen),
    }

    prove reminder.thaws(serving.want, serving.food, progress, buy_day)
    prove to_freeze.is_empty() or reminder.has_at_least(bought_parts(serving.shares), serving.want)
    found.push(reminder)
  }

  found
}

// The shares of one serving are all in its recipe's unit.
fn total(shares: [Share], want: Want) -> Amount? {
  Amount { ..try want.amount, parts: shares.sum(share => Int(share.amount?.parts else 0)) }
}

// One chicken may be far heavier than the usual one, if the recipe says so.
fn days_to_thaw(amount: Amount?, want: Want) -> Int {
  claim result >= 1

  (some(frozen), some(wanted)) = (amount, want.amount) else return 1
  measured = want.food.measures.measure(frozen)
  usual = if measured.basis == :gram { measured.size } else { 0 }
  stated = want.weight.map(it => it.in_proportion(frozen, wanted).size()) else 0
  max(1, max(usual, stated).ceil_div(thawed_in_a_day.size()))
}
