// What has to be done ahead of each dinner: thawing, freezing, and shopping on the day.
import ../foods/food { Food }
import ../rules/amounts { Amount, whole }
import ../rules/ledger { Day }
import ./inputs { Want }
import ./servings { Serving, Share }
import ./shopping { Purchase }
import ./week { Night }

// `thaw_quickly` is for when there's no longer time to thaw in the fridge.
pub type Chore = freeze | buy | thaw_quickly | thaw

// This is to be done on `day`, for the dinner of `night`.
pub data Reminder { day: Day, chore: Chore, food: Food, amount: Amount?, night: Night }

// A fridge thaws about this much in a day.
const thawed_in_a_day = Amount { parts: 4 * whole, unit: :pound }

pub fn reminders(servings: [Serving], purchases: [Purchase], shop_day: Day) -> List<Reminder> {
  var found = servings.flat_map(serving => freezer_chores(serving, shop_day))
  for purchase in purchases.filter(it => it.day > shop_day) {
    (day, food) = (purchase.day, purchase.food)
    found.push(Reminder {
      day,
      chore: :buy,
      food,
      amount: purchase.short,
      night: purchase.nights[0],
    })
  }

  found.sorted_by(it => (it.day, Int(it.chore)))
}

fn freezer_chores(serving: Serving, shop_day: Day) -> List<Reminder> {
  (food, night) = (serving.want.food, serving.want.night)
  dinner_day = shop_day + night
  is_too_early = food.can_freeze() and food.keeps is some(days) and night > days
  to_freeze = serving.shares.filter(share => is_too_early and share.origin is :shop(_))
  frozen =
    serving.shares.filter(share => share.origin is :kitchen(supply) and supply.item.is_frozen)
  to_thaw = if food.needs_thawing() { frozen + to_freeze } else { [] }

  var found = List<Reminder>()
  if not to_freeze.is_empty() {
    found.push(Reminder { day: shop_day, chore: :freeze, food, amount: total(to_freeze), night })
  }

  if not to_thaw.is_empty() {
    amount = total(to_thaw)
    start = dinner_day - days_to_thaw(amount, serving.want)

    // What came out on the day that it went in would never have frozen.
    has_time = if to_freeze.is_empty() { start >= shop_day } else { start > shop_day }
    (day, chore): (Day, Chore) = if has_time { (start, :thaw) } else { (dinner_day, :thaw_quickly) }
    found.push(Reminder { day, chore, food, amount, night })
  }

  found
}

// The shares of one serving are all in the same unit.
fn total(shares: [Share]) -> Amount? {
  first = try shares.first()?.amount
  Amount { ..first, parts: shares.filter_map(share => share.amount).sum(it => Int(it.parts)) }
}

// One chicken may be far heavier than the usual one, if the recipe says so.
fn days_to_thaw(amount: Amount?, want: Want) -> Int {
  (some(frozen), some(wanted)) = (amount, want.amount) else return 1
  measured = want.food.measures.measure(frozen)
  usual = if measured.basis == :gram { measured.size } else { 0 }
  stated = want.weight.map(it => it.in_proportion(frozen, wanted).size()) else 0
  max(1, max(usual, stated).ceil_div(thawed_in_a_day.size()))
}
