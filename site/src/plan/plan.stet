// Puts the week's plan together. The ledger takes bought meat to keep all week, which is only true
// if the reminders have it frozen, so the claims that join the parts are here.
import ../rules/ledger { Draw }
import ./account { Account }
import ./inputs { Inputs }
import ./progress { Progress }
import ./reminders { Reminder, has_chores, has_trip, in_order, reminders }
import ./servings { Serving, are_served, is_serving_of, servings }
import ./settle { settle }
import ./shopping { Purchase, has_rows_for, shopping_list }
import ./week { night_count }

part proofs/plan

pub type Plan {
  pub readonly accounts: List<Account>,
  pub readonly servings: List<Serving>,
  pub readonly purchases: List<Purchase>,
  pub readonly reminders: List<Reminder>,
}
  claim every account in @accounts { has_rows_for(@purchases, account) }
  claim every account in @accounts { is_kept_safe(account, @reminders) }
  claim every account in @accounts { is_fetched(account, @reminders) }

pub fn Plan.new(inputs: Inputs) -> Plan {
  // So what's claimed of those two holds of the page's plan.
  claim identical(result.accounts, settle(inputs.wants, inputs.supplies, inputs.progress))
  claim identical(result.purchases, shopping_list(result.accounts))

  // No row or reminder is for a day that has passed. `read_week_on` sees to the recorded ones.
  claim every row in result.purchases { row.day >= inputs.progress.buy_day }
  claim every it in result.reminders {
    it.day >= inputs.progress.buy_day or any kept in inputs.recorded { kept.day == it.day }
  }

  accounts = settle(inputs.wants, inputs.supplies, inputs.progress)
  served = servings(accounts)
  purchases = shopping_list(accounts)
  planned = reminders(served, purchases, inputs.progress)
  spec needed = planned
  chores = in_order(inputs.recorded + planned)
  proof more_reminders_do_no_harm(served, purchases, inputs.progress, needed, chores)
  prove every account in accounts {
    is_kept_safe(account, chores) and is_fetched(account, chores)
  } by {
    servings_keep_it_safe(account, served, chores)
    trips_fetch_it(account, purchases, chores)
  }

  Plan { accounts, servings: served, purchases, reminders: chores }
}

// What isn't bought on the shopping day has a reminder on its own day.
spec fn is_fetched(account: Account, chores: [Reminder]) -> Bool {
  opaque

  every lot in account.ledger.lots {
    if lot.source is :bought(_, day) and day != account.progress.buy_day {
      any it in chores { it.buys(account.food, day) }
    }
  }
}

spec fn is_kept_safe(account: Account, chores: [Reminder]) -> Bool {
  opaque

  every draw in account.ledger.draws { is_seen_to(draw, account, chores) }
}

// Food that's bought is either eaten within its life, or frozen on the shopping day and thawed on a
// later one. Food from the kitchen's freezer is thawed for any dinner that's still to come, apart
// from peas and the like.
spec fn is_seen_to(draw: Draw, account: Account, chores: [Reminder]) -> Bool {
  opaque

  (food, want, progress) = (account.food, account.wants[draw.need], account.progress)
  (buy_day, dinner_day) = (progress.buy_day, progress.shop_day + want.night)
  if account.ledger.lots[draw.lot].source is :bought(_, day) {
    is_fresh = dinner_day - day <= (food.keeps else night_count)
    is_frozen = any it in chores { it.freezes(want, progress) and is_for_all(it, draw, account) }
    is_thawed = any it in chores {
      it.thaws(want, food, progress, buy_day + 1) and is_for_all(it, draw, account)
    }

    return is_fresh or (day == buy_day and is_frozen and is_thawed)
  }

  must_thaw = account.supplies[draw.lot].item.is_frozen and food.aisle is not (:frozen | :produce)
  not must_thaw
    or dinner_day < buy_day
    or any it in chores { it.thaws(want, food, progress, buy_day) }
}

// The reminder's amount covers all that's bought for that ingredient. A pinch has no amount.
spec fn is_for_all(reminder: Reminder, draw: Draw, account: Account) -> Bool {
  wanted = account.wants[draw.need].amount else return true
  amount = reminder.amount else return false
  amount.unit == wanted.unit and account.food.measures.covers(amount, account.bought_for(draw.need))
}
