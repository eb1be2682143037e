// Looks for two dinners that could trade nights, so that food is eaten before its date.
import ../foods/food { Food }
import ./account { Account }
import ./inputs { Inputs }
import ./progress { Progress }
import ./settle { settle }
import ./sharing { fitted }
import ./shopping { package_count }
import ./want { Want }
import ./week { Night, Week, night_count }

// `spared` are the foods that there'd be less of to buy, and `saving` is in packages.
pub data Trade { key: Text, first: Night, second: Night, spared: List<Food>, saving: Int }

pub fn Trade.accept(self, edit week: Week) { week.dinners.swap(@first, @second) }

// Nights with no dinner are left alone, since the family may well be out.
pub fn best_trade(week: Week, inputs: Inputs, accounts: [Account]) -> Trade? {
  by_food = accounts.group_by(account => account.food.id).values()
  dated = by_food.filter(group => group.any(account => depends_on_nights(account, week)))
  var trades = List<Trade>()
  for second in 0..night_count {
    for first in 0..second {
      ids = [week.dinners[first].id, week.dinners[second].id].sorted()
      key = "trade {ids[0]} with {ids[1]}"
      are_planned = [first, second].all(night => is_to_come(night, week, inputs.progress))
      if not are_planned or week.declined.has(key) { continue }

      var trade = Trade { key, first, second, spared: [], saving: 0 }
      for group in dated { trade.add_effect_on(group, inputs.progress) }
      if trade.saving > 0 { trades.push(trade) }
    }
  }

  trades.min_by(trade => (-trade.saving, trade.second - trade.first))
}

fn is_to_come(night: Night, week: Week, progress: Progress) -> Bool {
  week.dinners[night].is_planned() and week.mark_on(night) is none and not progress.is_past(night)
}

fn depends_on_nights(account: Account, week: Week) -> Bool {
  is_perishable = account.food.keeps is some(days) and days < night_count
  is_perishable
    or account.supplies.any(
      supply => supply.use_by < week.last_day() or supply.since > account.progress.buy_day
    )
}

// The accounts are all those of one food.
fn Trade.add_effect_on(edit self, accounts: [Account], progress: Progress) {
  wants = accounts.flat_map(it => it.every_want())
  if not wants.any(want => want.night == @first or want.night == @second) { return }

  supplies = accounts.flat_map(it => it.supplies)
  after = settle(fitted(wants.map(want => @moved(want)), supplies, progress), supplies, progress)
  saving = package_count(accounts) - package_count(after)
  @saving += saving
  if saving > 0 { @spared.push(accounts[0].food) }
}

fn Trade.moved(self, want: Want) -> Want {
  night = if want.night == @first {
    @second
  } else if want.night == @second {
    @first
  } else {
    want.night
  }

  Want { ..want, night }
}
