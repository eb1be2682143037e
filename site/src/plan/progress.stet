// How far the week has got, which is what an account needs to know beyond its own lines.
import ../rules/ledger { Day }
import ./week { Night }

// The nights count from `shop_day`. `buy_day` is the first on which anything can still be bought,
// frozen or thawed.
pub data Progress { shop_day: Day, buy_day: Day } where shop_day <= buy_day

pub fn Progress.before_shopping(shop_day: Day) -> Progress {
  Progress { shop_day, buy_day: shop_day }
}

pub fn Progress.is_past(self, night: Night) -> Bool { @shop_day + night < @buy_day }
