// How far the week has got, which is what an account needs to know beyond its own lines.
import ../rules/ledger { Day }
import ./record { Helping }
import ./week { Night }

// The nights count from `shop_day`. `buy_day` is the first on which anything can still be bought,
// frozen or thawed. The dinners of the `cooked` nights want nothing more than they've `taken`.
pub data Progress { shop_day: Day, buy_day: Day, cooked: List<Night> = [], taken: List<Taken> = [] }
  where shop_day <= buy_day

// Something that a cooked dinner took. `entry` is none if that's been changed or removed since.
pub data Taken { night: Night, food_id: Text, entry: Text?, helping: Helping }

pub fn Progress.before_shopping(shop_day: Day) -> Progress {
  Progress { shop_day, buy_day: shop_day }
}

pub fn Progress.is_past(self, night: Night) -> Bool { @shop_day + night < @buy_day }

pub fn Progress.is_over(self, night: Night) -> Bool { @is_past(night) or @cooked.has(night) }
