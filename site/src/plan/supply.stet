// What there is of one food in one place, whether it was listed or bought.
import ../foods/food { Food }
import ../reading/kitchen { Item }
import ../rules/amounts { Amount }
import ../rules/both { Both, Way }
import ../rules/ledger { Day, long_ago }
import ../rules/measures { Measured }
import ./record { Bought, Helping }
import ./want { Want }

// One thing in the kitchen. `amount` is what can be counted on, and if `is_open`, there may be
// more. If it has `both` a count and a weight, the amount is one of those. `opened` is the
// day that its package was opened, if it's known to have been. No dinner before `since` can have
// it.
//
// What's been frozen or thawed this week is a supply of its own, which was `split_from` the one
// with that key. Both keep the whole `amount`, and each has its `part` of that. It `has_pinch` if
// one that's of no known amount went with it. If more was frozen or thawed than it's sure to have
// had, it's `overdrawn`, and an answer has to cover that.
pub data Supply {
  item: Item,
  food: Food,
  amount: Amount?,
  both: Both?,
  is_open: Bool,
  opened: Day?,
  use_by: Day,
  is_date_guessed: Bool,
  since: Day = long_ago,
  purchase: Bought? = none,
  split_from: Text? = none,
  part: Part? = none,
  has_pinch: Bool = false,
  overdrawn: List<Measured> = [],
  frozen_by: FrozenBy? = none,
}

// The id of a press of "Freeze it", and how much went in, whatever has been thawed of it since. If
// it `took_the_entry` whole, that's so in whatever measure an answer gives.
pub data FrozenBy { id: Int, amount: Amount, took_the_entry: Bool }

pub data Part { size: Size, of: Size } where size <= of

// How much this supply has, if its whole amount comes to `all`.
pub fn Supply.part_of(self, all: Size) -> Size {
  claim result <= all and (@part is not none or result == all)

  part = @part else return all
  if part.of == 0 { 0 } else { Size(i128(all) * part.size / part.of) }
}

// What a helping of this supply comes to, if its whole amount comes to `all`. Half of an entry is
// half of it whether that now counts as its pieces or as its weight.
pub fn Supply.size_of(self, helping: Helping, all: Measured, food: Food) -> Size {
  if @both is none {
    helping.size_from(all, food.measures)
  } else {
    helping.same_share_of(all.size)
  }
}

pub fn Supply.is_thawed_part(self) -> Bool { @split_from is not none and not @item.is_frozen }

pub fn Supply.is_listed(self) -> Bool { @purchase is none and @split_from is none }

// It may have been frozen then, or have spoiled.
pub fn Supply.was_there_on(self, day: Day) -> Bool { (@item.dates.arrived else day) <= day }

// So the ledger gives none of it to a dinner before the day that it was bought.
pub spec fn Supply.waits_until_bought(self, shop_day: Day) -> Bool {
  @was_there_on(max(@since, shop_day))
}

pub fn Supply.is_good_on(self, day: Day) -> Bool { @since <= day <= @use_by }

pub fn Supply.is_fresh_on(self, day: Day) -> Bool { not @item.is_frozen and @is_good_on(day) }

pub fn Supply.covers_pinch_on(self, day: Day) -> Bool {
  (@is_open or @has_pinch) and @is_good_on(day)
}

// Whether it's the count or the weight that's counted on depends on the dinners.
pub fn Supply.counted_for(take self, wants: [Want]) -> Supply {
  both = @both else return self
  ways = wants.filter(want => want.food.id == @food.id).filter_map(want => way_of(want, both))
  Supply { ..self, amount: both.counted_for(ways, @food.measures) }
}

// Slices can't be counted out of pieces of no known weight.
fn way_of(want: Want, both: Both) -> Way? {
  (way, amount, measures) = (try want.way(), try want.amount, want.food.measures)
  is_apart = way == :count and measures.measure(amount).basis != measures.measure(both.count).basis
  if is_apart { :other } else { way }
}

pub spec fn keeps_entries(before: [Supply], after: [Supply]) -> Bool {
  after.size >= before.size and every i, it in before {
    identical(after[i].item, it.item) and after[i].use_by == it.use_by
  }
}
