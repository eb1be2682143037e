// What there is of one food in one place, whether it was listed or bought.
import ../foods/food { Food }
import ../reading/kitchen { Item }
import ../rules/amounts { Amount }
import ../rules/both { Both, Way }
import ../rules/ledger { Day, long_ago }
import ../rules/measures { Measured }
import ./record { Bought, Helping }
import ./want { Want }

// One thing in the kitchen. `amount` is what can be counted on, though there `may_be_more`. If it
// has `both` a count and a weight, the amount is one of those. `opened` is the day that its package
// was opened, if it's known to have been. No dinner before `since` can have it.
//
// What's been frozen or thawed this week is a supply of its own. It and its parent both keep the
// whole `amount`, and each has its `part` of that. It `has_pinch` if one that's of no known amount
// went with it. If more was frozen or thawed than it's sure to have had, it's `overdrawn`, and an
// answer has to cover that.
pub data Supply {
  source: Source,
  item: Item,
  food: Food,
  amount: Amount?,
  both: Both?,
  may_be_more: Bool,
  opened: Day?,
  use_by: Day,
  is_date_guessed: Bool,
  since: Day = long_ago,
  part: Part? = none,
  has_pinch: Bool = false,
  overdrawn: List<Measured> = [],
}

// It's an entry of the kitchen's list or a recorded purchase, or else it was split from a parent.
pub type Source =
  | listed
  | bought(Bought)
  | frozen_when_bought(Parent)
  | frozen_this_week(Parent, FrozenBy)
  | thawed(Parent)

// `purchase` is the one that the food first came from, unless it was listed.
pub data Parent { key: Text, purchase: Bought? }

// The id of a press of "Freeze it", and how much went in, whatever has been thawed of it since. If
// it `took_the_entry` whole, that's so in whatever measure an answer gives.
pub data FrozenBy { id: Int, amount: Amount, took_the_entry: Bool }

pub data Part { size: Size, of: Size } where size <= of

// How much this supply has, if its whole amount comes to `all`.
pub fn Supply.part_of(self, all: Size) -> Size {
  claim result <= all and (@part is not none or result == all)

  part = @part else return all
  if part.of == 0 { 0 } else { Size(i128(all) * part.size / part.of) }
}

// What a helping of this supply comes to, if its whole amount comes to `all`. Half of an entry is
// half of it whether that now counts as its pieces or as its weight.
pub fn Supply.size_of(self, helping: Helping, all: Measured, food: Food) -> Size {
  if @both is none {
    helping.size_from(all, food.measures)
  } else {
    helping.same_share_of(all.size)
  }
}

pub fn Supply.is_listed(self) -> Bool { @source is :listed }

pub fn Supply.is_thawed_part(self) -> Bool { @source is :thawed(_) }

pub fn Supply.is_split_off(self) -> Bool { @source is not (:listed | :bought(_)) }

pub fn Supply.parent(self) -> read Parent? {
  match @source {
    :listed | :bought(_) => none
    :frozen_when_bought(parent) | :frozen_this_week(parent, _) | :thawed(parent) => parent
  }
}

pub fn Supply.as_parent(self) -> Parent { Parent { key: @item.key, purchase: @purchase() } }

// The purchase that it is, or is a part of.
pub fn Supply.purchase(self) -> read Bought? {
  match @source {
    :listed => none
    :bought(bought) => bought
    :frozen_when_bought(parent) | :frozen_this_week(parent, _) | :thawed(parent) => parent.purchase
  }
}

// What this week's freezing and thawing have done to an entry or a purchase. A supply that they
// made is `split_off`.
pub type Fate = untouched | part_frozen | all_frozen | part_thawed | all_thawed | split_off

pub fn Supply.fate(self) -> Fate {
  if @is_split_off() { return :split_off }
  left = @part?.size else return :untouched
  match (@item.is_frozen, left) {
    (false, 0) => :all_frozen
    (false, _) => :part_frozen
    (true, 0) => :all_thawed
    (true, _) => :part_thawed
  }
}

// Whether it still has all of its entry, in whatever measure an answer may give that.
pub fn Supply.is_whole_entry(self) -> Bool {
  part = @part else return true
  @source is :frozen_this_week(_, press) and press.took_the_entry and part.size == part.of
}

// It may have been frozen then, or have spoiled.
pub fn Supply.was_there_on(self, day: Day) -> Bool { (@item.dates.arrived else day) <= day }

// So the ledger gives none of it to a dinner before the day that it was bought.
pub spec fn Supply.waits_until_bought(self, shop_day: Day) -> Bool {
  @was_there_on(max(@since, shop_day))
}

pub fn Supply.is_good_on(self, day: Day) -> Bool { @since <= day <= @use_by }

pub fn Supply.is_fresh_on(self, day: Day) -> Bool { not @item.is_frozen and @is_good_on(day) }

pub fn Supply.covers_pinch_on(self, day: Day) -> Bool {
  (@may_be_more or @has_pinch) and @is_good_on(day)
}

// Whether it's the count or the weight that's counted on depends on the dinners.
pub fn Supply.counted_for(take self, wants: [Want]) -> Supply {
  both = @both else return self
  ways = wants.filter(want => want.food.id == @food.id).filter_map(want => way_of(want, both))
  Supply { ..self, amount: both.counted_for(ways, @food.measures) }
}

// Slices can't be counted out of pieces of no known weight.
fn way_of(want: Want, both: Both) -> Way? {
  (way, amount, measures) = (try want.way(), try want.amount, want.food.measures)
  is_apart = way == :count and measures.measure(amount).basis != measures.measure(both.count).basis
  if is_apart { :other } else { way }
}

pub spec fn keeps_entries(before: [Supply], after: [Supply]) -> Bool {
  after.size >= before.size and every i, it in before {
    identical(after[i].item, it.item) and after[i].use_by == it.use_by
  }
}
