// What really happened, from the first "Done shopping" on. It's saved with the week, and doesn't
// depend on the dinners as they are now.
import json { Json }
import ../foods/food { Food }
import ../reading/kitchen { read_amount }
import ../reading/quantities { take_quantity }
import ../reading/words { split }
import ../rules/amounts { Amount, Unit, whole }
import ../rules/ledger { Day, Portion }
import ../rules/measures { Measured, Measures, Package }

// An id is never used twice, so nothing is taken for a purchase that has been removed.
// `marks` are kept under the dinners' ids. It `had_list` if the kitchen had text that's since been
// edited, and perhaps taken out.
pub data Record is Json {
  bought: List<Bought> = [],
  marks: Map<Int, Mark> = Map(),
  thawed: List<Thawing> = [],
  frozen: List<Freezing> = [],
  next_id: Int = 0,
  had_list: Bool = false,
}

pub type Mark = cooked(List<Taking>) | skipped
pub Mark is Json

// `entry` is the key of the supply that it came from.
pub data Taking is Json { entry: Text, food: FoodName, helping: Helping }

// A reminder that was ticked on `day`, with what it said, and where that food came `from`.
pub data Thawing is Json {
  id: Int,
  day: Day,
  is_in_fridge: Bool,
  food: FoodName,
  amount: Amount?,
  dinner: Int,
  line: Size,
  from: List<Taking>,
}

// A row of "Will spoil unused" that went in the freezer on `day`. `other_lines` are the keys of
// the food's other entries in the kitchen's list as it is now, which it must never come out of.
//
// The entry's `Trail` knows those lines too, but by labels that only the text's editor works out.
// So after each edit, writing.stet copies its answer here, where the plan can read it by key. In a
// week that was saved before there were trails, this is all that there is, and the trail is begun
// from it.
pub data Freezing is Json { id: Int, day: Day, from: Taking, other_lines: List<Text> }

pub fn Freezing.is_all_of(self, entry: Str) -> Bool {
  @from.entry == entry and @from.helping.size == @from.helping.entry_size
}

pub fn Record.new_id(edit self) -> Int {
  @next_id += 1
  @next_id
}

pub data FoodName is Json { id: Text, name: Text }

pub fn FoodName.of(food: Food) -> FoodName { FoodName { id: food.id, name: food.name } }

// Some of one entry. An Amount would round it, and a crumb too few would buy a package. So `size`
// is in the ledger's measure at the time, when the recipe's `unit` came to `unit_size` and all of
// the entry to `entry_size`.
pub data Helping is Json { size: Size, unit: Unit, unit_size: Portion, entry_size: Size }

pub fn Helping.of(size: Size, unit: Unit, entry_size: Size, measures: Measures) -> Helping {
  Helping { size, unit, unit_size: measures.measure(Amount.whole(1, unit)).size, entry_size }
}

pub fn Helping.is_pinch(self) -> Bool { @size <= 1 }

// It's rounded up, as a reminder's is.
pub fn Helping.amount(self) -> Amount {
  Amount { parts: Size((i128(@size) * whole + @unit_size - 1) / @unit_size), unit: @unit }
}

// Four eggs are still four eggs once an egg's weight has been corrected.
pub fn Helping.size_in(self, basis: Unit, measures: Measures) -> Size? {
  one = measures.measure(Amount.whole(1, @unit))
  if one.basis == basis { Size(i128(@size) * one.size / @unit_size) } else { none }
}

// What it comes to now, of the entry that it came from.
pub fn Helping.size_from(self, entry: Measured, measures: Measures) -> Size {
  if entry.size == @entry_size { return @size }
  @size_in(entry.basis, measures) else @same_share_of(entry.size)
}

pub fn Helping.same_share_of(self, entry_size: Size) -> Size {
  if @entry_size == 0 { 0 } else { Size(i128(@size) * entry_size / @entry_size) }
}

// How much was bought. `package` is what its containers held, whatever the usual one is later.
// Unless it `is_exact`, there may be more. `weight` is what was typed, if that counts as pieces.
pub data Got is Json {
  amount: Amount,
  package: Package? = none,
  is_exact: Bool = true,
  weight: Amount? = none,
}

pub fn Got.contents(self) -> Amount {
  if @package is some(package) and package.comes_in(@amount.unit) {
    return package.contents.times(@amount.parts)
  }

  @amount
}

pub fn Got.of(amount: Amount, food: Food) -> Got {
  usual = food.measures.package else return Got { amount }
  Got { amount, package: if usual.comes_in(amount.unit) { usual } else { none } }
}

pub type Refusal = unsure | incomparable

// Reads what was typed in place of this, just as an answer is read. For a row that
// `is_by_count`, a weight of what's sold singly is whole pieces.
pub fn Got.as_typed(self, text: Str, food: Food, is_by_count: Bool) -> Got {
  amount = read_amount(text, food) else fail Refusal.unsure
  var got = Got.of(amount, food)
  got.package = take_quantity(split(text)).0?.package else got.package
  basis = food.measures.measure(@contents()).basis
  if amount.parts > 0 and food.measures.measure(got.contents()).basis != basis {
    fail Refusal.incomparable
  }

  if is_by_count and food.measures.whole_pieces_in(got.contents()) is some(pieces) {
    return Got { amount: pieces, weight: got.contents() }
  }

  got
}

// What one line of a dinner was to take from a purchase. `is_late` if that was after it spoils.
pub data Intent is Json { dinner: Int, line: Size, helping: Helping, is_late: Bool }

// `intents` are in the order of the nights, as the dinners stood when it was recorded.
// `is_by_count` is as its row was, and is none in a week that was saved before that was kept.
pub data Bought is Json {
  id: Int,
  food: FoodName,
  day: Day,
  got: Got,
  intents: List<Intent> = [],
  is_by_count: Bool? = none,
}

// How much was frozen for each line. The earlier dinners came first, if there was too little.
pub fn Bought.frozen(self, measures: Measures) -> List<(Intent, Size)> {
  claim result.sum(it => Int(it.1)) <= measures.measure(@got.contents()).size

  all = measures.measure(@got.contents())
  var found = List<(Intent, Size)>(), left = all.size
  for intent in @intents {
    // "At least 1 lb" has a pinch to spare.
    is_spare = intent.helping.is_pinch() and not @got.is_exact
    size = if is_spare { 0 } else { min(left, intent.helping.size_from(all, measures)) }
    left -= size
    if intent.is_late and (size > 0 or is_spare) { found.push((intent, size)) }
  }

  found
}
