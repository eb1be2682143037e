// Records that food went in the freezer before it spoiled, and sets it apart from what's still
// fresh.
import ../foods/food { Food }
import ../reading/kitchen { Item }
import ../rules/amounts { Amount }
import ../rules/ledger { Day, no_date }
import ./following { read_week_on }
import ./holdings { Holding, holdings, spoiling }
import ./inputs { FrozenBy, Part, Supply, keeps_entries }
import ./record { FoodName, Freezing, Helping, Taking, Thawing }
import ./settle { settle }
import ./splitting { all_wait, take_from_entry, take_from_lines, take_out, whole_size }
import ./week { Week }

// The key of the entry that a row of "Will spoil unused" is for, if that can be frozen today.
pub fn entry_to_freeze(row: Holding, week: Week, today: Day) -> Text? {
  :kitchen(supply) = row.origin else return none
  is_known = not row.is_open or row.as_listed is not none
  if week.record is not none and row.can_freeze() and is_known and supply.is_good_on(today) {
    supply.item.key
  } else {
    none
  }
}

// "Freeze it". Only what no dinner takes goes in, so none of them is left short.
pub fn freeze(edit week: Week, entry: Str, today: Day) {
  inputs = read_week_on(week, today)
  rows = spoiling(holdings(settle(inputs.wants, inputs.supplies, inputs.progress)), week.last_day())
  row = rows.first_where(it => entry_to_freeze(it, week, today) == entry) else return
  from = Taking { entry, food: FoodName.of(row.food), helping: all_that_is_left(row) }
  lines = inputs.supplies.filter(it => it.is_listed() and it.food.id == row.food.id)
  other_lines = lines.map(it => it.item.key).filter(key => key != entry)
  edit record = week.record else return
  record.frozen.push(Freezing { id: record.new_id(), day: today, from, other_lines })
}

// An amount that no dinner's can be compared to isn't in the ledger, and is all there.
fn all_that_is_left(row: Holding) -> Helping {
  :kitchen(supply) = row.origin else panic("only what's in the kitchen is frozen")
  amount = supply.amount else supply.item.amount else panic("only a known amount is frozen")
  all = row.food.measures.measure(amount).size
  size = if supply.amount is none { supply.part_of(all) } else { row.size_left }
  Helping.of(size, amount.unit, all, row.food.measures)
}

// What was never frozen was never thawed either.
pub fn take_freezing_back(edit week: Week, id: Int) {
  edit record = week.record else return
  ending = (record.frozen.first_where(it => it.id == id) else return).key_ending()
  record.frozen.retain(it => it.id != id)
  record.thawed = record.thawed.filter_map(it => without_entries(it, ending))
}

// This is none if the tick was only for the entries whose keys have that `ending`.
fn without_entries(thawing: Thawing, ending: Str) -> Thawing? {
  from = thawing.from.filter(it => not it.entry.ends_with(ending))
  if from.size == thawing.from.size { return thawing }
  if from.is_empty() { return none }
  amount = thawing.amount.map(it => Amount {
    ..it,
    parts: from.sum(kept => Int(kept.helping.amount().parts)),
  })

  Thawing { ..thawing, amount, from }
}

// The supplies with less that's fresh, and after them what went in the freezer.
pub fn with_frozen(
  take supplies: List<Supply>,
  freezings: [Freezing],
  food_of: fn(FoodName) -> Food,
) -> List<Supply> {
  claim keeps_entries(old supplies, result)
  claim every day: Day {
    if all_wait(old supplies, day) { all_wait(result, day) }
  }

  var frozen = List<Supply>(), strays = List<Freezing>()
  for freezing in freezings {
    edit source = supplies.first_where(
      it => it.item.key == freezing.from.entry and it.is_fresh_on(freezing.day)
    ) else {
      if not freezing.from.is_of_purchase() { strays.push(freezing) }
      continue
    }

    frozen.push(from_its_entry(edit source, freezing) else continue)
  }

  for freezing in strays {
    frozen.append(from_new_lines(edit supplies, freezing, food_of(freezing.from.food)))
  }

  supplies + frozen
}

// If all of it went in, and an answer has since said "at least" so much, any more is frozen too.
fn from_its_entry(edit fresh: Supply, freezing: Freezing) -> Supply? {
  if not (fresh.is_open and freezing.is_all_of(fresh.item.key)) {
    size = try take_from_entry(edit fresh, freezing.from.helping)
    return frozen_part(fresh, size, freezing)
  }

  size = take_out(edit fresh, whole_size(fresh))
  if size == 0 { return none }
  fresh.is_open = false
  Supply { ..frozen_part(fresh, size, freezing), is_open: true }
}

// If its line has been changed, as much comes out of the food's new ones. It may just have been
// moved under "Freezer", and then another line mustn't lose its date.
fn from_new_lines(edit supplies: List<Supply>, freezing: Freezing, food: Food) -> List<Supply> {
  claim keeps_entries(old supplies, supplies)
  claim every day: Day {
    if all_wait(old supplies, day) { all_wait(supplies, day) and all_wait(result, day) }
  }

  lots = List.filled_by(supplies.size, lot => Size(lot)).filter(lot => {
    it = supplies[lot]
    it.food.id == food.id
      and it.is_listed()
      and it.is_fresh_on(freezing.day)
      and not freezing.other_lines.has(it.item.key)
  })

  given = take_from_lines(edit supplies, lots, freezing.from.helping, food)
  given.map(((lot, size)) => frozen_part(supplies[lot], size, freezing))
}

fn frozen_part(fresh: Supply, size: Size, freezing: Freezing) -> Supply {
  unit = fresh.amount?.unit else freezing.from.helping.unit
  Supply {
    ..fresh,
    item: Item { ..fresh.item, key: "{fresh.item.key}{freezing.key_ending()}", is_frozen: true },
    is_open: false,
    use_by: no_date,
    is_date_guessed: false,
    since: freezing.day,
    split_from: fresh.item.key,
    part: Part { size, of: whole_size(fresh) },
    overdrawn: [],
    frozen_by: FrozenBy {
      id: freezing.id,
      amount: fresh.food.measures.express(size, unit),
      took_the_entry: freezing.is_all_of(fresh.item.key),
    },
  }
}
