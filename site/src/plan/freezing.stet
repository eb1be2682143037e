// Records that food went in the freezer before it spoiled. moves.stet applies that to the supplies.
import ../rules/amounts { Amount }
import ../rules/keys
import ../rules/ledger { Day }
import ./following { read_week_on }
import ./holdings { Holding, holdings, spoiling }
import ./record { FoodName, Freezing, Helping, Taking, Thawing }
import ./settle { settle }
import ./week { Week }

// The key of the entry that a row of "Will spoil unused" is for, if that can be frozen today.
pub fn entry_to_freeze(row: Holding, week: Week, today: Day) -> Text? {
  // Only meat, fish and bread that's in the kitchen, and never once it has spoiled.
  claim if result is not none {
    week.record is not none
      and row.food.aisle is :meat | :bakery
      and row.origin is :kitchen(it)
      and today <= it.use_by
      and not it.item.is_frozen
      and not it.is_split_off()
  }

  :kitchen(supply) = row.origin else return none
  is_known = not row.may_be_more or row.as_listed is not none
  if week.record is not none and row.can_freeze() and is_known and supply.is_good_on(today) {
    supply.item.key
  } else {
    none
  }
}

// "Freeze it". Only what no dinner takes goes in, so none of them is left short.
pub fn freeze(edit week: Week, entry: Str, today: Day) {
  claim keeps_all_but_the_freezer(old week, week)
  claim identical(week.record?.thawed, old week.record?.thawed)

  inputs = read_week_on(week, today)
  rows = spoiling(holdings(settle(inputs.wants, inputs.supplies, inputs.progress)), week.last_day())
  row = rows.first_where(it => entry_to_freeze(it, week, today) == entry) else return
  from = Taking { entry, food: FoodName.of(row.food), helping: all_that_is_left(row) }
  lines = inputs.supplies.filter(it => it.is_listed() and it.food.id == row.food.id)
  other_lines = lines.map(it => it.item.key).filter(key => key != entry)
  edit record = week.record else return
  record.frozen.push(Freezing { id: record.new_id(), day: today, from, other_lines })
}

// An amount that no dinner's can be compared to isn't in the ledger, and is all there.
fn all_that_is_left(row: Holding) -> Helping {
  :kitchen(supply) = row.origin else panic("only what's in the kitchen is frozen")
  amount = supply.amount else supply.item.amount else panic("only a known amount is frozen")
  all = row.food.measures.measure(amount).size
  size = if supply.amount is none { supply.part_of(all) } else { row.size_left }
  Helping.of(size, amount.unit, all, row.food.measures)
}

// What was never frozen was never thawed either.
pub fn take_freezing_back(edit week: Week, id: Int) {
  claim keeps_all_but_the_freezer(old week, week)
  claim if week.record is some(after) and old week.record is some(before) {
    after.frozen == before.frozen.filter(it => it.id != id)
  }

  edit record = week.record else return
  if not record.frozen.any(it => it.id == id) { return }
  record.frozen.retain(it => it.id != id)
  record.thawed = record.thawed.filter_map(it => without_freezing(it, id))
}

// The lists, what was bought and what the cooked dinners took are recorded just as they were.
spec fn keeps_all_but_the_freezer(before: Week, after: Week) -> Bool {
  identical(after, Week { ..before, record: after.record })
    and identical(after.record?.bought, before.record?.bought)
    and identical(after.record?.marks, before.record?.marks)
}

// This is none if the tick was only for what the freezing with that `id` put in.
fn without_freezing(thawing: Thawing, id: Int) -> Thawing? {
  from = thawing.from.filter(it => not keys.is_frozen_by(it.entry, id))
  if from.size == thawing.from.size { return thawing }
  if from.is_empty() { return none }
  amount = thawing.amount.map(it => Amount {
    ..it,
    parts: from.sum(kept => Int(kept.helping.amount().parts)),
  })

  Thawing { ..thawing, amount, from }
}
