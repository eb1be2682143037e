// Records that food went in the freezer before it spoiled, and sets it apart from what's still
// fresh.
import ../foods/food { Food }
import ../reading/kitchen { Item }
import ../rules/amounts { Amount }
import ../rules/keys
import ../rules/ledger { Day, no_date }
import ./following { read_week_on }
import ./holdings { Holding, holdings, spoiling }
import ./record { FoodName, Freezing, Helping, Taking, Thawing }
import ./settle { settle }
import ./splitting {
  all_wait, held, take_from_entry, take_from_lines, take_out, total_of, whole_size,
}
import ./supply { FrozenBy, Part, Supply, keeps_entries }
import ./week { Week }

// The key of the entry that a row of "Will spoil unused" is for, if that can be frozen today.
pub fn entry_to_freeze(row: Holding, week: Week, today: Day) -> Text? {
  // Only meat, fish and bread that's in the kitchen, and never once it has spoiled.
  claim if result is not none {
    week.record is not none
      and row.food.aisle is :meat | :bakery
      and row.origin is :kitchen(it)
      and today <= it.use_by
      and not it.item.is_frozen
      and not it.is_split_off()
  }

  :kitchen(supply) = row.origin else return none
  is_known = not row.may_be_more or row.as_listed is not none
  if week.record is not none and row.can_freeze() and is_known and supply.is_good_on(today) {
    supply.item.key
  } else {
    none
  }
}

// "Freeze it". Only what no dinner takes goes in, so none of them is left short.
pub fn freeze(edit week: Week, entry: Str, today: Day) {
  claim keeps_all_but_the_freezer(old week, week)
  claim identical(week.record?.thawed, old week.record?.thawed)

  inputs = read_week_on(week, today)
  rows = spoiling(holdings(settle(inputs.wants, inputs.supplies, inputs.progress)), week.last_day())
  row = rows.first_where(it => entry_to_freeze(it, week, today) == entry) else return
  from = Taking { entry, food: FoodName.of(row.food), helping: all_that_is_left(row) }
  lines = inputs.supplies.filter(it => it.is_listed() and it.food.id == row.food.id)
  other_lines = lines.map(it => it.item.key).filter(key => key != entry)
  edit record = week.record else return
  record.frozen.push(Freezing { id: record.new_id(), day: today, from, other_lines })
}

// An amount that no dinner's can be compared to isn't in the ledger, and is all there.
fn all_that_is_left(row: Holding) -> Helping {
  :kitchen(supply) = row.origin else panic("only what's in the kitchen is frozen")
  amount = supply.amount else supply.item.amount else panic("only a known amount is frozen")
  all = row.food.measures.measure(amount).size
  size = if supply.amount is none { supply.part_of(all) } else { row.size_left }
  Helping.of(size, amount.unit, all, row.food.measures)
}

// What was never frozen was never thawed either.
pub fn take_freezing_back(edit week: Week, id: Int) {
  claim keeps_all_but_the_freezer(old week, week)
  claim if week.record is some(after) and old week.record is some(before) {
    after.frozen == before.frozen.filter(it => it.id != id)
  }

  edit record = week.record else return
  if not record.frozen.any(it => it.id == id) { return }
  record.frozen.retain(it => it.id != id)
  record.thawed = record.thawed.filter_map(it => without_freezing(it, id))
}

// The lists, what was bought and what the cooked dinners took are recorded just as they were.
spec fn keeps_all_but_the_freezer(before: Week, after: Week) -> Bool {
  identical(after, Week { ..before, record: after.record })
    and identical(after.record?.bought, before.record?.bought)
    and identical(after.record?.marks, before.record?.marks)
}

// This is none if the tick was only for what the freezing with that `id` put in.
fn without_freezing(thawing: Thawing, id: Int) -> Thawing? {
  from = thawing.from.filter(it => not keys.is_frozen_by(it.entry, id))
  if from.size == thawing.from.size { return thawing }
  if from.is_empty() { return none }
  amount = thawing.amount.map(it => Amount {
    ..it,
    parts: from.sum(kept => Int(kept.helping.amount().parts)),
  })

  Thawing { ..thawing, amount, from }
}

// The supplies with less that's fresh, and after them what went in the freezer.
pub fn with_frozen(
  take supplies: List<Supply>,
  freezings: [Freezing],
  food_of: fn(FoodName) -> Food,
) -> List<Supply> {
  claim if freezings.is_empty() { identical(result, old supplies) }
  claim keeps_entries(old supplies, result)

  // Freezing makes no food and loses none, and never brings back what had spoiled.
  claim every id: Text { total_of(id, result) == total_of(id, old supplies) }
  claim every i in old supplies.size..result.size {
    any freezing in freezings { is_frozen_from(old supplies, result[i], freezing.day) }
  }

  claim every day: Day {
    if all_wait(old supplies, day) { all_wait(result, day) }
  }

  var frozen = List<Supply>(), strays = List<Freezing>()
  for freezing in freezings {
    invariant is_split(old supplies, supplies, frozen, freezings)
    invariant every stray in strays { freezings.has(stray) }

    edit source = supplies.first_where(
      it => it.item.key == freezing.from.entry and it.is_fresh_on(freezing.day)
    ) else {
      if not keys.is_of_purchase(freezing.from.entry) { strays.push(freezing) }
      continue
    }

    frozen.push(from_its_entry(edit source, freezing) else continue)
  }

  for freezing in strays {
    invariant is_split(old supplies, supplies, frozen, freezings)

    frozen.append(from_new_lines(edit supplies, freezing, food_of(freezing.from.food)))
  }

  supplies + frozen
}

// The `fresh` and the `frozen` together are what there was `before`.
spec fn is_split(
  before: [Supply],
  fresh: [Supply],
  frozen: [Supply],
  freezings: [Freezing],
) -> Bool {
  are_same_entries(before, fresh)
    and (every id: Text {
      total_of(id, fresh) + total_of(id, frozen) == total_of(id, before)
    })
    and every part in frozen {
      any it in freezings { is_frozen_from(before, part, it.day) }
    }
}

// It has no date, but is there only from that day, when its entry was fresh and in date.
spec fn is_frozen_from(entries: [Supply], part: Supply, day: Day) -> Bool {
  part.item.is_frozen and part.use_by == no_date and part.since == day and any entry in entries {
    part.parent()?.key == entry.item.key
      and part.item.dates == entry.item.dates
      and not entry.item.is_frozen
      and entry.since <= day <= entry.use_by
  }
}

spec fn are_same_entries(before: [Supply], after: [Supply]) -> Bool {
  after.size == before.size
    and keeps_entries(before, after)
    and every i, it in before { after[i].since == it.since }
}

// If all of it went in, and an answer has since said "at least" so much, any more is frozen too.
fn from_its_entry(edit fresh: Supply, freezing: Freezing) -> Supply? {
  claim held(fresh) + (if result is some(part) { held(part) } else { 0 }) == held(old fresh)

  if not (fresh.may_be_more and freezing.is_all_of(fresh.item.key)) {
    size = try take_from_entry(edit fresh, freezing.from.helping)
    return frozen_part(fresh, size, freezing)
  }

  size = take_out(edit fresh, whole_size(fresh))
  if size == 0 { return none }
  fresh.may_be_more = false
  Supply { ..frozen_part(fresh, size, freezing), may_be_more: true }
}

// If its line has been changed, as much comes out of the food's new ones. It may just have been
// moved under "Freezer", and then another line mustn't lose its date.
fn from_new_lines(edit supplies: List<Supply>, freezing: Freezing, food: Food) -> List<Supply> {
  claim are_same_entries(old supplies, supplies)
  claim every id: Text {
    total_of(id, supplies) + total_of(id, result) == total_of(id, old supplies)
  }

  claim every part in result { is_frozen_from(old supplies, part, freezing.day) }

  lots = List.filled_by(supplies.size, lot => Size(lot)).filter(lot => {
    it = supplies[lot]
    it.food.id == food.id
      and it.is_listed()
      and it.is_fresh_on(freezing.day)
      and not freezing.other_lines.has(it.item.key)
  })

  given = take_from_lines(edit supplies, lots, freezing.from.helping, food)
  given.map(((lot, size)) => frozen_part(supplies[lot], size, freezing))
}

fn frozen_part(fresh: Supply, size: Size, freezing: Freezing) -> Supply {
  claim held(result) == size

  unit = fresh.amount?.unit else freezing.from.helping.unit
  Supply {
    ..fresh,
    item: Item {
      ..fresh.item,
      key: keys.frozen_this_week(fresh.item.key, freezing.id),
      is_frozen: true,
    },
    may_be_more: false,
    use_by: no_date,
    is_date_guessed: false,
    since: freezing.day,
    part: Part { size, of: whole_size(fresh) },
    overdrawn: [],
    source: :frozen_this_week(fresh.as_parent(), FrozenBy {
      id: freezing.id,
      amount: fresh.food.measures.express(size, unit),
      took_the_entry: freezing.is_all_of(fresh.item.key),
    }),
  }
}
