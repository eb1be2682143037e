// Records that a reminder to thaw was followed, and sets that food apart from what's still frozen.
import ../foods/food { Food }
import ../reading/dates { Dates }
import ../reading/kitchen { Item }
import ../rules/keys
import ../rules/ledger { Day }
import ./record { FoodName, Thawing }
import ./reminders { Reminder, chore_on_the_day }
import ./shelf_life { days_once_thawed }
import ./splitting { all_wait, take_from_entry, take_from_lines, whole_size }
import ./supply { Part, Supply, keeps_entries }
import ./week { Week }

pub fn can_tick(reminder: Reminder, week: Week, today: Day) -> Bool {
  week.record is not none and reminder.is_to_thaw() and reminder.day == today
}

// Ticks the reminder, or unticks one that's been ticked.
pub fn toggle_thawing(edit week: Week, reminder: Reminder, today: Day) {
  claim if reminder.day != today { identical(week, old week) }
  claim identical(week.record?.bought, old week.record?.bought)

  if not can_tick(reminder, week, today) { return }
  dinner = week.dinners[reminder.night].id
  edit record = week.record else return
  if reminder.done_as is some(id) { return record.thawed.retain(it => it.id != id) }

  record.thawed.push(Thawing {
    id: record.new_id(),
    day: today,
    is_in_fridge: reminder.chore == :thaw,
    food: FoodName.of(reminder.food),
    amount: reminder.amount,
    dinner,
    line: reminder.line,
    from: reminder.from,
  })
}

pub fn ticked_reminder(thawing: Thawing, food: Food, week: Week) -> Reminder {
  Reminder {
    day: thawing.day,
    chore: if thawing.is_in_fridge { :thaw } else { chore_on_the_day(food) },
    food,
    amount: thawing.amount,
    night: week.night_of(thawing.dinner),
    line: thawing.line,
    done_as: thawing.id,
  }
}

// The supplies with less in the freezer, and after them what came out of it.
pub fn with_thawed(
  take supplies: List<Supply>,
  thawings: [Thawing],
  food_of: fn(FoodName) -> Food,
) -> List<Supply> {
  claim keeps_entries(old supplies, result)
  claim every day: Day {
    if all_wait(old supplies, day) { all_wait(result, day) }
  }

  var thawed = List<Supply>(), strays = List<(Thawing, Size)>()
  for thawing in thawings {
    for number, taking in thawing.from {
      edit source = supplies.first_where(
        it => it.item.key == taking.entry and it.since <= thawing.day
      ) else {
        if not keys.is_of_purchase(taking.entry) { strays.push((thawing, number)) }
        continue
      }

      size = take_from_entry(edit source, taking.helping) else continue
      thawed.push(thawed_part(source, size, thawing, number))
    }
  }

  for (thawing, number) in strays {
    thawed.append(
      from_other_lines(edit supplies, thawing, number, food_of(thawing.from[number].food))
    )
  }

  supplies + thawed
}

// If its line in the kitchen has been changed, as much comes out of the food's others, oldest
// first.
fn from_other_lines(
  edit supplies: List<Supply>,
  thawing: Thawing,
  number: Size,
  food: Food,
) -> List<Supply> {
  claim keeps_entries(old supplies, supplies)
  claim every day: Day {
    if all_wait(old supplies, day) { all_wait(supplies, day) and all_wait(result, day) }
  }

  lots = List.filled_by(supplies.size, lot => Size(lot)).filter(lot => {
    it = supplies[lot]
    is_newer = it.source is :frozen_this_week(_, press) and press.id >= thawing.id
    was_frozen = it.item.is_frozen and not is_newer
    it.food.id == food.id and it.purchase() is none and was_frozen and it.is_good_on(thawing.day)
  })

  given = take_from_lines(edit supplies, lots, thawing.from[number].helping, food)
  given.map(((lot, size)) => thawed_part(supplies[lot], size, thawing, number))
}

fn thawed_part(frozen: Supply, size: Size, thawing: Thawing, number: Size) -> Supply {
  spec from = thawing.day + if thawing.is_in_fridge { 1 } else { 0 }

  // It keeps its usual life from then, and a week at most. An earlier written date wins.
  claim result.since == from and not result.item.is_frozen
  claim result.use_by <= min(frozen.use_by, from + min(frozen.food.keeps else 7, 7))
  claim result.item.dates.arrived == frozen.item.dates.arrived
  claim if frozen.item.is_leftover { result.use_by <= from + 4 }

  since = thawing.day + if thawing.is_in_fridge { 1 } else { 0 }
  life = days_once_thawed(frozen.food, frozen.item.is_leftover, frozen.opened is not none)
  Supply {
    ..frozen,
    item: Item {
      ..frozen.item,
      key: keys.thawed(frozen.item.key, thawing.id, number),
      dates: Dates { ..frozen.item.dates, thawed: since },
      is_frozen: false,
    },
    may_be_more: false,
    use_by: min(frozen.use_by, since + life),
    is_date_guessed: since + life < frozen.use_by,
    since,
    source: :thawed(frozen.as_parent()),
    part: Part { size, of: whole_size(frozen) },
    has_pinch: size == 0,
  }
}
