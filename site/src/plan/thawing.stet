// Records that a reminder to thaw was followed, and sets that food apart from what's still frozen.
import ../foods/food { Food, leftover_life }
import ../reading/dates { Dates }
import ../reading/kitchen { Item }
import ../rules/amounts { Amount }
import ../rules/dues { Due, pay }
import ../rules/ledger { Day }
import ./inputs { Part, Supply }
import ./record { FoodName, Taking, Thawing }
import ./reminders { Reminder, chore_on_the_day }
import ./week { Week }

pub fn can_tick(reminder: Reminder, week: Week, today: Day) -> Bool {
  week.record is not none and reminder.is_to_thaw() and reminder.day == today
}

// Ticks the reminder, or unticks one that's been ticked.
pub fn toggle_thawing(edit week: Week, reminder: Reminder, today: Day) {
  claim if reminder.day != today { identical(week, old week) }

  if not can_tick(reminder, week, today) { return }
  dinner = week.dinners[reminder.night].id
  edit record = week.record else return
  if reminder.done_as is some(id) { return record.thawed.retain(it => it.id != id) }

  record.thawed.push(Thawing {
    id: record.new_id(),
    day: today,
    is_in_fridge: reminder.chore == :thaw,
    food: FoodName.of(reminder.food),
    amount: reminder.amount,
    dinner,
    line: reminder.line,
    from: reminder.from,
  })
}

pub fn ticked_reminder(thawing: Thawing, food: Food, week: Week) -> Reminder {
  Reminder {
    day: thawing.day,
    chore: if thawing.is_in_fridge { :thaw } else { chore_on_the_day(food) },
    food,
    amount: thawing.amount,
    night: week.night_of(thawing.dinner),
    line: thawing.line,
    done_as: thawing.id,
  }
}

// The supplies with less in the freezer, and after them what came out of it.
pub fn with_thawed(
  take supplies: List<Supply>,
  thawings: [Thawing],
  food_of: fn(FoodName) -> Food,
) -> List<Supply> {
  if thawings.is_empty() { return supplies }

  var dues = List<Due>(), owners = List<Size>()
  for at, thawing in thawings {
    for taking in thawing.from {
      dues.push(due_for(taking, food_of(taking.food), thawing.day, supplies))
      owners.push(at)
    }
  }

  paid = pay(supplies.map(it => it.part_of(whole_size(it))), dues)
  var parts = paid.draws.map(draw => (draw.need, draw.lot, Size(draw.size)))
  for need, due in dues {
    if due.size == 0 and due.own is some(lot) { parts.push((need, lot, 0)) }
  }

  var thawed = List<Supply>()
  for (need, lot, size) in parts {
    thawing = thawings[owners[need]]
    key = "{supplies[lot].item.key}, thawed {thawing.id} #{need - owners.partition_point(it => it < owners[need])}"
    thawed.push(thawed_part(supplies[lot], size, thawing, key))
    if size > 0 {
      supplies[lot].part = Part { size: paid.left[lot], of: whole_size(supplies[lot]) }
    }
  }

  supplies + thawed
}

fn whole_size(supply: Supply) -> Size {
  supply.amount.map(it => supply.food.measures.measure(it).size) else 0
}

// If its line in the kitchen has been changed, as much comes out of the same food's other lines.
fn due_for(taking: Taking, food: Food, day: Day, supplies: [Supply]) -> Due {
  unit = Amount.whole(0, taking.helping.unit)
  if supplies.find_where(it => it.item.key == taking.entry) is some(own) {
    supply = supplies[own]
    all = supply.food.measures.measure(supply.amount else unit)
    return Due { size: supply.size_of(taking.helping, all, supply.food), own, others: [] }
  }

  basis = food.measures.measure(unit).basis
  others = List.filled_by(supplies.size, lot => Size(lot)).filter(lot => {
    supply = supplies[lot]
    is_like = supply.food.id == food.id
      and supply.amount.map(it => food.measures.measure(it).basis) == basis
    is_like and supply.is_listed() and supply.item.is_frozen and supply.is_good_on(day)
  })

  size = taking.helping.size_in(basis, food.measures) else panic("a unit is in its own basis")
  Due {
    size,
    own: none,
    others: if taking.is_of_purchase() {
      []
    } else {
      others.sorted_by(lot => supplies[lot].use_by)
    },
  }
}

fn thawed_part(frozen: Supply, size: Size, thawing: Thawing, key: Text) -> Supply {
  spec from = thawing.day + if thawing.is_in_fridge { 1 } else { 0 }

  // It keeps its usual life from then, and a week at most. An earlier written date wins.
  claim result.since == from and not result.item.is_frozen
  claim result.use_by <= min(frozen.use_by, from + min(frozen.food.keeps else 7, 7))
  claim if frozen.item.is_leftover { result.use_by <= from + 4 }

  (food, since) = (frozen.food, thawing.day + if thawing.is_in_fridge { 1 } else { 0 })
  var life = food.keeps_thawed()
  if frozen.item.is_leftover { life = min(life, leftover_life) }
  if frozen.opened is not none and food.keeps_opened() is some(days) { life = min(life, days) }

  Supply {
    ..frozen,
    item: Item {
      ..frozen.item,
      key,
      dates: Dates { ..frozen.item.dates, thawed: since },
      is_frozen: false,
    },
    is_open: false,
    use_by: min(frozen.use_by, since + life),
    is_date_guessed: since + life < frozen.use_by,
    since,
    split_from: frozen.item.key,
    part: Part { size, of: whole_size(frozen) },
    has_pinch: size == 0,
  }
}
