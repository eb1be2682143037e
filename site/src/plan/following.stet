// Brings what the lists say up to date with the record, and with the day that it is.
import ../foods/catalog
import ../foods/food { Food, long_life }
import ../foods/pairing { food_named }
import ../reading/dates { Dates }
import ../reading/kitchen { Item }
import ../reading/mentions { Mention }
import ../reading/words { split }
import ../rules/keys
import ../rules/ledger { Day, no_date }
import ./freezing { with_frozen }
import ./inputs { Inputs, read_week }
import ./progress { Progress, Taken }
import ./record { Bought, FoodName, Record }
import ./reminders { Reminder }
import ./sharing { fitted }
import ./shelf_life { life_of_purchase }
import ./supply { Part, Supply, keeps_entries }
import ./thawing { ticked_reminder, with_thawed }
import ./want { Want }
import ./week { Night, Week, night_count }

pub fn read_week_on(week: Week, today: Day) -> Inputs {
  claim if week.record is none { identical(result, read_week(week)) }
  claim if week.record is not none { result.progress.buy_day == max(today, week.day_of(0)) }
  claim result.progress.shop_day == week.day_of(0)
  claim every night in result.progress.cooked { week.is_cooked(night) }
  claim every reminder in result.recorded { reminder.day >= today }
  claim every supply in result.supplies { supply.waits_until_bought(week.day_of(0)) }

  // Only a skipped dinner's lines are left out, and each entry of the kitchen keeps its date.
  spec lists = read_week(week, now: if week.record is none { none } else { today })
  claim result.wants.size + result.skipped.size == lists.wants.size
  claim every want in result.skipped { week.mark_on(want.night) is some(:skipped) }
  claim every want in result.wants { week.mark_on(want.night) is not some(:skipped) }
  claim keeps_entries(lists.supplies, result.supplies)

  record = week.record else return read_week(week)
  listed = read_week(week, now: today)
  foods = Map.of(listed.foods(), food => (food.id, food))

  var supplies = copy listed.supplies, recorded = List<Reminder>()
  for bought in record.bought {
    invariant keeps_entries(listed.supplies, supplies)
    invariant every supply in supplies { supply.waits_until_bought(week.day_of(0)) }

    food = food_called(bought.food, foods, week)
    supplies.append(supplies_from(bought, food))
    recorded.append(reminders_to_freeze(bought, food, week))
  }

  for thawing in record.thawed {
    recorded.push(ticked_reminder(thawing, food_called(thawing.food, foods, week), week))
  }

  var unskipped = List<Want>(), skipped = List<Want>()
  for want in listed.wants {
    if week.mark_on(want.night) is some(:skipped) {
      skipped.push(want)
    } else {
      unskipped.push(want)
    }
  }

  // Thawing some of an entry mustn't change how the dinners are fitted to it.
  unthawed = after_freezing(supplies, unskipped, record, foods, week)
  wants = fitted(unskipped, unthawed, progress_on(today, unthawed, foods, week))
  parted = with_thawed(
    after_freezing(supplies, wants, record, foods, week),
    record.thawed,
    name => food_called(name, foods, week),
  )
  Inputs {
    ..listed,
    progress: progress_on(today, parted, foods, week),
    wants,
    supplies: parted,
    skipped,
    recorded: recorded.filter(it => it.day >= today),
  }
}

// An entry is split in the measure that these wants count it in, so that rounding leaves no crumb.
fn after_freezing(
  supplies: [Supply],
  wants: [Want],
  record: Record,
  foods: Map<Text, Food>,
  week: Week,
) -> List<Supply> {
  with_frozen(
    supplies.map(it => it.counted_for(wants)),
    record.frozen,
    name => food_called(name, foods, week),
  )
}

fn progress_on(today: Day, supplies: [Supply], foods: Map<Text, Food>, week: Week) -> Progress {
  nights = List.filled_by(night_count, night => Night(night))
  Progress {
    shop_day: week.day_of(0),
    buy_day: max(today, week.day_of(0)),
    cooked: nights.filter(night => week.is_cooked(night)),
    taken: nights.flat_map(night => taken_on(night, supplies, foods, week)),
  }
}

// What a dinner took stays with its entry, even if that's now read as another food.
fn taken_on(night: Night, supplies: [Supply], foods: Map<Text, Food>, week: Week) -> List<Taken> {
  some(:cooked(takings)) = week.mark_on(night) else return []
  good = supplies.filter(it => it.is_good_on(week.day_of(night)))
  food_ids = Map.of(good, it => (it.item.key, it.food.id))
  takings.map(it => {
    food_id = food_ids.get(it.entry) else return Taken {
      night,
      food_id: food_called(it.food, foods, week).id,
      entry: none,
      helping: it.helping,
    }

    Taken { night, food_id, entry: it.entry, helping: it.helping }
  })
}

// It's measured as the lists' `foods` are. An unknown name may since have been paired with another.
fn food_called(name: FoodName, foods: Map<Text, Food>, week: Week) -> Food {
  food = catalog.with_id(name.id)
    else food_named(split(week.pairings.get(name.id) else name.name))
    else Food { id: name.id, name: name.name }
  foods.get(food.id) else Food { ..food, measures: week.measures.get(food.id) else food.measures }
}

// What was left fresh, and then any that was frozen.
fn supplies_from(bought: Bought, food: Food) -> List<Supply> {
  fresh = bought_supply(bought, food)
  portions = bought.frozen(food.measures)
  if portions.is_empty() { return [fresh] }

  frozen = portions.sum(it => Int(it.1))
  all = food.measures.measure(bought.got.contents()).size
  [
    Supply { ..fresh, part: Part { size: all - frozen, of: all } },
    Supply {
      ..fresh,
      item: Item { ..fresh.item, key: keys.frozen_when_bought(fresh.item.key), is_frozen: true },
      may_be_more: false,
      use_by: no_date,
      is_date_guessed: false,
      source: :frozen_when_bought(fresh.as_parent()),
      part: Part { size: frozen, of: all },
      has_pinch: portions.any(it => it.1 == 0),
    },
  ]
}

fn bought_supply(bought: Bought, food: Food) -> Supply {
  claim result.since == bought.day
  claim if food.keeps is some(days) and days < long_life { result.use_by <= bought.day + days }

  (amount, has_fraction) = (bought.got.contents(), bought.got.amount.is_fraction_of_one())
  life = life_of_purchase(food, has_fraction, bought.day)
  item = Item {
    key: keys.of_purchase(bought.id),
    line: 0,
    mention: Mention { name: bought.food.name, food, quantity: none },
    amount,
    is_rest_of_more: false,
    has_fraction,
    dates: Dates { bought: bought.day, arrived: bought.day },
    has_own_date: false,
    is_frozen: false,
    is_leftover: false,
  }

  Supply {
    source: :bought(bought),
    item,
    food,
    amount,
    both: none,
    may_be_more: not bought.got.is_exact,
    opened: life.opened,
    use_by: life.use_by,
    is_date_guessed: life.is_guessed,
    since: bought.day,
  }
}

fn reminders_to_freeze(bought: Bought, food: Food, week: Week) -> List<Reminder> {
  (measures, all) = (food.measures, bought.got.contents())
  bought.frozen(measures).map(((intent, size)) => {
    is_comparable = intent.helping.size_in(measures.measure(all).basis, measures) is not none
    unit = if is_comparable { intent.helping.unit } else { all.unit }
    Reminder {
      day: bought.day,
      chore: :freeze,
      food,
      amount: if intent.helping.is_pinch() { none } else { measures.express(size, unit) },
      night: week.night_of(intent.dinner),
      line: intent.line,
    }
  })
}
