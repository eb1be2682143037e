// The reminders that come from the record, and so stay as they are whatever becomes of the dinners.
import ../foods/food { Food }
import ../rules/ledger { Day }
import ./lookup { Lookup }
import ./record { Bought, Record, Thawing }
import ./reminders { Reminder, chore_on_the_day }
import ./week { Week }

pub fn recorded_reminders(
  record: Record,
  today: Day,
  lookup: Lookup,
  week: Week,
) -> List<Reminder> {
  claim every reminder in result { reminder.day >= today }

  bought = record.bought.filter(it => it.day >= today)
  thawed = record.thawed.filter(it => it.day >= today)
  bought.flat_map(it => reminders_to_freeze(it, lookup.food_called(it.food), week))
    + thawed.map(it => ticked_reminder(it, lookup.food_called(it.food), week))
}

fn reminders_to_freeze(bought: Bought, food: Food, week: Week) -> List<Reminder> {
  (measures, all) = (food.measures, bought.got.contents())
  bought.frozen(measures).map(((intent, size)) => {
    is_comparable = intent.helping.size_in(measures.measure(all).basis, measures) is not none
    unit = if is_comparable { intent.helping.unit } else { all.unit }
    Reminder {
      day: bought.day,
      chore: :freeze,
      food,
      amount: if intent.helping.is_pinch() { none } else { measures.express(size, unit) },
      night: week.night_of(intent.dinner),
      line: intent.line,
    }
  })
}

fn ticked_reminder(thawing: Thawing, food: Food, week: Week) -> Reminder {
  Reminder {
    day: thawing.day,
    chore: if thawing.is_in_fridge { :thaw } else { chore_on_the_day(food) },
    food,
    amount: thawing.amount,
    night: week.night_of(thawing.dinner),
    line: thawing.line,
    done_as: thawing.id,
  }
}
