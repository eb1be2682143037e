// Records that a reminder to thaw was followed. moves.stet applies that to the supplies.
import ../rules/ledger { Day }
import ./record { FoodName, Thawing }
import ./reminders { Reminder }
import ./week { Week }

pub fn can_tick(reminder: Reminder, week: Week, today: Day) -> Bool {
  week.record is not none and reminder.is_to_thaw() and reminder.day == today
}

// Ticks the reminder, or unticks one that's been ticked.
pub fn toggle_thawing(edit week: Week, reminder: Reminder, today: Day) {
  claim if reminder.day != today { identical(week, old week) }
  claim identical(week.record?.bought, old week.record?.bought)

  if not can_tick(reminder, week, today) { return }
  dinner = week.dinners[reminder.night].id
  edit record = week.record else return
  if reminder.done_as is some(id) { return record.thawed.retain(it => it.id != id) }

  record.thawed.push(Thawing {
    id: record.new_id(),
    day: today,
    is_in_fridge: reminder.chore == :thaw,
    food: FoodName.of(reminder.food),
    amount: reminder.amount,
    dinner,
    line: reminder.line,
    from: reminder.from,
  })
}
