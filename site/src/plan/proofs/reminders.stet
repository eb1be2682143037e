// A serving still has its reminders once they're joined to others, and sorted.
part of reminders

spec fn is_among(some_of: [Reminder], all: [Reminder]) -> Bool {
  every reminder in some_of {
    any other in all { identical(reminder, other) }
  }
}

proof fn chores_stay(serving: Serving, shop_day: Day, before: [Reminder], after: [Reminder]) {
  require is_among(before, after)
  claim if has_chores(serving, shop_day, before) { has_chores(serving, shop_day, after) }
}
