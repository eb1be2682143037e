// The reminders that are made for servings and rows are the ones that the ledger needs.
part of plan

proof fn servings_keep_it_safe(account: Account, served: [Serving], chores: [Reminder]) {
  require are_served(account, served)
  require every serving in served { has_chores(serving, account.progress, chores) }
  claim is_kept_safe(account, chores)

  prove every draw in account.ledger.draws { is_seen_to(draw, account, chores) } by {
    prove every serving in served {
      if is_serving_of(serving, account, draw.need) { is_seen_to(draw, account, chores) }
    } by {
      follows_from_its_serving(draw, account, serving, chores)
    }
  }
}

proof fn follows_from_its_serving(
  draw: Draw,
  account: Account,
  serving: Serving,
  chores: [Reminder],
) {
  require account.ledger.draws.has(draw) and is_serving_of(serving, account, draw.need)
  require has_chores(serving, account.progress, chores)
  claim is_seen_to(draw, account, chores)
}

proof fn trips_fetch_it(account: Account, purchases: [Purchase], chores: [Reminder]) {
  require has_rows_for(purchases, account)
  require every purchase in purchases { has_trip(purchase, account.progress, chores) }
  claim is_fetched(account, chores)
}

// The record's reminders go in among the planned ones.
proof fn more_reminders_do_no_harm(
  served: [Serving],
  purchases: [Purchase],
  progress: Progress,
  planned: [Reminder],
  chores: [Reminder],
) {
  require every it in planned { chores.count_of(it) > 0 }
  require every serving in served { has_chores(serving, progress, planned) }
  require every purchase in purchases { has_trip(purchase, progress, planned) }
  claim every serving in served { has_chores(serving, progress, chores) }
  claim every purchase in purchases { has_trip(purchase, progress, chores) }
}
