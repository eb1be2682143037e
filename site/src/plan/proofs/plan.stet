// The reminders that are made for servings and rows are the ones that the ledger needs.
part of plan

proof fn servings_keep_it_safe(account: Account, served: [Serving], chores: [Reminder]) {
  require are_served(account, served)
  require every serving in served { has_chores(serving, account.progress, chores) }
  claim is_kept_safe(account, chores)

  prove every draw in account.ledger.draws { is_seen_to(draw, account, chores) } by {
    prove every serving in served {
      if is_serving_of(serving, account, draw.need) { is_seen_to(draw, account, chores) }
    } by {
      follows_from_its_serving(draw, account, serving, chores)
    }
  }
}

proof fn follows_from_its_serving(
  draw: Draw,
  account: Account,
  serving: Serving,
  chores: [Reminder],
) {
  require account.ledger.draws.has(draw) and is_serving_of(serving, account, draw.need)
  require has_chores(serving, account.progress, chores)
  claim is_seen_to(draw, account, chores)
}

proof fn trips_fetch_it(account: Account, purchases: [Purchase], chores: [Reminder]) {
  require has_rows_for(purchases, account)
  require every purchase in purchases { has_trip(purchase, account.progress, chores) }
  claim is_fetched(account, chores)
}
