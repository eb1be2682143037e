// Records what was bought, and corrects it.
import ../foods/food { Food }
import ../rules/ledger { Day }
import ./account { Account }
import ./following { read_week_on }
import ./inputs { Inputs }
import ./record { Bought, FoodName, Got, Helping, Intent, Record }
import ./settle { settle }
import ./shopping { Purchase, packages_on, purchases }
import ./want { go_by_count }
import ./week { Week }

// The row as it was when it was ticked. A row that's moved on to a later `buy_day` keeps its tick,
// and with it the day that it was bought.
pub fn as_ticked(row: Purchase, week: Week, buy_day: Day) -> Purchase? {
  first = if row.day == buy_day { week.day_of(0) } else { row.day }
  for day in reverse first..=row.day {
    then = Purchase { ..row, day }
    if week.ticked.has(then.key()) { return then }
  }

  none
}

// This fails if what was typed for the row is refused.
pub fn got_for(row: Purchase, week: Week) -> Got {
  typed = week.typed.get(row.key()) else ""
  if typed.is_blank() {
    row.as_listed()
  } else {
    row.as_listed().as_typed(typed, row.food, row.is_by_count)
  }
}

// "Done shopping". If any amount is refused, nothing is recorded.
pub fn finish_shopping(edit week: Week, today: Day) {
  claim if fails { identical(week, old week) } else { week.record is not none }

  inputs = read_week_on(week, today)
  var record = week.record else Record {}
  for account in settle(inputs.wants, inputs.supplies, inputs.progress) {
    for row in purchases(account) {
      ticked = as_ticked(row, week, inputs.progress.buy_day) else continue
      (got, day) = (got_for(ticked, week), min(ticked.day, today))
      if is_nothing(got) { continue }
      intents = intents_for(row, day, got, account, week)
      record.bought.push(Bought {
        id: record.new_id(),
        food: FoodName.of(row.food),
        day,
        got,
        intents,
        is_by_count: row.is_by_count,
      })
    }
  }

  week.record = record
  week.ticked.clear()
  week.typed.clear()
}

fn is_nothing(got: Got) -> Bool { got.is_exact and got.amount.parts == 0 }

// These only matter for what can be frozen.
fn intents_for(row: Purchase, day: Day, got: Got, account: Account, week: Week) -> List<Intent> {
  (food, ledger) = (account.food, account.ledger)
  keeps = food.keeps else return []
  if not food.can_freeze() { return [] }

  all = food.measures.measure(got.contents()).size
  draws = ledger.draws.filter(draw => packages_on(row.day, ledger.lots[draw.lot]) > 0)
  draws.group_by(draw => draw.need).map((need, drawn) => {
    want = account.wants[need]
    size = drawn.sum(draw => Int(draw.size))
    Intent {
      dinner: week.dinners[want.night].id,
      line: want.line,
      helping: Helping.of(size, want.amount?.unit else row.unit, all, food.measures),
      is_late: week.day_of(want.night) > day + keeps,
    }
  })
}

// Reads a correction as if it had been typed under the purchase's row, and fails if it's refused.
// If the record doesn't say what that row went by, the food's lines as they are now stand for it.
pub fn got_instead(bought: Bought, typed: Str, food: Food, inputs: Inputs) -> Got {
  is_by_count = bought.is_by_count
    else go_by_count((inputs.wants + inputs.skipped).filter(it => it.food.id == food.id))
  bought.got.as_typed(typed, food, is_by_count)
}

pub fn correct_purchase(edit week: Week, id: Int, got: Got) {
  if is_nothing(got) { return remove_purchase(edit week, id) }
  if edit week.record is some(record)
      and edit record.bought.first_where(it => it.id == id) is some(bought) {
    bought.got = got
  }
}

pub fn remove_purchase(edit week: Week, id: Int) {
  if edit week.record is some(record) { record.bought.retain(it => it.id != id) }
}
