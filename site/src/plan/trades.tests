import ./helpers { accounts_of, list_for, week_of }
import ./inputs { read_week }

fn trade_for(week: Week) -> Trade? { best_trade(week, read_week(week), accounts_of(week)) }

test "a dinner is brought forward to use food before its date" {
  var week = week_of("1 bag spinach by Tue", ["1 onion", "1 lemon", "2 cups spinach"])
  trade = trade_for(week) else panic("no trade")
  expect (trade.first, trade.second) == (2, 3) and trade.spared.map(it => it.id) == ["spinach"]
  trade.accept(edit week)
  expect list_for(week) == ["lemons: 1", "onions: 1"] and trade_for(week) is none
}

test "a trade that loses as much as it saves isn't offered" {
  expect trade_for(week_of("1 egg by Mon\n1 onion by Mon", ["1 egg", "1 onion"])) is none
}

test "no dinner is moved to a night off" {
  expect trade_for(week_of("1 egg by Mon", ["", "1 egg"])) is none
}
