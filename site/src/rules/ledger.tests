const shop = Shop { package: 10, day: 0, keeps: 7, can_freeze: false }

fn purchases(ledger: Ledger) -> List<Source> {
  ledger.lots.map(lot => lot.source).filter(source => source != :kitchen)
}

test "two dinners share a lot, and the second buys what's missing" {
  needs = [Need { size: 6, day: 1 }, Need { size: 15, day: 2 }]
  ledger = draw_down([Stock { size: 8, use_by: no_date }], needs, shop)
  expect ledger.draws.map(draw => (draw.need, draw.lot, draw.size))
    == [(0, 0, 6), (1, 0, 2), (1, 1, 13)]
  expect purchases(ledger) == [:bought(2, 0)] and ledger.left == [0, 7]
}

test "food is good on its use-by day, and not on the next" {
  stock = [Stock { size: 9, use_by: 2 }]
  expect purchases(draw_down(stock, [Need { size: 1, day: 2 }], shop)).is_empty()
  expect draw_down(stock, [Need { size: 1, day: 3 }], shop).left == [9, 9]
}

test "what's left of one purchase goes to the next dinner" {
  needs = [Need { size: 4, day: 1 }, Need { size: 6, day: 5 }]
  expect purchases(draw_down([], needs, shop)) == [:bought(1, 0)]
}

test "food that wouldn't last is bought on the day, unless it can be frozen" {
  needs = [Need { size: 4, day: 2 }, Need { size: 4, day: 3 }]
  fresh = Shop { ..shop, keeps: 2 }
  expect purchases(draw_down([], needs, fresh)) == [:bought(1, 0), :bought(1, 3)]
  expect purchases(draw_down([], needs, Shop { ..fresh, can_freeze: true })) == [:bought(1, 0)]
}

type Small = Int where 1 <= it <= 12
type Night = Int where 0 <= it <= 6

// The needs from any night on can only be met by food that's still good that night. So no plan at
// all can be short by less than the worst such gap.
test "no other way of sharing out the food would buy less" (
  lots: List<(Small, Night)>,
  dinners: List<(Small, Night)>,
) {
  stock = lots.map(((size, use_by)) => Stock { size, use_by }).sorted_by(it => it.use_by)
  needs = dinners.map(((size, day)) => Need { size, day }).sorted_by(it => it.day)
  var gap = 0
  for night in 0..=6 {
    wanted = needs.filter(it => it.day >= night).sum(it => Int(it.size))
    gap = max(gap, wanted - stock.filter(it => it.use_by >= night).sum(it => Int(it.size)))
  }

  ledger = draw_down(stock, needs, shop)
  bought = ledger.lots[stock.size..].sum(lot => Int(lot.size))
  expect bought == gap.ceil_div(10) * 10
}

test "nothing is bought for a day that has passed, and it can't have what came later" {
  stock = [Stock { size: 9, use_by: 5, since: 2 }, Stock { size: 3, use_by: no_date }]
  needs = [Need { size: 4, day: 1 }, Need { size: 10, day: 2 }]
  ledger = draw_down(stock, needs, Shop { ..shop, day: 2 })
  expect ledger.draws.map(draw => (draw.need, draw.lot, draw.size))
    == [(0, 1, 3), (1, 0, 9), (1, 2, 1)]
  expect purchases(ledger) == [:bought(1, 2)]
}
