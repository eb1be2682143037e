import ./amounts { whole }

fn rice() -> Measures {
  var weights = Weights()
  weights[:cup] = 185_000
  Measures { weights, package: Package { contents: Amount.whole(2, :pound), container: :bag } }
}

test "thirds and spoonfuls add up to exactly a cup" {
  cup = rice().measure(Amount.whole(1, :cup))
  expect rice().measure(Amount { parts: whole / 3, unit: :cup }).size * 3 == cup.size
  expect rice().measure(Amount.whole(48, :teaspoon)) == cup
  expect rice().measure(Amount.whole(16, :tablespoon)) == cup
}

test "a cup becomes a weight by its factor" {
  cups = rice().measure(Amount.whole(2, :cup))
  expect cups.basis == :gram
  expect rice().express(cups.size, :gram).parts / whole == 370
}

test "with no factor, a cup stays a volume and a piece stays a piece" {
  expect Measures {}.measure(Amount.whole(1, :liter)).basis == :cup
  expect rice().measure(Amount.whole(1, :piece)).basis == :piece
}

test "half a bag is half of the usual bag, but a box is of no known size" {
  pound = rice().measure(Amount.whole(1, :pound))
  expect rice().measure(Amount { parts: whole / 2, unit: :bag }) == pound
  expect rice().measure(Amount { parts: whole / 2, unit: :package }) == pound
  expect rice().measure(Amount.whole(1, :box)).basis == :box
}

test "a package can't stand in for a cup's factor" {
  yogurt = Measures { package: Package { contents: Amount.whole(6, :ounce), container: :cup } }
  expect yogurt.measure(Amount.whole(1, :cup)).basis == :cup
}

test "an amount that's measured and expressed again is unchanged" (parts: u16, unit: Unit) {
  amount = Amount { parts, unit }
  expect rice().express(rice().measure(amount).size, unit) == amount
}

test "the largest amounts don't overflow" {
  tonnes = rice().measure(Amount.whole(3000, :bag))
  expect rice().express(tonnes.size, :pound) == Amount.whole(6000, :pound)
}
