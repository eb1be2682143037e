fn tidied(hundredths: Size, unit: Unit, rounding: Rounding = :nearest) -> Text {
  describe(tidy(Amount { parts: hundredths * whole / 100, unit }, rounding: rounding))
}

test "amounts move to the unit that a cook would use" {
  expect tidied(7200, :teaspoon) == "1½ cups"
  expect tidied(1600, :teaspoon) == "⅓ cup"
  expect tidied(400, :teaspoon) == "4 tsp"
  expect tidied(19, :cup) == "3 tbsp"
  expect tidied(2400, :ounce) == "1½ lb"
  expect tidied(50, :pound) == "8 oz"
  expect tidied(125_000, :gram) == "1.25 kg"
  expect tidied(50, :piece) == "½"
  expect tidied(200, :loaf) == "2 loaves"
}

test "rounding goes the way that it's asked to" {
  expect tidied(110, :cup) == "1 cup"
  expect tidied(110, :cup, rounding: :up) == "1¼ cups"
  expect tidied(199, :cup, rounding: :down) == "1¾ cups"
}

test "rounding up never gives less, and rounding down never more" (parts: u32, unit: Unit) {
  amount = Amount { parts, unit }
  expect tidy(amount, rounding: :down).size() <= amount.size()
  expect tidy(amount, rounding: :up).size() >= amount.size()
}
