// These are the US measures, in thousandths of a gram or of a milliliter.
const standards: List<(Unit, Int)> = [
  (:gram, 1000), (:kilogram, 1_000_000), (:ounce, 28_350), (:pound, 453_592), (:milliliter, 1000),
  (:liter, 1_000_000), (:teaspoon, 4929), (:tablespoon, 14_787), (:fluid_ounce, 29_574),
  (:cup, 236_588), (:pint, 473_176), (:quart, 946_353), (:gallon, 3_785_412),
]

test "every weight and volume is within one part in 10,000 of the standard" {
  expect standards.map(it => it.0) == Unit.all.filter(unit => not unit.is_counted())
  for (unit, size) in standards { expect (unit.size() - size).abs() <= size / 10_000 }
}

test "only weights share a basis with grams, and only volumes with cups" (unit: Unit) {
  expect (unit.basis() == :gram) == (unit.kind == :weight)
  expect (unit.basis() == :cup) == (unit.kind == :volume)
}
