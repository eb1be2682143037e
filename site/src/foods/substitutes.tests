import ../rules/amounts { Unit }
import ../rules/wording { describe }
import ./catalog

fn food(id: Str) -> Food { catalog.with_id(id) else panic("{id} isn't in foods.txt") }

fn replaced(count: Size, unit: Unit, wanted: Str, other: Str) -> Text? {
  replacement_amount(Amount.whole(count, unit), food(wanted), food(other)).map(describe)
}

test "every food here is in foods.txt" {
  for id in groups.flatten() + concentrated.flat_map(pair => [pair.0, pair.1]) {
    expect catalog.with_id(id) is not none
  }
}

test "a stand-in is measured to do the same job" {
  expect replaced(1, :cup, "sour cream", "yogurt") == "1 cup"
  expect replaced(2, :piece, "chicken breasts", "chicken thighs") == "4"
  expect replaced(1, :can, "black beans", "pinto beans") == "1 can"
  expect replaced(8, :piece, "corn tortillas", "flour tortillas") == "8"
  expect replaced(1, :tablespoon, "fresh thyme", "dried thyme") == "1 tsp"
  expect replaced(1, :bag, "spaghetti", "linguine") is none
}

test "dried herbs stand in for fresh, and not the other way round" {
  expect can_replace(food("fresh basil"), food("dried basil"))
  expect not can_replace(food("dried basil"), food("fresh basil"))
}
