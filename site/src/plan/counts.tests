// What the plan makes of a line that gives both a count and a weight.
import ./helpers { list_for, spoils, week_of }

test "one chicken is bought to roast one, and nothing spoils" {
  week = week_of("", [
    "1 whole chicken (4 lb)\n2 large leeks (1 lb)\n1 large head cauliflower (about 2 1/2 lb)",
  ])
  expect list_for(week) == ["cauliflower: 1 head", "leeks: 2", "whole chicken: 1"]
  expect spoils(week).is_empty()
}

fn bought(line: Str) -> Text { list_for(week_of("", [line])).join("; ") }

test bought {
  "1 (4-pound) whole chicken"           => "whole chicken: 1"
  "1 whole chicken (3 1/2 to 4 pounds)" => "whole chicken: 1"
  "1 cauliflower (2 lb)"                => "cauliflower: 1 head"
  "6 chicken thighs (3 lb)"             => "chicken thighs: 2 packages (1½ lb each)"
  "4 salmon fillets (6 oz)"             => "salmon: 2 packages (12 oz each)"
  "14 scallions (8 oz)"                 => "green onions: 3 bunches"
  "2 lb onions"                         => "onions: 7"
}
