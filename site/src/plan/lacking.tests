// A kitchen's list may name what has run out, as well as what there is.
import ./helpers { list_for, week_of }
import ./inputs { read_week }

test "what the list says we're out of is bought" {
  kitchen = each("Need:\n12 eggs\nsalt", "Out of: eggs, salt", "out of eggs, salt")
  expect list_for(week_of(kitchen, ["2 eggs\nsalt to taste"]))
    == ["eggs: 1 carton of 12", "salt: 1 box (26 oz)"]
}
