// A kitchen's list may name what has run out, as well as what there is.
import ./helpers { list_for, week_of }
import ./inputs { read_week }

const foods: List<Str> = ["salt", "olive oil", "sumac", "chicken thighs"]

fn held(kitchen: Str) -> List<Text> {
  read_week(week_of(kitchen, [])).supplies.map(it => it.food.name)
}

test "what the list says we're out of is bought" {
  kitchen = each("Need:\n12 eggs\nsalt", "Out of: eggs, salt", "out of eggs, salt")
  expect list_for(week_of(kitchen, ["2 eggs\nsalt to taste"]))
    == ["eggs: 1 carton of 12", "salt: 1 box (26 oz)"]
}

test "nothing that's said to be lacking is held, and all the rest is" {
  for lead in [
    "Out of", "We're out of", "ran out of", "All out of", "No", "no more", "We have no",
    "Don't have", "Need", "We need more", "Need to buy", "To buy", "Buy", "Shopping list",
    "Used up",
  ] {
    for food in foods {
      for lacking in [
        "{lead} {food}",
        "{lead} milk, {food}",
        "{lead} milk, eggs and {food}",
        "{lead}: milk, 2 lb {food}",
        "{lead}:\n12 eggs\n{food}",
      ] {
        expect held("1 lemon\n{lacking}\n\nrice") == ["lemons", "rice"]
      }

      expect held("{lead} {food}, some rice, 1 lemon") == ["rice", "lemons"]
      expect held("{lead}:\n{food}\nFridge\nlemons") == ["lemons"]
    }
  }

  for end in [
    "out", "all out", "ran out", "none left", "empty", "finished", "used up", "need more",
  ] {
    for food in foods {
      for lacking in ["{food} - {end}", "{food} ({end})", "{food}, {end}", "{food}: {end}"] {
        expect held("1 lemon, {lacking}\nrice").filter(it => it != "lemons") == ["rice"]
      }
    }
  }
}

test "what's only low, or has to be used, is still held" {
  for food in foods {
    for kitchen in [
      "{food}, almost out",
      "{food} - running out",
      "{food}, half empty",
      "{food} (nearly finished)",
      "Need to use up:\n{food}",
      "Use up:\n{food}",
      "Out of the freezer:\n{food}",
      "Almost out:\n{food}",
      "{food}, needs using",
    ] {
      expect held(kitchen) == [food]
    }
  }
}
