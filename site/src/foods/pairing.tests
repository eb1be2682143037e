fn id_of(text: Str) -> Text { food_named(split(text))?.id else "" }

test "different words for one food are paired" {
  expect id_of("Scallions") == "green onions" and id_of("spring onion") == "green onions"
  expect id_of("garbanzo beans") == "chickpeas"
  expect id_of("boneless skinless chicken thigh fillets") == "chicken thighs"
  expect id_of("extra-virgin olive oil") == "olive oil"
  expect id_of("freshly ground black pepper") == "black pepper"
  expect id_of("80/20 lean beef mince") == "ground beef"
  expect id_of("jalapeno") == "jalapeños"
  expect id_of("2% milk") == "milk"
}

test "foods that only sound alike are kept apart" {
  for (first, second) in [
    ("almond milk", "milk"), ("peanut butter", "butter"), ("garlic powder", "garlic"),
    ("dried basil", "basil"), ("fresh thyme", "thyme"), ("sweet potatoes", "potatoes"),
    ("ground chicken", "chicken"), ("diced tomatoes", "tomatoes"), ("cooked rice", "rice"),
    ("hot sauce", "sauce"), ("frozen spinach", "spinach"), ("dried chickpeas", "chickpeas"),
    ("dry mustard", "mustard"), ("hot dogs", "dogs"),
  ] {
    expect id_of(first) != id_of(second)
  }
}

test "an unknown food is paired with its own plural" {
  expect id_of("chopped tomatillos") == id_of("Tomatillo")
  expect food_named(split("chopped tomatillos"))?.name == "tomatillos"
  expect food_named(split("finely chopped")) is none
}

test "every name in foods.txt leads to its own food" {
  for entry in catalog.entries {
    for name in entry.names { expect id_of(name) == entry.food.id }
  }
}

test "every factor of a known food can be set against its package" {
  for entry in catalog.entries {
    measures = entry.food.measures
    package = measures.package else panic("no package")
    expect measures.weights.is_empty() or measures.measure(package.contents).basis == :gram
  }
}

fn is_raw_meat(text: Str) -> Bool {
  food = food_named(split(text)) else panic("no food in {text}")
  food.can_freeze() and food.keeps is some(days) and days <= 3
}

test "any cut of any animal spoils in a few days, and can be frozen" {
  for animal in ["chicken", "turkey", "duck", "beef", "veal", "lamb", "pork", "trout", "halibut"] {
    for cut in ["", "wings", "shoulder", "shanks", "fillets", "cutlets", "belly", "steaks"] {
      for lead in ["", "ground", "fresh", "Costco"] { expect is_raw_meat("{lead} {animal} {cut}") }
    }
  }

  for name in ["short ribs", "brisket", "scallops", "mussels", "raw tuna", "tuna fillets"] {
    expect is_raw_meat(name)
  }
}

test "what's only made from meat, or named after it, doesn't" {
  for name in [
    "chicken bouillon cubes", "turkey stock", "oyster sauce", "oyster mushrooms", "canned crab",
    "beef jerky", "steak seasoning", "duck eggs", "clam juice", "lamb's lettuce", "tuna",
  ] {
    expect not is_raw_meat(name)
  }
}
