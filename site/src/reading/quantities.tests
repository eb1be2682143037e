import ./words { split }

fn read(line: Str) -> Text {
  (found, rest) = take_quantity(split(line))
  quantity = found else return "none"
  (least, most) = (decimal(quantity.least), decimal(quantity.most))
  range = if least == most { most } else { "{least} to {most}" }
  "{range} {quantity.most.unit.name}: {rest.join(" ")}"
}

fn decimal(amount: Amount) -> Text {
  (F64(amount.parts) / F64(whole)).to_fixed(2).without_trailing_zeros()
}

test "numbers are read in all the ways that cooks write them" {
  for line in ["1 1/2 cups", "1½ c.", "1-1/2 cups", "1.5 cups", "1,5 cups", "one and a half cups"] {
    expect read("{line} rice") == "1.5 cup: rice"
  }

  expect read("1,000 g flour") == "1000 gram: flour"
  expect read("half a bag of spinach") == "0.5 bag: of spinach"
  expect read("three quarters of a jar salsa") == "0.75 jar: salsa"
  expect read("half a dozen eggs") == "6 piece: eggs"
  expect read("a dozen eggs") == "12 piece: eggs"
  expect read("a couple of limes") == "2 piece: of limes"
  expect read("an onion") == "1 piece: onion"
  expect read("2 to 3 large cloves garlic") == "2 to 3 clove: garlic"
}

test "a container's size is multiplied out" {
  for line in ["2 (15 oz) cans", "2 15-ounce cans", "2 cans (15 oz each)", "2 x 15oz tins"] {
    expect read("{line} beans") == "30 ounce: beans"
  }

  expect read("1 can tomatoes (28 oz)") == "28 ounce: tomatoes ( 28 oz )"
  expect read("2 cans tomatoes (800 g)") == "2 can: tomatoes ( 800 g )"
  expect read("4 (6 oz) salmon fillets") == "24 ounce: salmon fillets"
  expect take_quantity(split("400g tin tomatoes")).0?.package?.container == :can
}

test "a second measure is added, unless it only restates the first" {
  expect read("1 lb 4 oz beef") == "20 ounce: beef"
  expect read("1 cup plus 2 tbsp flour") == "18 tablespoon: flour"
  expect read("1 cup (240 ml) milk") == "1 cup: milk"
  expect read("200g/7oz feta") == "200 gram: feta"
  expect read("8 fl oz cream") == "8 fluid_ounce: cream"
}

test "the amount can come after the food" {
  expect read("rice - about 2 cups") == "2 cup: rice - about"
  expect read("eggs x6") == "6 piece: eggs"
  expect read("juice of half a lemon") == "0.5 piece: juice of lemon"
}

test "vague words and numbers in names aren't amounts" {
  for line in ["a few carrots", "2% milk", "80/20 beef", "half and half", "cheese for a topping"] {
    expect read(line) == "none"
  }
}

test "no line makes reading an amount panic" (line: Text) { _ = read(line) }

test "a huge amount is read, but not believed" {
  for line in [
    "101 kg",
    "99999999999999999999 gallons",
    "999999 (999999 gallon) cans",
    "1000 x 999999 gallons",
  ] {
    expect take_quantity(split(line)).0 is some(quantity) and not is_believable(quantity.most)
  }
}

type Few = Int where 1 <= it <= 6
type Ounces = Int where 13 <= it <= 32

test "so many cans of a size come to their product, however the two are parted" (
  count: Few,
  size: Ounces,
) {
  for gap in [" ", " x ", "-", " - ", "–"] {
    for can in [" oz cans", "-ounce can", " oz. jars"] {
      expect read("{count}{gap}{size}{can} beans") == "{count * size} ounce: beans"
    }
  }

  // A can's size may be a range, and so may a weight with no can.
  expect read("{size}-{size + count} oz can beans") == "{size} to {size + count} ounce: beans"
  expect read("{count}-{size} oz beans") == "{count} to {size} ounce: beans"
}

test "a size of up to twice the first number is the end of a range" {
  expect read("5-10 lb bag rice") == "5 to 10 pound: rice"
  expect read("6-12 oz bag rice") == "6 to 12 ounce: rice"
}

test "a pack of so many is that many pieces, and so many packs are packages" (size: Ounces) {
  for pack in ["{size} pack", "{size}-pack", "{size}pk", "a {size} pack", "one {size}-pack"] {
    expect read("{pack} eggs") == "{size} piece: eggs"
  }

  expect read("2 {size}-packs eggs") == "{2 * size} piece: eggs"
  expect read("{size} packs eggs") == "{size} package: eggs"
  expect read("1 pack eggs") == "1 package: eggs"
  expect read("half a pack eggs") == "0.5 package: eggs"
}

test "a later amount is a container's size only if it isn't a part or a stand-in" (count: Few) {
  for unit in ["tbsp", "cups", "oz"] {
    for rest in [
      ", {count} {unit} liquid reserved",
      " (reserve {count} {unit})",
      ", {count} {unit} set aside",
      ", reserving {count} {unit} of the juice",
      " or {count} {unit} homemade",
      " (or about {count} {unit})",
    ] {
      expect read("1 can beans{rest}").starts_with("1 can:")
    }

    for rest in [" ({count} {unit})", ", about {count} {unit}, drained", " ({count} {unit} Goya)"] {
      expect read("1 can beans{rest}").cut(':').0 == read("{count} {unit}").cut(':').0
    }
  }
}
