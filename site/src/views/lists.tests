import test_tabs { css, open_tab }
import ../plan/helpers { week_of }
import ./browsing { kitchen_field, open_with }

with test_tabs

test "the margin says how each ingredient was read, and whether it's at home" {
  tab = open_with(week_of("1 bunch green onions\n2 eggs", []))
  tab.type("Ingredients", "2 scallions\n\n3 eggs\n1 cup rice\n4 cups")
  expect tab.texts(css(".recipe .margin")) == [
    "🌱 green onions 2 have",
    "",
    "🥚 eggs 3 top up",
    "🍚 rice 1 cup buy",
    "Can't read this, so it's left out",
  ]
  expect tab.texts(css(".tile small")) == ["Shopping day", "1 of 3 at home"]

  tab.type("How much to make", "half")
  expect tab.texts(css(".recipe .note"))[1] == "🥚 eggs 1½ have"
}

test "the margin gives a stated weight, or says that it's left out" {
  tab = open_with(week_of("4 chicken breasts (1 lb)", [
    "6 chicken thighs (about 3 lb)\n2 steaks (3 lb)",
  ]))
  expect tab.texts(css(".recipe .note"))
    == ["🍗 chicken thighs 3 lb buy", "🥩 steak buy", "3 lb is left out"]
  expect tab.texts(css(".kitchen .note")) == ["🍗 chicken breasts 1 lb by about Tue"]
}

test "the margin warns of a weight that the usual size, or the kitchen's, may not cover" {
  for (kitchen, notes) in [
    ("", "1 buy"),
    ("1 whole chicken (3 3/4 lb)", "1 have"),
    ("1 whole chicken (3 lb)", "have; 4 lb is left out"),
    ("2 whole chickens (6 lb)", "have; 4 lb is left out"),
  ] {
    tab = open_with(week_of(kitchen, ["1 whole chicken (4 lb)\n2 leeks (1 lb)"]))
    expect tab.texts(css(".recipe .note")).join("; ")
      == "🍗 whole chicken {notes}; 🌱 leeks buy; 1 lb is left out"
    tab.close()
  }
}

test "the kitchen's margin shows the amount that's counted on, as the recipe changes" {
  tab = open_with(week_of("6 chicken thighs (3 lb)", ["1 lb chicken thighs"]))
  expect tab.texts(css(".kitchen .note")) == ["🍗 chicken thighs 3 lb by about Tue"]
  tab.type("Ingredients", "2 chicken thighs")
  expect tab.texts(css(".kitchen .note")) == ["🍗 chicken thighs 6 by about Tue"]
}

test "the margin has each food of a sum, and names one that has no amount" {
  tab = open_with(week_of("1 stick butter", ["2 tbsp olive oil + 1 tbsp butter\n1 egg + salt"]))
  expect tab.texts(css(".recipe .note"))
    == ["🫒 olive oil buy", "🧈 butter have", "🥚 eggs buy", "“salt” is left out"]
}

test "the margin says how each thing in the kitchen was read" {
  tab = open_with(
    week_of(
      "half a bag of spinach by Tue\nsalmon\nmilk by 2/20\nham by soonish\nFreezer: 1 lb mince",
      [],
    )
  )
  expect tab.texts(css(".kitchen .note")) == [
    "🥬 spinach ½ bag by Tue", "🐟 salmon by about Tue", "🥛 milk past Feb 20",
    "Can't read the date, so it's left out", "🥩 ground beef 1 lb frozen",
  ]
}

test "each night has its own dinner, and they're all there after a reload" {
  tab = open_with(week_of("", ["1 egg"]))
  tab.click("Wednesday: add a dinner")
  expect tab.value("Ingredients") == ""
  tab.type("Dinner's name", "Soup")
  tab.type("Ingredients", "2 leeks")
  tab.reload()
  expect tab.value("Ingredients") == "1 egg"
  tab.click("Wednesday: Soup")
  expect tab.value("Ingredients") == "2 leeks"
}

test "moving a dinner past a use-by date means buying for it" {
  tab = open_with(week_of("2 eggs by Mon", ["2 eggs"]))
  expect tab.texts(css(".recipe .tag")) == ["have"]
  tab.press_in("Move Untitled dinner", "space")
  tab.press("right")
  tab.press("space")
  expect tab.is_visible("Tuesday: Untitled dinner")
  expect tab.texts(css(".recipe .tag")) == ["buy"]
}

test "the example can be cleared, and Undo takes back a run of typing at a time" {
  tab = open_tab("/")
  tab.click("Start my own week")
  expect tab.value(kitchen_field) == "" and not tab.is_visible("Start my own week")
  tab.type("Ingredients", "1")
  tab.type("Ingredients", "1 egg")
  tab.type(kitchen_field, "rice")
  tab.click("Undo")
  expect tab.value(kitchen_field) == "" and tab.value("Ingredients") == "1 egg"
  tab.click("Undo")
  expect tab.value("Ingredients") == ""
  tab.click("Undo")
  expect tab.value("Dinner's name") == "Lemon chicken and rice" and tab.is_disabled("Undo")
  tab.click("Redo")
  expect tab.value("Dinner's name") == ""
}

test "Undo doesn't erase what another tab wrote" {
  first = open_with(week_of("", []))
  second = open_tab("/")
  first.type("Ingredients", "1 egg")
  second.type(kitchen_field, "rice")
  expect first.value(kitchen_field) == "rice" and second.value("Ingredients") == "1 egg"
  expect first.is_disabled("Undo")
}

test "the margin shows what a line takes of an entry that has its count and weight" {
  tab = open_with(week_of("4 chicken breasts (1 lb)", ["4 chicken breasts (12 oz)"]))
  expect tab.texts(css(".recipe .note")) == ["🍗 chicken breasts 1 lb have"]
  tab.type("Ingredients", "5 chicken breasts (1 lb)")
  expect tab.texts(css(".recipe .note")) == ["🍗 chicken breasts 5 top up"]
}

test "a date from thawing, opening or cooking is marked as a guess" {
  kitchen = "ground beef, thawed Saturday, use by Jun 1\nhalf a can of tuna\ncooked rice"
  expect open_with(week_of(kitchen, [])).texts(css(".kitchen .tag"))
    == ["by about Mon", "by about Fri", "by about Thu"]
}

test "a phone's margin shows each amount, within its line" {
  tab = open_with(week_of("1 1/2 lb chicken thighs", ["2 tbsp lime juice"]))
  tab.resize(390, 800)
  expect tab.texts(css(".note .muted")) == ["2 tbsp", "1½ lb"]
  for pad in [".recipe", ".kitchen"] {
    (margin, amount) =
      (tab.bounding_box(css("{pad} .margin")), tab.bounding_box(css("{pad} .note .muted")))
    expect amount.width > 20.0 and amount.x + amount.width <= margin.x + margin.width
    expect amount.y + amount.height <= margin.y + margin.height
  }
}
