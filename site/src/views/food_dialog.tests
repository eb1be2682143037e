import test_tabs { css, role }
import ../plan/helpers { week_of }
import ./browsing { go_to, open_with, shopping_rows }

with test_tabs

test "giving a factor lets a weight be set against spoonfuls" {
  tab = open_with(week_of("20 g sumac", ["2 tbsp sumac"]))
  tab.click(css(".recipe .note"))
  tab.type("Grams in 1 cup", "240")
  tab.type("Size", "4 g")
  tab.type("Comes in", "jar")
  tab.click("Save")
  go_to(tab, "Shop")

  // Two tablespoons are 30 g, so the kitchen is 10 g short.
  expect shopping_rows(tab) == ["🍽️ Sumac 2 tsp for Mon 3 jars (4 g each)"]
  expect tab.count(css(".decision")) == 0
}

test "a package's size can be changed from the list, and put back" {
  tab = open_with(week_of("", ["7 eggs"]))
  go_to(tab, "Shop")
  tab.click("Package size for eggs")
  expect tab.value("Size") == "12" and tab.value("Grams in 1 piece") == "50"
  tab.type("Size", "6")
  tab.click("Save")
  expect shopping_rows(tab) == ["🥚 Eggs 7 for Mon 2 cartons of 6"]
  tab.click("Package size for eggs")
  tab.click("Use the usual")
  expect shopping_rows(tab) == ["🥚 Eggs 7 for Mon 1 carton of 12"]
}

test "a form with a slip in it, or that's closed half filled, changes nothing" {
  tab = open_with(week_of("", ["7 eggs"]))
  tab.click(css(".recipe .note"))
  for size in ["0", "big", "1 box"] {
    tab.type("Size", size)
    tab.click("Save")
    expect tab.has_text(role(:alert), "Give the size")
  }

  tab.type("Size", "6")
  for grams in ["0", "-5", "2 oz"] {
    tab.type("Grams in 1 cup", grams)
    tab.click("Save")
    expect tab.has_text(role(:alert), "Give the grams in 1 cup")
  }

  tab.click("Close")
  expect tab.is_disabled("Undo")
}

test "one wording can be read as another food, without changing the others" {
  tab = open_with(week_of("1 lb chicken", ["1 lb chicken thighs\n1 lb chicken breasts"]))
  expect tab.texts(css(".recipe .tag")) == ["buy", "have"]
  tab.click(css(".kitchen .note"))
  tab.type("Read it as another food", "thigh")
  tab.press("enter")
  expect tab.has_text(role(:dialog), "“chicken” is read as chicken thighs.")
  expect tab.value("Grams in 1 piece") == "113"
  tab.click("Close")
  expect tab.texts(css(".recipe .tag")) == ["have", "buy"]

  tab.click(css(".kitchen .note"))
  tab.click("Unpair")
  tab.click("Close")
  expect tab.texts(css(".recipe .tag")) == ["buy", "have"]
}
