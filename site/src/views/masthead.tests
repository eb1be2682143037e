import test_tabs { css, wait }
import ../plan/helpers { on_friday, week_of, week_with_rice }
import ./browsing { go_to, kitchen_field, open_after, open_on_sunday, open_with, shop_for }

with test_tabs

test "once the week is over, what's left can be carried into the next" {
  tab = open_with(week_of("6 eggs by Mar 20\n2 onions", ["2 eggs\n2 Vidalia onions"]))
  go_to(tab, "Shop")
  tab.click("Yes, count the onions")
  expect not tab.is_visible("Start the next week")
  wait(6 * 24h)
  tab.click("Start the next week")
  tab.click("Carry over")
  expect tab.value(kitchen_field) == "Fridge\n4 eggs, by Mar 20" and tab.value("Ingredients") == ""
  expect tab.value("Shopping day") == "2027-03-07" and not tab.is_visible("Start the next week")

  tab.type("Ingredients", "1 Vidalia onion")
  expect tab.texts(css(".recipe .note b")) == ["onions"]
}

test "a person's own lists are only cleared once they've said so" {
  tab = open_with(week_of("6 eggs", []))
  for choice in ["Show the example", "Start with empty lists"] {
    tab.click("New week")
    tab.click(choice)
    tab.click("Cancel")
    expect tab.value(kitchen_field) == "6 eggs"
  }

  tab.click("New week")
  tab.click("Start with empty lists")
  tab.click("Clear them")
  expect tab.value(kitchen_field) == ""
  tab.click("Undo")
  expect tab.value(kitchen_field) == "6 eggs"
}

test "a weekday in the kitchen's list stays put as time passes, until it's counted from today" {
  tab = open_with(week_of("milk by Sun", []))
  tab.type("Shopping day", "2027-03-01")
  expect tab.texts(css(".kitchen .tag")) == ["past Feb 28"]
  tab.click("Count from today")
  expect tab.texts(css(".kitchen .tag")) == ["by Sun"] and not tab.is_visible("Count from today")
}

test "the next week begins with what was really bought, and with no record" {
  tab = open_on_sunday(week_of("", ["1 cup rice\n8 oz spaghetti"]))
  shop_for(tab, ["Rice: 1 bag (2 lb)"])
  wait(7 * 24h)
  tab.click("Start the next week")
  tab.click("Carry over")
  expect tab.value(kitchen_field) == "Cupboard\n25 oz rice"
  expect tab.count(css(".bought li")) == 0 and not tab.is_disabled("Shopping day")
  tab.click("Undo")
  expect tab.count(css(".bought li")) == 1
}

test "what stayed on the shopping list isn't carried over, even if it could be frozen" {
  tab = open_after(1, week_with_rice("", on_friday("2 slices bread\n4 slices bacon")))
  go_to(tab, "Shop")
  expect tab.texts(css(".shopping b")) == ["Bread", "Bacon"]
  tab.click("New week")
  tab.click("Carry over what's left")
  tab.click("Carry over")
  expect tab.value(kitchen_field) == "Cupboard\n1 bag rice"
}
