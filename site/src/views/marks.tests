import test_tabs { css, open_blank_tab, wait }
import ../plan/helpers { week_of }
import ./browsing {
  go_to, kitchen_field, move_dinner, open_on_sunday, reminders_in, shop_for, shopping_rows,
  spoiling_in, sunday_zone,
}

with test_tabs

test "beef that's put off until Thursday spoils, and more is bought on Monday" {
  tab = open_on_sunday(week_of("", ["1 lb ground beef\n1 cup rice"]))
  shop_for(tab, ["Ground beef: 1 package (1 lb)"])
  wait(24h)
  move_dinner(tab, "Untitled dinner", 3)
  for _ in 0..2 {
    expect spoiling_in(tab) == ["Tue: Ground beef: 1 lb"]
    expect reminders_in(tab) == [
      "Mon: Freeze 1 lb of ground beef when you get home",
      "Wed: Move 1 lb of ground beef from the freezer to the fridge",
    ]

    go_to(tab, "Shop")
    expect tab.has_text(css(".shopping header"), "Monday")
    expect shopping_rows(tab)
      == ["🥩 Ground beef 1 lb for Thu 1 package (1 lb)", "🍚 Rice 1 cup for Thu 1 bag (2 lb)"]
    tab.reload()
  }
}

test "a cooked dinner is fixed until the mark is taken back or undone" {
  tab = open_on_sunday(week_of("6 eggs", ["4 eggs", "", "2 eggs"]))
  expect not tab.is_visible("Skipped")
  shop_for(tab, [])
  go_to(tab, "Paste")
  expect tab.is_disabled("Cooked")
  wait(24h)
  tab.click("Cooked")
  expect tab.texts(css(".recipe .note")) == ["🥚 eggs 4"]
  expect tab.texts(css(".tile small")) == ["Shopping day", "Cooked", "1 of 1 at home"]
  expect tab.attribute("Ingredients", "readonly") is not none
    and tab.is_disabled("How much to make")

  tab.type(kitchen_field, "6 eggs\n4 eggs, by Tuesday")
  expect spoiling_in(tab) == ["Tue: Eggs: 4"]
  go_to(tab, "Paste")
  tab.click("Take back “cooked”")
  expect tab.attribute("Ingredients", "readonly") is none and spoiling_in(tab).is_empty()
  tab.click("Undo")
  expect spoiling_in(tab) == ["Tue: Eggs: 4"]
}

test "a past dinner is asked about, and can be skipped and moved, but none goes in the past" {
  var week = week_of("1 lb spaghetti", ["12 oz spaghetti", "", "", "12 oz spaghetti"])
  week.dinners[4].title = "Pesto"
  tab = open_on_sunday(week)
  shop_for(tab, [])
  wait(24h)
  expect not tab.is_visible("Did you cook Monday's dinner?")
  wait(24h)
  expect tab.is_visible("Did you cook Monday's dinner?")
  expect tab.has_text(css(".shopping header"), "Tuesday") and shopping_rows(tab).size == 1
  tab.click("Skipped on Monday")
  expect shopping_rows(tab).is_empty() and not tab.is_visible("Did you cook Monday's dinner?")

  move_dinner(tab, "Pesto", -4)
  expect tab.is_visible("That would put a dinner in the past.")
  expect tab.texts(css(".recipe .note")) == ["🍝 spaghetti 12 oz"]
  move_dinner(tab, "Untitled dinner", 5)
  expect tab.is_visible("Thursday: Pesto") and tab.is_visible("Saturday: Untitled dinner")
  go_to(tab, "Shop")
  expect shopping_rows(tab) == ["🍝 Spaghetti 8 oz for Sat 1 box (1 lb)"]
}

test "a past dinner's margin says what it lacked" {
  tab = open_on_sunday(week_of("1 egg\n1 onion", ["2 eggs\n1 onion"]))
  shop_for(tab, [])
  wait(48h)
  go_to(tab, "Paste")
  expect tab.texts(css(".recipe .tag")) == ["lacked", "have"]
}

test "no offer involves a cooked dinner, and its substitute can't be taken back" {
  tab = open_on_sunday(week_of("2 lemons", ["2 tbsp lime juice"]))
  shop_for(tab, [])
  wait(24h)
  is_accepted = each(false, true)
  if is_accepted { tab.click("Use the lemons") }
  expect tab.count(css(".decision, .decided li")) == 1
  go_to(tab, "Paste")
  tab.click("Cooked")
  go_to(tab, "Shop")
  expect tab.count(css(".decision, .decided li")) == 0 and shopping_rows(tab).is_empty()
}

test "two tabs add to one record" {
  first = open_on_sunday(week_of("", ["1 onion", "1 lemon"]))
  second = open_blank_tab()
  second.set_time_zone(sunday_zone)
  second.visit("/")
  shop_for(first, ["Onions: 1"])
  second.click("Skipped")
  shop_for(first, ["Lemons: 1"])
  expect second.texts(css(".bought b")) == ["Onions: 1", "Lemons: 1"]
  go_to(first, "Paste")
  expect first.is_visible("This is skipped, and takes nothing.")
}
