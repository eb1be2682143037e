import test_tabs { BrowserTab, css }
import ../plan/helpers { week_of, week_with_rice }
import ./browsing { go_to, open_after, open_on_sunday, open_with, shopping_rows }

with test_tabs

const dinners: List<Str> = [
  "2 cups rice\n3 eggs",
  "4 cups rice\n1 onion",
  "",
  "",
  "1 avocado\n1 onion",
]

test "the list has whole packages by aisle, and says what they're for" {
  tab = open_with(week_of("1 cup rice\n3 eggs", dinners))
  go_to(tab, "Shop")

  // Five cups of rice are 925 g, which is just over one bag.
  expect shopping_rows(tab) == [
    "🧅 Onions 2 for Tue, Fri 2",
    "🍚 Rice 5 cups for Mon, Tue 2 bags (2 lb each)",
    "🥑 Avocados 1 for Fri 1",
  ]

  tab.click("Copy")
  expect tab.copied()
    == "Fruit and vegetables\n- Onions: 2\n\nDry goods\n- Rice: 2 bags (2 lb each)\n\nBuy fresh on Friday\n- Avocados: 1"
}

test "a recipe's weight is beside what it counts" {
  tab = open_with(week_of("", [
    "1 whole chicken (4 lb)\n2 large leeks (1 lb)\n1 large head cauliflower (about 2 1/2 lb)",
  ]))
  go_to(tab, "Shop")
  expect shopping_rows(tab) == [
    "🥦 Cauliflower (2½ lb) 1 head for Mon 1 head",
    "🌱 Leeks (1 lb in all) 2 for Mon 2",
    "🍗 Whole chicken (4 lb) 1 for Mon 1",
  ]
}

test "a doubled dinner doubles the weights, and they're copied too" {
  var week = week_of("", ["1 pork tenderloin (1 1/2 lb)\n2 steaks (3 lb)"])
  week.dinners[1].batch = :double
  tab = open_with(week)
  go_to(tab, "Shop")
  expect shopping_rows(tab)
    == ["🍖 Pork tenderloin (3 lb in all) 2 for Mon 2", "🥩 Steak (6 lb in all) 4 for Mon 4"]

  tab.click("Copy")
  expect tab.copied()
    == "Meat and fish\n- Pork tenderloin: 2 (3 lb in all)\n- Steak: 4 (6 lb in all)"
}

test "a tick outlasts a reload, but not a rise in how much to buy" {
  tab = open_with(week_of("", ["1 onion\n1 egg"]))
  go_to(tab, "Shop")
  tab.click("Onions: 1")
  tab.reload()
  expect tab.is_checked("Onions: 1") and tab.is_visible("1 of 2 in the basket")

  go_to(tab, "Paste")
  tab.type("Ingredients", "2 onions\n1 egg")
  go_to(tab, "Shop")
  expect not tab.is_checked("Onions: 2") and tab.is_visible("0 of 2 in the basket")
}

test "a later shopping day moves the dinners, but not the use-by dates" {
  tab = open_with(week_of("2 eggs by Mon", ["2 eggs"]))
  go_to(tab, "Shop")
  expect tab.is_visible("Nothing to buy. The kitchen covers it all.")
  tab.type("Shopping day", "2027-03-01")
  expect shopping_rows(tab) == ["🥚 Eggs 2 for Tue 1 carton of 12"]
}

test "an empty week says what to do" {
  tab = open_with(week_of("", []))
  go_to(tab, "Shop")
  expect tab.has_text(css(".shopping"), "Paste a dinner's ingredients in step 1")
}

test "a line that couldn't be read is named on the list" {
  tab = open_with(week_of("", ["1 onion", "1 egg\n\n3 cloves"]))
  go_to(tab, "Shop")
  expect tab.texts(css(".shopping .alert"))
    == ["“3 cloves” in Tuesday's dinner couldn't be read, so it isn't on this list."]
}

test "a skipped dinner's unread line isn't named, until the mark is taken back" {
  warning = "“5000 eggs” in Monday's dinner couldn't be read, so it isn't on this list."
  tab = open_after(0, week_with_rice("", ["1 cup rice\n5000 eggs"]))
  expect warnings_in(tab) == [warning]
  go_to(tab, "Paste")
  tab.click("Skipped")
  expect warnings_in(tab).is_empty()
  go_to(tab, "Paste")
  tab.click("Take back “skipped”")
  expect warnings_in(tab) == [warning]
}

fn warnings_in(tab: BrowserTab) -> List<Text> {
  go_to(tab, "Shop")
  tab.texts(css(".shopping .alert"))
}

test "one amount that's refused keeps every ticked row from being recorded" {
  tab = open_on_sunday(week_with_rice("", ["2 eggs\n1 onion"]))
  go_to(tab, "Shop")
  tab.click("Eggs: 1 carton of 12")
  tab.click("Onions: 1")
  tab.type("What you got of the eggs", "some")
  tab.click("Done shopping")
  expect tab.is_visible("Correct what you got of the eggs first.")
  expect tab.texts(css(".shopping b")) == ["Onions", "Eggs"]
  go_to(tab, "Paste")
  expect tab.count(css(".bought li")) == 0
}
