import test_tabs { css, role, wait }
import ../plan/helpers { week_of, week_with_rice }
import ./browsing {
  go_to, kitchen_field, open_after, open_on_sunday, open_with, rows_in, shopping_rows,
}

with test_tabs

test "saying that there's enough takes a food off the list, until it's taken back" {
  tab = open_with(week_of("some rice\nsome milk", ["2 cups rice", "", "1 cup rice"]))
  expect tab.texts(css(".recipe .tag")) == ["check"]
  go_to(tab, "Shop")
  expect tab.texts(css(".decision h3")) == ["How much is left of the rice?"]
  expect tab.is_visible("Monday and Wednesday could use it.")
  expect shopping_rows(tab) == ["🍚 Rice 3 cups for Mon, Wed check first 1 bag (2 lb)"]

  tab.click("At least 3 cups of rice")
  expect shopping_rows(tab).is_empty()
    and tab.is_visible("There's nothing to ask. The list is ready.")
  tab.click("Take back “Rice: at least 3 cups left”")
  tab.click("None of the rice")
  expect shopping_rows(tab) == ["🍚 Rice 3 cups for Mon, Wed 1 bag (2 lb)"]
  expect tab.texts(css(".decided span")) == ["Rice: none left"]
}

test "a part-used bag is on the list until its question is answered" {
  tab = open_with(week_of("a bag of rice, not much left", ["4 cups rice"]))
  expect tab.texts(css(".note")) == ["🍚 rice 4 cups check", "🍚 rice"]
  go_to(tab, "Shop")
  expect shopping_rows(tab) == ["🍚 Rice 4 cups for Mon check first 1 bag (2 lb)"]
  tab.click("At least 4 cups of rice")
  expect shopping_rows(tab).is_empty()
}

test "a typed amount is counted, and one that can't be is refused with a reason" {
  tab = open_with(week_of("some rice", ["6 cups rice"]))
  go_to(tab, "Shop")
  expect tab.is_disabled("Save the amount of rice")
  for (typed, reason) in [
    ("a bit", "Give a sure amount"), ("maybe 2 cups", "Give a sure amount"),
    ("1 box", "no known way"),
  ] {
    tab.type("Amount of rice", typed)
    tab.press("enter")
    expect tab.has_text(role(:alert), reason)
  }

  // Half a bag is 454 g, or about 2.45 cups.
  tab.type("Amount of rice", "half")
  tab.press("enter")
  expect shopping_rows(tab) == ["🍚 Rice 3½ cups for Mon 1 bag (2 lb)"]
}

test "a substitute can be accepted, taken back, declined and offered again" {
  var week = week_of("a tub of Greek yogurt", ["1/2 cup sour cream"])
  week.dinners[1].title = "Tacos"
  tab = open_with(week)
  go_to(tab, "Shop")
  expect tab.is_visible("That's ½ cup in Monday's Tacos.")
  tab.click("Use the Greek yogurt")
  expect shopping_rows(tab).is_empty()

  tab.click("Take back “Monday: Greek yogurt instead of sour cream”")
  tab.click("Buy the sour cream")
  expect shopping_rows(tab) == ["🥣 Sour cream ½ cup for Mon 1 tub (8 oz)"]
  expect tab.count(css(".decision")) == 0
  tab.click("Take back “1 suggestion turned down”")
  expect tab.count(css(".decision")) == 1
}

test "a name that the page doesn't know can be paired, and unpaired" {
  tab = open_with(week_of("2 Vidalia onions", ["3 onions"]))
  go_to(tab, "Shop")
  expect tab.texts(css(".decision h3")) == ["Can your “vidalia onions” count as onions?"]
  tab.click("Yes, count the vidalia onions")
  expect shopping_rows(tab) == ["🧅 Onions 1 for Mon 1"]
  tab.click("Take back “Vidalia onions: counted as onions”")
  tab.click("No, leave the vidalia onions")
  expect shopping_rows(tab) == ["🧅 Onions 3 for Mon 3"] and tab.count(css(".decision")) == 0
}

test "two dinners can trade nights to use something up" {
  var week = week_of("1 bag spinach by Mon", ["1 onion", "2 cups spinach"])
  (week.dinners[1].title, week.dinners[2].title) = ("Soup", "Curry")
  tab = open_with(week)
  go_to(tab, "Shop")
  expect tab.texts(css(".decision h3")) == ["Cook Curry on Monday, and Soup on Tuesday?"]
  tab.click("Trade nights")
  expect shopping_rows(tab) == ["🧅 Onions 1 for Tue 1"]
  tab.click("Undo")
  tab.click("Keep the order")
  expect shopping_rows(tab).size == 2 and tab.count(css(".decision")) == 0
}

test "a trade calls a dinner with no title by the night that it has now" {
  var week = week_of("1 bag rice\n1 bag spinach, by Tue", ["1 cup rice", "", "2 cups spinach"])
  (title, name) = each(("", "Wednesday's dinner"), (" Curry ", "Curry"))
  week.dinners[3].title = title
  tab = open_with(week)
  go_to(tab, "Shop")
  expect tab.texts(css(".decision h3"))
    == ["Cook {name} on Monday, and Monday's dinner on Wednesday?"]
}

test "a double click doesn't answer the question that slides into place" {
  tab = open_with(week_of("some rice\nsome flour", ["2 cups rice\n2 cups flour"]))
  go_to(tab, "Shop")

  place = tab.bounding_box("At least 2 cups of rice")
  tab.double_click("At least 2 cups of rice")
  expect tab.bounding_box("At least 2 cups of flour").overlaps(place)
  expect tab.texts(css(".decided span")) == ["Rice: at least 2 cups left"]
}

test "an answer isn't carried over to a kitchen list that's begun afresh" {
  tab = open_with(week_of("some rice", ["2 cups rice"]))
  go_to(tab, "Shop")
  tab.click("At least 2 cups of rice")
  go_to(tab, "Paste")
  expect tab.texts(css(".recipe .tag")) == ["have"]
  tab.type(kitchen_field, "")
  tab.type(kitchen_field, "some rice")
  expect tab.texts(css(".recipe .tag")) == ["check"]
}

test "a dinner with no title is just that night's dinner" {
  tab = open_with(week_of("2 lemons", ["2 tbsp lime juice"]))
  go_to(tab, "Shop")
  expect tab.has_text(css(".decision p"), "in Monday's dinner.")
}

test "an answer doesn't pass to a like line when its own is deleted" {
  tab = open_on_sunday(week_of("1 bag rice\nsome ham, bought Thu\nsome ham", ["8 oz ham"]))
  go_to(tab, "Shop")
  tab.click(css(".decision:first-child button", text: "At least 8 oz"))
  expect shopping_rows(tab).is_empty()
  go_to(tab, "Paste")
  expect tab.texts(css(".kitchen .note"))[1..]
    == ["🍖 ham 8 oz+ by about Tue", "🍖 ham by about Fri"]
  tab.type(kitchen_field, "1 bag rice\nsome ham")
  expect tab.texts(css(".kitchen .note"))[1..] == ["🍖 ham by about Fri"]
  go_to(tab, "Shop")
  expect tab.is_visible("At least 8 oz of ham")
  expect shopping_rows(tab).size == 1 and shopping_rows(tab)[0].ends_with("1 package (8 oz)")
}

test "an answer stays on its line when that line's day of buying comes, with no edit to the text" {
  tab = open_after(0, week_with_rice("some ham, bought Mar 3\nsome ham", ["", "", "", "8 oz ham"]))
  go_to(tab, "Shop")
  expect tab.count(css(".decision")) == 2
  tab.click(css(".decision:first-child button", text: "At least 8 oz"))
  for first_ham in ["🍖 ham 8 oz+ by about Fri", "🍖 ham 8 oz+"] {
    go_to(tab, "Paste")
    expect tab.texts(css(".kitchen .note")) == ["🍚 rice 1 bag", first_ham, "🍖 ham by about Fri"]
    expect rows_in(tab).is_empty()
    wait(3 * 24h)
  }
}

test "a question returns when its dinner is tripled, and can be answered with just what was sure" {
  tab = open_on_sunday(week_with_rice("some flour", ["2 cups flour"]))
  go_to(tab, "Shop")
  tab.click("At least 2 cups of flour")
  expect shopping_rows(tab).is_empty()

  go_to(tab, "Paste")
  tab.type("How much to make", "Triple")
  go_to(tab, "Shop")
  expect tab.texts(css(".decision button")) == ["At least 6 cups", "Just 2 cups", "Save"]
  tab.click("Just 2 cups of the flour")
  expect tab.is_visible("There's nothing to ask. The list is ready.")
  expect shopping_rows(tab) == ["🌾 Flour 4 cups for Mon 1 bag (5 lb)"]
  expect tab.texts(css(".decided span")) == ["Flour: 2 cups left"]
}
