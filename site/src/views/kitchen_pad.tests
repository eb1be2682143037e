import test_tabs { BrowserTab, css, wait }
import ../plan/helpers { on_friday, week_of, week_with_rice }
import ./browsing {
  go_to, kitchen_field, move_dinner, open_after, open_on_sunday, rows_in, shopping_rows,
  spoiling_in,
}

with test_tabs

const beef_on_thursday: List<Str> = ["", "", "", "1 lb ground beef"]
const chicken = "1 bag rice\n1 lb chicken thighs, use by Tue"

fn add_line_after(days: Int, line: Str, dinners: [Str]) -> BrowserTab {
  tab = open_after(days, week_of("1 bag rice", dinners))
  tab.type(kitchen_field, "1 bag rice\n{line}")
  tab
}

test "after the shopping, spoiled chicken can't be counted from today" {
  tab = open_after(3, week_of(chicken, ["1 lb chicken thighs"]))
  tab.click("Skipped on Monday")
  move_dinner(tab, "Untitled dinner", 4)
  expect not tab.is_visible("Count from today")
  expect tab.texts(css(".kitchen .tag")) == ["past Tuesday"]
  expect tab.texts(css(".kitchen header small"))
    == ["Days count from Sun, Feb 28. For food bought since, add “bought Mar 3”."]
  expect rows_in(tab) == ["🍗 Chicken thighs 1 lb for Fri 1 package (1½ lb)"]
}

test "before the shopping, the list can still be counted from today" {
  tab = open_on_sunday(week_of(chicken, ["1 lb chicken thighs"]))
  wait(3 * 24h)
  expect tab.texts(css(".kitchen header small"))
    == ["Days count from Sun, Feb 28. Count from today"]
}

test "a list that's begun in an empty kitchen counts from that day" {
  tab = open_after(3, week_of("", []))
  tab.type(kitchen_field, each("1 lb ground beef", "1 lb chicken thighs"))
  expect tab.texts(css(".kitchen .tag")) == ["by about Fri"]
  expect tab.texts(css(".kitchen header small")) == ["Days count from Wed, Mar 3."]
}

test "beef that's added with the day it was bought keeps from that day" {
  tab = add_line_after(3, "1 lb ground beef, bought {each("Mar 3", "3/3")}", beef_on_thursday)
  for _ in 0..2 {
    go_to(tab, "Paste")
    expect tab.texts(css(".kitchen .tag")) == ["by about Fri"]
    expect rows_in(tab).is_empty() and spoiling_in(tab).is_empty()

    // The first column is the food's, so Wednesday's is the fifth.
    expect tab.count(css(".drawdown td:nth-child(-n + 4) .level")) == 0
    expect tab.count(css(".drawdown td:nth-child(5) .level .rest")) == 1
    wait(12h)
    tab.reload()
  }

  move_dinner(tab, "Untitled dinner", 2)
  expect rows_in(tab) == ["🥩 Ground beef 1 lb for Sat 1 package (1 lb)"]
  expect spoiling_in(tab) == ["Fri: Ground beef: 1 lb"]
}

test "beef that's added with no day that can be believed counts from when the list was begun" {
  said = each("", ", bought today", ", bought Mar 5")
  tab = add_line_after(3, "1 lb ground beef{said}", beef_on_thursday)
  expect tab.texts(css(".kitchen .tag")) == ["past Tuesday"]
  expect rows_in(tab) == ["🥩 Ground beef 1 lb for Thu 1 package (1 lb)"]
}

test "beef that's added with the day it was bought still keeps to its own use-by date" {
  tab = add_line_after(3, "1 lb ground beef, bought Mar 3, use by Wed", beef_on_thursday)
  expect spoiling_in(tab) == ["Wed: Ground beef: 1 lb"]
  expect rows_in(tab) == ["🥩 Ground beef 1 lb for Thu 1 package (1 lb)"]
}

test "eggs that were bought on Wednesday aren't given to Monday's dinner" {
  tab = add_line_after(3, "4 eggs, bought Mar 3", ["2 eggs", "", "", "4 eggs"])
  for (dinner, standing) in [("Monday", "lacked"), ("Thursday", "have")] {
    tab.click("{dinner}: Untitled dinner")
    expect tab.texts(css(".recipe .tag")) == [standing]
  }

  expect rows_in(tab).is_empty()

  go_to(tab, "Paste")
  tab.type(kitchen_field, "1 bag rice\n4 eggs")
  expect rows_in(tab) == ["🥚 Eggs 2 for Thu 1 carton of 12"]

  go_to(tab, "Paste")
  tab.type(kitchen_field, "1 bag rice\nsome eggs, bought Mar 3")
  go_to(tab, "Shop")
  expect tab.is_visible("Thursday could use it.")
  tab.click("At least 4 of eggs")
  expect shopping_rows(tab).is_empty()
}

test "spinach that was bought on Friday is carried into the next week" {
  tab = add_line_after(5, "1 bag spinach, bought Mar 5", [])
  expect spoiling_in(tab).is_empty()
  wait(48h)
  tab.click("Start the next week")
  tab.click("Carry over")
  expect tab.value(kitchen_field) == "Fridge\n1 bag spinach, bought Mar 5\n\nCupboard\n1 bag rice"
  expect tab.texts(css(".kitchen .tag")) == ["by about Wed"]
}

const beef = "1 lb ground beef"
const beef_on_saturday: List<Str> = ["", "", "", "", "", beef]

test "beef that's from the freezer, or in a freezer bag, is where its heading says" {
  line = each("{beef}, from the freezer", "{beef} in a freezer bag")
  tab = open_on_sunday(week_with_rice("Fridge\n{line}", beef_on_saturday))
  expect tab.texts(css(".kitchen .tag")) == ["by about Tue"]
  expect rows_in(tab) == ["🥩 Ground beef 1 lb for Sat 1 package (1 lb)"]
  expect spoiling_in(tab) == ["Tue: Ground beef: 1 lb"]

  go_to(tab, "Paste")
  tab.type(kitchen_field, "1 bag rice\nFreezer\n{line}")
  expect tab.texts(css(".kitchen .tag")) == ["frozen"] and rows_in(tab).is_empty()
}

test "beef that's said to be in the freezer is frozen, even under the fridge" {
  tab = open_on_sunday(
    week_with_rice("Fridge\n{beef}{each(", in the freezer", " (freezer)")}", beef_on_saturday)
  )
  expect tab.texts(css(".kitchen .tag")) == ["frozen"] and rows_in(tab).is_empty()
}

const beef_for_tuesday = "🥩 Ground beef 1 lb for Tue 1 package (1 lb)"

fn expect_left_out(line: Str, dinners: [Str], row: Str) {
  tab = open_on_sunday(week_with_rice(line, dinners))
  expect tab.texts(css(".kitchen .note"))
    == ["🍚 rice 1 bag", "Can't read the date, so it's left out"]
  expect rows_in(tab) == [row] and tab.is_visible("There's nothing to ask. The list is ready.")
}

test "beef whose day of buying can't be read is left out" {
  said = each("last weekend", "2-20", "in January")
  expect_left_out("{beef}, bought {said}", ["", beef], beef_for_tuesday)
}

test "ham that was bought a couple of weeks ago is left out" {
  row = "🍖 Ham 8 oz for Fri 1 package (8 oz)"
  expect_left_out("1 lb ham, bought a couple of weeks ago", on_friday("8 oz ham"), row)
}

test "salsa that was opened in January is left out" {
  row = "🍅 Salsa 1 cup for Mon 1 jar (16 oz)"
  expect_left_out("1 jar salsa, opened in January", ["1 cup salsa"], row)
}

test "food isn't left out if its unread day makes no difference, or the words aren't about time" {
  lines = each(
    "{beef}, bought at Costco",
    "{beef}, use by Tue, bought last weekend",
    "Freezer\n{beef}, bought in January",
  )
  tab = open_on_sunday(week_with_rice("2 lb flour, bought in January\n{lines}", [
    "",
    "{beef}\n1 lb flour",
  ]))
  expect rows_in(tab).is_empty()
}

test "the weekday of its day of buying doesn't make spoiled beef good" {
  tab = open_on_sunday(week_with_rice("{beef}, bought Feb 20 (Saturday)", beef_on_saturday))
  expect tab.texts(css(".kitchen .tag")) == ["past Feb 22"]
  expect rows_in(tab) == ["🥩 Ground beef 1 lb for Sat 1 package (1 lb)"]
}

test "no weekday after a day of buying lengthens beef's life, though a use-by date does" {
  tab = open_on_sunday(week_with_rice("", []))
  for (said, tag) in [
    ("bought yesterday (Saturday)", "by about Mon"),
    ("bought today (Sunday)", "by about Tue"),
    ("bought last week on Thursday", "past Feb 23"),
    ("bought Feb 27, use by Thu", "by Thu"),
  ] {
    tab.type(kitchen_field, "1 bag rice\n{beef}, {said}")
    expect tab.texts(css(".kitchen .tag")) == [tag]
  }
}

test "the margin says why each line is left out, and what it lists is bought" {
  tab = open_on_sunday(week_with_rice("out of salt\n5000 eggs\n2 cups", ["2 eggs\n1 tsp salt"]))
  expect tab.texts(css(".kitchen .note"))
    == ["🍚 rice 1 bag", "None left", "Too much, so it's left out", "Which food? It's left out"]
  expect rows_in(tab) == ["🥚 Eggs 2 for Mon 1 carton of 12", "🧂 Salt 1 tsp for Mon 1 box (26 oz)"]
}
