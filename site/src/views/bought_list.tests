import test_tabs { BrowserTab, css, role, wait }
import ../plan/helpers { week_of }
import ./browsing {
  go_to, kitchen_field, open_on_sunday, reminders_in, shop_for, shopping_rows, spoiling_in,
}

with test_tabs

const thighs: List<Str> = ["1 lb chicken thighs", "", "", "", "1 lb chicken thighs"]
const two_packages = "Chicken thighs: 2 packages (1½ lb each)"
const got = "What you got of the chicken thighs"

test "what's ticked is shown with the kitchen, and the rest stays on the list" {
  tab = open_on_sunday(week_of("", ["1 lb ground beef\n1 cup rice"]))
  expect not tab.is_disabled("Shopping day")
  shop_for(tab, ["Ground beef: 1 package (1 lb)"])
  expect shopping_rows(tab) == ["🍚 Rice 1 cup for Mon 1 bag (2 lb)"]
    and tab.is_disabled("Shopping day")
  go_to(tab, "Paste")
  tab.reload()
  expect tab.texts(css(".bought li div"))
    == ["Ground beef: 1 package (1 lb) bought Sun by about Tue"]
  expect tab.value(kitchen_field) == "" and tab.count(css(".kitchen .note")) == 0

  wait(24h)
  go_to(tab, "Shop")
  expect tab.has_text(css(".shopping header"), "Monday")
  shop_for(tab, ["Rice: 1 bag (2 lb)"])
  expect tab.is_visible("Nothing to buy for the rest of the week.")
  go_to(tab, "Paste")
  expect tab.texts(css(".bought li div"))[1] == "Rice: 1 bag (2 lb) bought Mon"
}

test "a typed amount is refused or recorded, and Undo brings back the ticked row" {
  tab = open_on_sunday(week_of("", thighs))
  go_to(tab, "Shop")
  tab.click(two_packages)
  tab.type(got, "2 cups")
  tab.click("Done shopping")
  expect tab.has_text(css(".got p"), "no known way to convert")
  expect tab.is_checked(two_packages) and not tab.is_disabled("Shopping day")

  tab.type(got, "1 1/2 lb")
  tab.click("Done shopping")
  expect shopping_rows(tab) == ["🍗 Chicken thighs 8 oz for Fri 1 package (1½ lb)"]
  tab.click("Undo")
  expect tab.is_checked(two_packages) and tab.value(got) == "1 1/2 lb"
}

test "the frozen part and the spare part each follow the week" {
  tab = open_on_sunday(week_of("", thighs))
  shop_for(tab, [two_packages])
  thaw = "Thu: Move 1 lb of chicken thighs from the freezer to the fridge"
  expect reminders_in(tab) == ["Sun: Freeze 1 lb of chicken thighs when you get home", thaw]
  expect spoiling_in(tab) == ["Tue: Chicken thighs: 1 lb"]
  wait(24h)
  expect reminders_in(tab) == [thaw]
  expect tab.texts(css(".lot")) == [
    "🍗 Chicken thighs 2 lb, bought Sun, by about Tue",
    "🍗 Chicken thighs 1 lb, in the freezer",
  ]
}

test "a purchase can be corrected or removed" {
  tab = open_on_sunday(week_of("", thighs))
  shop_for(tab, [two_packages])
  go_to(tab, "Paste")
  tab.click("Correct the bought chicken thighs")
  tab.type(got, "a few")
  tab.press("enter")
  expect tab.has_text(role(:alert), "Give a sure amount, like “3 lb”.")
  tab.type(got, "2 lb")
  tab.press("enter")
  expect tab.texts(css(".bought li div"))
    == ["Chicken thighs: 2 lb bought Sun by about Tue 1 lb frozen"]
  expect spoiling_in(tab).is_empty()

  go_to(tab, "Paste")
  tab.click("Remove the bought chicken thighs")
  go_to(tab, "Shop")
  expect not tab.is_checked(two_packages)
}

test "an answer about a package of no known size corrects the purchase" {
  tab = open_on_sunday(week_of("", ["2 tbsp sumac"]))
  shop_for(tab, ["Sumac: 1 package (at least 2 tbsp)"])
  go_to(tab, "Paste")
  tab.type("Ingredients", "3 tbsp sumac")
  go_to(tab, "Shop")
  expect tab.is_visible("How much did you buy of the sumac?")
  tab.click("At least 3 tbsp of sumac")
  expect shopping_rows(tab).is_empty()
  go_to(tab, "Paste")
  expect tab.texts(css(".bought b")) == ["Sumac: at least 3 tbsp"]
}

test "the list moves on to the next day at midnight" {
  tab = open_on_sunday(week_of("", ["1 onion"]))
  shop_for(tab, [])
  wait(59m)
  expect tab.has_text(css(".shopping header"), "Sunday")
  wait(61s)
  expect tab.has_text(css(".shopping header"), "Monday")
}

// Ticks the row, types what was got of its food, and presses "Done shopping".
fn open_having_got(line: Str, row: Str, food: Str, typed: Str) -> BrowserTab {
  tab = open_on_sunday(week_of("1 bag rice", [line]))
  go_to(tab, "Shop")
  tab.click(row)
  tab.type("What you got of the {food}", typed)
  tab.click("Done shopping")
  tab
}

test "one chicken is one chicken, whatever its label says that it weighs" {
  weight = each("3.8 lb", "5 lb")
  tab = open_having_got("1 whole chicken (3 1/2 lb)", "Whole chicken: 1", "whole chicken", weight)
  expect shopping_rows(tab).is_empty() and spoiling_in(tab).is_empty()
  go_to(tab, "Paste")
  tab.reload()
  expect tab.texts(css(".bought b")) == ["Whole chicken: 1 ({weight})"]

  tab.click("Correct the bought whole chicken")
  tab.type("What you got of the whole chicken", "3 lb")
  tab.press("enter")
  expect tab.texts(css(".bought b")) == ["Whole chicken: 1 (3 lb)"] and spoiling_in(tab).is_empty()
  go_to(tab, "Shop")
  expect shopping_rows(tab).is_empty()
}

test "a weight of onions is as many whole ones as it holds" {
  tab = open_having_got("3 onions", "Onions: 3", "onions", "2 lb")
  go_to(tab, "Paste")
  expect tab.texts(css(".bought b")) == ["Onions: 6 (2 lb)"]
  wait(7 * 24h)
  tab.click("Start the next week")
  tab.click("Carry over")
  expect tab.value(kitchen_field).lines()[1] == "3 onions, bought Feb 28"
}

test "too few onions leave a whole one to buy" {
  tab = open_having_got("3 onions", "Onions: 3", "onions", "12 oz")
  expect shopping_rows(tab) == ["🧅 Onions 1 for Mon 1"]
}

test "a line that goes by weight is still covered strictly" {
  (line, row, food, typed, left) = each(
    ("4 lb whole chicken", "Whole chicken: 2", "whole chicken", "3.8 lb", "1"),
    (
      "1 lb ground beef",
      "Ground beef: 1 package (1 lb)",
      "ground beef",
      "0.98 lb",
      "1 package (1 lb)",
    ),
  )

  expect open_having_got(line, row, food, typed).texts(css(".shopping .how-many")) == [left]
}

test "a weight that an older page recorded stands until it's corrected" {
  tab = open_on_sunday(week_of("", []))
  tab.store(
    :local,
    "week",
    `{"calendar":{"today":"2027-02-28"},"shop_on":"2027-02-28","dinners":[{"id":0},{"id":1,"ingredients":"1 whole chicken"},{"id":2},{"id":3},{"id":4},{"id":5},{"id":6}],"record":{"bought":[{"id":1,"food":{"id":"whole chicken","name":"whole chicken"},"day":20877,"got":{"amount":{"parts":9120,"unit":"pound"}}}],"next_id":1}}`,
  )
  tab.reload()
  expect tab.texts(css(".bought b")) == ["Whole chicken: 3.8 lb"]
  tab.click("Correct the bought whole chicken")
  tab.type("What you got of the whole chicken", "3.8 lb")
  tab.press("enter")
  expect tab.texts(css(".bought b")) == ["Whole chicken: 1 (3.8 lb)"]
}
