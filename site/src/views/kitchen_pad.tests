import test_tabs { BrowserTab, css, wait }
import ../plan/helpers { week_of }
import ./browsing { go_to, move_dinner, open_on_sunday, shop_for, shopping_rows }

with test_tabs

const chicken = "1 bag rice\n1 lb chicken thighs, use by Tue"

// "Done shopping" is pressed on Sunday with nothing ticked, and then so many days go by.
fn open_after(days: Int, kitchen: Str, dinners: [Str]) -> BrowserTab {
  tab = open_on_sunday(week_of(kitchen, dinners))
  shop_for(tab, [])
  wait(days * 24h)
  go_to(tab, "Paste")
  tab
}

test "after the shopping, spoiled chicken can't be counted from today" {
  tab = open_after(3, chicken, ["1 lb chicken thighs"])
  tab.click("Skipped on Monday")
  move_dinner(tab, "Untitled dinner", 4)
  expect not tab.is_visible("Count from today")
  expect tab.texts(css(".kitchen .tag")) == ["past Tuesday"]
  go_to(tab, "Shop")
  expect shopping_rows(tab) == ["🍗 Chicken thighs 1 lb for Fri 1 package (1½ lb)"]
}

test "before it, the list can still be counted from today" {
  tab = open_on_sunday(week_of(chicken, ["1 lb chicken thighs"]))
  wait(3 * 24h)
  expect tab.texts(css(".kitchen header small"))
    == ["Days count from Sun, Feb 28. Count from today"]
}

test "a list that's begun in an empty kitchen counts from that day" {
  tab = open_after(3, "", [])
  tab.type("What's in the kitchen", "1 lb ground beef")
  expect tab.texts(css(".kitchen .tag")) == ["by about Fri"]
  expect tab.texts(css(".kitchen header small")) == ["Days count from Wed, Mar 3."]
}
