import test_tabs { BrowserTab, css, wait }
import ../plan/helpers { week_of }
import ./browsing { go_to, open_on_sunday, open_with, shop_for }

with test_tabs

fn cell(row: Int, night: Int, part: Str) -> Text {
  css(".drawdown tr:nth-child({row} of :has(.lot)) td:nth-child({night + 2}) {part}")
}

fn height(tab: BrowserTab, row: Int, night: Int, part: Str) -> Text? {
  tab.attribute(cell(row, night, part), "style").map(it => "{it.trim_suffix(";")}")
}

test "each lot shows what the nights take, what's left, and when it spoils" {
  tab = open_with(week_of("10 eggs by Tue\nsome rice", ["2 eggs", "3 eggs", "", "3 eggs"]))
  go_to(tab, "Cook")
  expect tab.texts(css(".lot")) == ["🥚 Eggs 10, in the kitchen, by Tue", "🥚 Eggs 12, bought Sun"]
  expect tab.texts(css(".drawdown .amount")) == ["2", "3", "3"]
  expect tab.texts(css(".drawdown tr:has(.lot) td:last-child")) == ["5", "9"]

  expect height(tab, 1, 0, ".rest") == "height: 100%"
  expect height(tab, 1, 1, ".taken") == "height: 20%"
    and height(tab, 1, 1, ".rest") == "height: 80%"
  expect height(tab, 1, 2, ".rest:not(.spoiled)") == "height: 50%"
  expect height(tab, 1, 3, ".spoiled") == "height: 50%"
  expect height(tab, 2, 4, ".part.taken") == "height: 25%"
}

test "meat that's frozen for later isn't drawn as spoiled" {
  tab = open_with(week_of("", ["", "", "", "1 lb ground beef"]))
  go_to(tab, "Cook")
  expect tab.count(css(".level .rest")) == 4 and tab.count(css(".level .spoiled")) == 0
}

test "what's bought on one day is one row" {
  tab = open_with(week_of("", ["1 onion", "2 onions", "1/2 onion"]))
  go_to(tab, "Cook")
  expect tab.texts(css(".drawdown tr:has(.lot)")) == ["🧅 Onions 4, bought Sun 1 2 ½ ½"]
}

test "once there's a record, the picture tells what was bought from what's still to buy" {
  tab = open_on_sunday(week_of("6 eggs", ["4 eggs\n1 onion", "3 eggs"]))
  shop_for(tab, ["Onions: 1"])
  wait(48h)
  tab.click("Cooked on Monday")
  go_to(tab, "Cook")
  expect tab.texts(css(".drawdown tr:has(.lot)")) == [
    "🥚 Eggs 6, in the kitchen 4 2 –",
    "🥚 Eggs 12, to buy Tue 1 11",
    "🧅 Onions 1, bought Sun 1 –",
  ]
}
