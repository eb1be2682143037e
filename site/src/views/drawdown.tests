import test_tabs { BrowserTab, css }
import ../plan/helpers { week_of }
import ./browsing { go_to, open_with }

with test_tabs

fn cell(row: Int, night: Int, part: Str) -> Text {
  css(".drawdown tr:nth-child({row} of :has(.lot)) td:nth-child({night + 2}) {part}")
}

fn height(tab: BrowserTab, row: Int, night: Int, part: Str) -> Text? {
  tab.attribute(cell(row, night, part), "style").map(it => "{it.trim_suffix(";")}")
}

test "each lot shows what the nights take, what's left, and when it spoils" {
  tab = open_with(week_of("10 eggs by Tue\nsome rice", ["2 eggs", "3 eggs", "", "3 eggs"]))
  go_to(tab, "Cook")
  expect tab.texts(css(".lot")) == ["🥚 Eggs 10, in the kitchen, by Tue", "🥚 Eggs 12, bought Sun"]
  expect tab.texts(css(".drawdown .amount")) == ["2", "3", "3"]
  expect tab.texts(css(".drawdown tr:has(.lot) td:last-child")) == ["5", "9"]

  expect height(tab, 1, 0, ".rest") == "height: 100%"
  expect height(tab, 1, 1, ".taken") == "height: 20%"
    and height(tab, 1, 1, ".rest") == "height: 80%"
  expect height(tab, 1, 2, ".rest:not(.spoiled)") == "height: 50%"
  expect height(tab, 1, 3, ".spoiled") == "height: 50%"
  expect height(tab, 2, 4, ".part.taken") == "height: 25%"
}

test "meat that's frozen for later isn't drawn as spoiled" {
  tab = open_with(week_of("", ["", "", "", "1 lb ground beef"]))
  go_to(tab, "Cook")
  expect tab.count(css(".level .rest")) == 4 and tab.count(css(".level .spoiled")) == 0
}

test "what's bought on one day is one row" {
  tab = open_with(week_of("", ["1 onion", "2 onions", "1/2 onion"]))
  go_to(tab, "Cook")
  expect tab.texts(css(".drawdown tr:has(.lot)")) == ["🧅 Onions 4, bought Sun 1 2 ½ ½"]
}
