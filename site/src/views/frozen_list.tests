import test_tabs { BrowserTab, css, wait }
import ../plan/helpers { on_friday, week_of, week_with_rice }
import ./browsing {
  go_to, kitchen_field, move_dinner, open_after, open_on_sunday, reminders_in, rows_in, shop_for,
  spoiling_in,
}

with test_tabs

const freeze_beef = "Freeze it: ground beef, 1 lb"
const beef_to_buy = "🥩 Ground beef 1 lb for Thu 1 package (1 lb)"

fn press(tab: BrowserTab, button: Str) {
  go_to(tab, "Cook")
  tab.click(button)
}

fn frozen_in(tab: BrowserTab) -> List<Text> {
  go_to(tab, "Paste")
  tab.texts(css(".freezings li div"))
}

// The kitchen's list that "New week" writes, so many days later.
fn carried_after(days: Int, tab: BrowserTab) -> Text {
  wait(days * 24h)
  tab.click("Start the next week")
  tab.click("Carry over")
  tab.value(kitchen_field)
}

// The beef is bought for Monday, when its dinner is put off until Thursday.
fn open_with_beef_frozen() -> BrowserTab {
  tab = open_after(1, week_with_rice("", ["1 lb ground beef"]), ticked: [
    "Ground beef: 1 package (1 lb)",
  ])
  move_dinner(tab, "Untitled dinner", 3)
  expect rows_in(tab) == [beef_to_buy] and spoiling_in(tab) == ["Tue: Ground beef: 1 lb"]
  expect tab.count(css(".level .spoiled")) == 4
  tab.click(freeze_beef)
  tab
}

test "the beef of a dinner that's put off is frozen, and thawed for it" {
  tab = open_with_beef_frozen()
  for _ in 0..2 {
    expect rows_in(tab).is_empty() and spoiling_in(tab).is_empty()
    expect reminders_in(tab) == ["Wed: Move 1 lb of ground beef from the freezer to the fridge"]
    expect tab.texts(css(".lot")) == ["🥩 Ground beef 1 lb, in the freezer"]
    expect tab.count(css(".level .spoiled")) == 0
    expect frozen_in(tab) == ["Ground beef: 1 lb, frozen Mon"]
      and tab.value(kitchen_field) == "1 bag rice\n"
    wait(24h)
    tab.reload()
  }
}

test "a freezing can be taken back, or undone" {
  tab = open_with_beef_frozen()
  go_to(tab, "Paste")
  tab.click(each("Take back freezing the ground beef, 1 lb", "Undo"))
  expect rows_in(tab) == [beef_to_buy] and spoiling_in(tab) == ["Tue: Ground beef: 1 lb"]
  expect frozen_in(tab).is_empty()
}

test "frozen beef spoils once it's thawed and its dinner is skipped" {
  tab = open_with_beef_frozen()
  wait(48h)
  tab.click("Done: Move 1 lb of ground beef from the freezer to the fridge, for Thursday's dinner")
  wait(24h)
  go_to(tab, "Paste")
  tab.click("Thursday: Untitled dinner")
  tab.click("Skipped")
  expect spoiling_in(tab) == ["Sat: Ground beef: 1 lb"] and not tab.is_visible(freeze_beef)
  expect frozen_in(tab) == ["Ground beef: 1 lb, frozen Mon"]
  expect carried_after(3, tab) == "Cupboard\n1 bag rice"
}

test "part of a line is frozen, part of that is thawed, and the rest is carried over" {
  dinners: List<Str> = ["1 lb chicken thighs", "", "", "", "8 oz chicken thighs"]
  tab = open_after(1, week_with_rice("2 lb chicken thighs, by Tue", dinners))
  expect spoiling_in(tab) == ["Tue: Chicken thighs: 1 lb", "Wed: Chicken thighs: 1 lb"]

  // The second is what would be spare of the package on the list.
  expect tab.count(css(".spoiling button")) == 1
  tab.click("Freeze it: chicken thighs, 1 lb")
  thaw = "Move 8 oz of chicken thighs from the freezer to the fridge"
  expect rows_in(tab).is_empty() and spoiling_in(tab).is_empty()
  expect reminders_in(tab) == ["Thu: {thaw}"]
  wait(72h)
  tab.click("Done: {thaw}, for Friday's dinner")
  expect rows_in(tab).is_empty()
  expect carried_after(3, tab) == "Freezer\n8 oz chicken thighs\n\nCupboard\n1 bag rice"
}

test "what a cooked dinner left of a purchase is only carried over if it's frozen" {
  is_frozen = each(true, false)
  tab = open_after(1, week_with_rice("", ["1 lb chicken thighs"]), ticked: [
    "Chicken thighs: 1 package (1½ lb)",
  ])
  go_to(tab, "Paste")
  tab.click("Cooked")
  if is_frozen { press(tab, "Freeze it: chicken thighs, 8 oz") }
  expect spoiling_in(tab).is_empty() == is_frozen and reminders_in(tab).is_empty()
  expect tab.texts(css(".drawdown .amount")) == ["1 lb"]
  freezer = if is_frozen { "Freezer\n8 oz chicken thighs\n\n" } else { "" }
  expect carried_after(6, tab) == "{freezer}Cupboard\n1 bag rice"
}

test "what's frozen on its last day, for the next, is thawed in cold water" {
  tab = open_after(2, week_with_rice("1 lb ground beef, by Tue", ["", "", "1 lb ground beef"]))
  press(tab, freeze_beef)
  expect rows_in(tab).is_empty()
  expect reminders_in(tab) == ["Wed: Thaw 1 lb of ground beef in cold water"]
  wait(24h)
  expect frozen_in(tab) == ["Ground beef: 1 lb, frozen Tue"]
  expect tab.texts(css(".kitchen .tag")) == ["frozen"]
}

test "only a known amount of meat, fish or bread has the button, after the shopping" {
  kitchen = "1 bag rice\n10 slices bread, by Wed\n1 bag spinach, by Tue\nsome salmon, by Tue"
  tab = open_on_sunday(week_of(kitchen, ["1 cup rice"]))
  others: List<Text> = ["Tue: Spinach: 1 bag", "Tue: Salmon: whatever is left"]
  expect spoiling_in(tab) == others + ["Wed: Bread: 10 slices"]
  expect tab.count(css(".spoiling button")) == 0
  shop_for(tab, [])
  go_to(tab, "Cook")
  expect tab.texts(css(".spoiling button")) == ["Freeze it"]
  tab.click("Freeze it: bread, 10 slices")
  expect spoiling_in(tab) == others and frozen_in(tab) == ["Bread: 10 slices, frozen Sun"]
}

test "a second press doesn't freeze the next row" {
  tab = open_after(1, week_with_rice("1 lb ground beef\n1 lb cod", []))
  go_to(tab, "Cook")
  if each(true, false) {
    tab.double_click(freeze_beef)
  } else {
    tab.press_in(freeze_beef, "enter")
    tab.press("enter")
  }

  expect spoiling_in(tab) == ["Tue: White fish: 1 lb"]
}

test "on a phone, the button to freeze a row is easy to hit" {
  tab = open_after(1, week_with_rice("1 lb ground beef", []))
  tab.resize(360, 740)
  go_to(tab, "Cook")
  box = tab.bounding_box(freeze_beef)
  expect box.width >= 44.0 and box.height >= 44.0 and not tab.overflows_horizontally(css("html"))
  tab.click(freeze_beef)
  expect frozen_in(tab).size == 1 and not tab.overflows_horizontally(css("html"))
}

const beef = "1 lb ground beef"

fn write(tab: BrowserTab, lines: Str) {
  go_to(tab, "Paste")
  tab.type(kitchen_field, "1 bag rice\n{lines}")
}

// Of two pounds, only the first is frozen on Monday.
fn open_with_one_of_two_frozen() -> BrowserTab {
  tab = open_after(1, week_with_rice("{beef}, bought Sat\n{beef}", on_friday("2 lb ground beef")))
  go_to(tab, "Cook")
  tab.click(css(".spoiling li:first-child button"))
  expect spoiling_in(tab) == ["Tue: Ground beef: 1 lb"]
  tab
}

test "a frozen line that's moved under the freezer doesn't freeze a like one" {
  tab = open_with_one_of_two_frozen()
  if each(true, false) { write(tab, beef) }
  write(tab, "{beef}\nFreezer\n{beef}")
  expect tab.texts(css(".kitchen .tag")) == ["by about Tue", "frozen"]
  expect spoiling_in(tab) == ["Tue: Ground beef: 1 lb"]
  expect rows_in(tab) == ["🥩 Ground beef 1 lb for Fri 1 package (1 lb)"]
}

test "a frozen line that's removed doesn't freeze a like one" {
  tab = open_with_one_of_two_frozen()
  write(tab, beef)
  expect tab.texts(css(".kitchen .tag")) == ["by about Tue"] and frozen_in(tab).is_empty()
  expect rows_in(tab) == ["🥩 Ground beef 2 lb for Fri 2 packages (1 lb each)"]
}

test "a line stays frozen when a like one is deleted" {
  tab = open_after(1, week_with_rice(beef, [beef, "", "", "", "", beef]))
  go_to(tab, "Paste")
  tab.click("Cooked")
  wait(48h)
  write(tab, "{beef}\n{beef}, bought Mar 3")
  press(tab, freeze_beef)
  write(tab, "{beef}, bought Mar 3")
  for _ in 0..2 {
    expect frozen_in(tab) == ["Ground beef: 1 lb, frozen Wed"] and rows_in(tab).is_empty()
    tab.reload()
  }
}

test "cutting the whole list and pasting it back doesn't revive what has spoiled" {
  lines = "1 lb chicken thighs, use by Tue\n{beef}, by Tue"
  tab = open_after(1, week_with_rice(lines, on_friday("1 lb chicken thighs\n{beef}")))
  press(tab, freeze_beef)
  wait(48h)
  go_to(tab, "Paste")
  tab.type(kitchen_field, "")
  tab.reload()
  expect tab.has_text(css(".kitchen header small"), "Days count from Sun, Feb 28.")
  write(tab, lines)
  expect tab.texts(css(".kitchen .tag")) == ["past Tuesday", "frozen"]
  expect frozen_in(tab) == ["Ground beef: 1 lb, frozen Mon"]
  expect rows_in(tab) == ["🍗 Chicken thighs 1 lb for Fri 1 package (1½ lb)"]
}
