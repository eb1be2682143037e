import test_tabs { css, wait }
import ../plan/helpers { on_friday, week_of, week_with_rice }
import ./browsing {
  go_to, open_after, open_on_sunday, open_with, reminders_in, shop_for, spoiling_in,
}

with test_tabs

fn reminders_for(kitchen: Str, dinners: [Str]) -> List<Text> {
  reminders_in(open_with(week_of(kitchen, dinners)))
}

test "only the frozen part of a dinner is thawed, the day before, and never peas" {
  kitchen = "8 oz mince by Fri\nFreezer\n2 lb mince\n1 bag peas\n1 lb shrimp"
  expect reminders_for(kitchen, ["", "", "1 1/2 lb ground beef\n1 cup peas"])
    == ["Tue: Move 1 lb of ground beef from the freezer to the fridge"]
}

test "meat that's bought for late in the week is frozen first" {
  // Bought on Sunday, it's still fresh on Tuesday.
  expect reminders_for("", ["", "8 oz ground beef", "4 oz ground beef"]) == [
    "Sun: Freeze 4 oz of ground beef when you get home",
    "Tue: Move 4 oz of ground beef from the freezer to the fridge",
  ]
}

test "a large joint takes longer, and cold water is for when there's no time" {
  joint = "6 lb stewing beef"
  expect reminders_for("Freezer: {joint}", ["", "", joint])
    == ["Mon: Move 6 lb of stewing beef from the freezer to the fridge"]
  expect reminders_for("Freezer: {joint}", [joint])
    == ["Mon: Thaw 6 lb of stewing beef in cold water"]
}

test "meat isn't taken out of the freezer on the day that it goes in" {
  // Chicken keeps for two days, so three in the fridge from Sunday would be too many.
  expect reminders_for("", ["", "", "3 whole chickens"]) == [
    "Sun: Freeze 3 × whole chicken when you get home",
    "Wed: Thaw 3 × whole chicken in cold water",
  ]

  // These were frozen through before the week began.
  expect reminders_for("Freezer: 3 whole chickens", ["", "", "3 whole chickens"])
    == ["Sun: Move 3 × whole chicken from the freezer to the fridge"]
}

test "a large batch isn't left to thaw in the fridge until it spoils" {
  // Each would have thawed in a day, and keeps for two more.
  expect reminders_for("Freezer: 5 whole chickens", ["", "", "", "", "", "5 whole chickens"])
    == ["Sat: Thaw 5 × whole chicken in cold water"]
}

test "a heavy chicken is given time to thaw by the recipe's weight" {
  for (line, day) in [("1 whole chicken (4 lb)", "Thu"), ("1 whole chicken (6 lb)", "Wed")] {
    expect reminders_for("Freezer: 1 whole chicken", ["", "", "", "", line])
      == ["{day}: Move 1 × whole chicken from the freezer to the fridge"]
  }
}

test "a second trip has a reminder, and a week with no chores has none" {
  expect reminders_for("", ["", "", "", "", "1 avocado"]) == ["Fri: Buy the avocados fresh"]
  expect reminders_for("", ["1 avocado"]).is_empty()
}

test "the reminders can be put in a calendar" {
  var week = week_of("Freezer: 1 lb cod", ["", "1 lb cod"])
  week.dinners[2].title = "Fish; chips"
  tab = open_with(week)
  go_to(tab, "Cook")
  tab.click("Add to calendar")
  lines = tab.downloads()[0].text().replace("\r\n ", "")
  expect lines.contains("\r\nDTSTART:20270301T180000\r\n")
  expect lines.contains(
    `SUMMARY:Move 1 lb of white fish from the freezer to the fridge\, for Tuesday's Fish\; chips`
  )
}

test "the fridge gets a day for each 4 lb" {
  for (beef, day) in [("4 lb", "Thu"), ("5 lb", "Wed"), ("8 lb", "Wed"), ("9 lb", "Tue")] {
    dinners: List<Str> = ["", "", "", "", "{beef} ground beef"]
    expect reminders_for("Freezer: 9 lb ground beef", dinners)
      == ["{day}: Move {beef} of ground beef from the freezer to the fridge"]
  }
}

test "bread is taken out of the freezer, and only the meat goes in cold water" {
  var week = week_of("Freezer\n1 loaf bread\n6 lb ground beef", on_friday("5 lb ground beef"))
  week.dinners[0].ingredients = "4 slices bread\n1 lb ground beef"
  tab = open_with(week)
  go_to(tab, "Cook")
  expect tab.texts(css(".reminders .when")) == ["Sun", "Sun", "Wed"]
  expect tab.texts(css(".reminders b")) == [
    "Thaw 1 lb of ground beef in cold water",
    "Take 4 slices of bread out of the freezer",
    "Move 5 lb of ground beef from the freezer to the fridge",
  ]

  tab.click("Add to calendar")
  lines = tab.downloads()[0].text().replace("\r\n ", "").lines()
  expect lines.filter(line => line.starts_with("SUMMARY") and line.contains("bread"))
    == [`SUMMARY:Take 4 slices of bread out of the freezer\, for Sunday's dinner`]
}

test "today's reminder to thaw can be ticked and unticked, and the calendar follows" {
  tab = open_on_sunday(week_of("Freezer\n1 lb ground beef\n1 lb cod", [
    "", "1 lb ground beef", "1 lb cod",
  ]))
  shop_for(tab, [])
  go_to(tab, "Cook")
  expect tab.count(css(".reminders input")) == 0
  wait(24h)
  beef = "Done: Move 1 lb of ground beef from the freezer to the fridge, for Tuesday's dinner"
  expect tab.count(css(".reminders input")) == 1
  for is_ticked in [true, false, true] {
    tab.click(beef)
    tab.reload()
    expect tab.is_checked(beef) == is_ticked
  }

  tab.click("Add to calendar")
  expect tab.downloads()[0].text().lines().filter(it => it.starts_with("DTSTART"))
    == ["DTSTART:20270302T180000"]
  expect tab.texts(css(".lot"))[0] == "🥩 Ground beef 1 lb, thawed Tue, by about Thu"

  wait(24h)
  go_to(tab, "Paste")
  expect tab.texts(css(".kitchen .tag")) == ["thawed", "frozen"]
  tab.click("Tuesday: Untitled dinner")
  tab.click("Skipped")
  expect spoiling_in(tab) == ["Thu: Ground beef: 1 lb"]
  expect reminders_in(tab) == ["Tue: Move 1 lb of white fish from the freezer to the fridge"]
}

test "on a phone, a reminder's box is like the shopping list's, and easy to hit" {
  tab = open_on_sunday(week_of("Freezer\n1 lb ground beef", ["1 lb ground beef\n1 onion"]))
  tab.resize(360, 740)
  shop_for(tab, [])
  usual = tab.bounding_box(css(".shopping input"))
  go_to(tab, "Cook")
  (box, label) = (tab.bounding_box(css(".done input")), tab.bounding_box(css(".done")))
  expect (box.width, box.height) == (usual.width, usual.height)
  expect label.width >= 44.0 and label.height >= 44.0
  expect not tab.overflows_horizontally(css("html"))
}

test "the margin says that a line is part thawed while its reminder is ticked" {
  tab = open_after(1, week_with_rice("Freezer\n2 lb ground beef", ["", "1 lb ground beef"]))
  expect tab.texts(css(".kitchen .tag")) == ["frozen"]
  for tag in ["part thawed", "frozen"] {
    go_to(tab, "Cook")
    tab.click("Done: Move 1 lb of ground beef from the freezer to the fridge, for Tuesday's dinner")
    go_to(tab, "Paste")
    expect tab.texts(css(".kitchen .tag")) == [tag]
  }
}
