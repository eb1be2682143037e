import test_tabs { BrowserTab, css, open_tab }
import time { Date }
import ./plan/example { example_week }
import ./reading/days { Calendar }
import ./views/browsing { go_to, kitchen_field, open_with, shop_for }

with test_tabs

// The example, two days after its shopping.
fn open_midweek() -> BrowserTab {
  tab = open_with(example_week(Calendar { today: Date { year: 2027, month: 2, day: 27 } }))
  shop_for(tab, ["Salmon: 1 package (12 oz)", "Avocados: 1"])
  tab
}

test "the example week, from the first screen to the last" {
  tab = open_tab("/")
  expect tab.texts(css(".step-summary"))
    == ["5 dinners 24 in stock", "7 to decide 18 to buy", "3 reminders 4 will spoil"]

  tab.click("On to the shopping list")
  for answer in [
    "Yes, count the vidalia onions", "At least 3½ cups of rice", "None of the Parmesan",
    "At least 3 tbsp of soy sauce", "Use the Greek yogurt", "Use the linguine", "Trade nights",
  ] {
    tab.click(answer)
  }

  expect tab.texts(css(".shopping b")) == [
    "Avocados", "Lemons", "Tomatoes", "Corn tortillas", "Bacon", "Chicken thighs", "Salmon",
    "Cheddar", "Parmesan", "Chicken broth", "Coconut milk", "Curry powder",
  ]

  go_to(tab, "Cook")
  expect tab.texts(css(".reminders .when")) == ["Mon", "Wed", "Fri"]
  expect tab.texts(css(".spoiling b"))
    == ["Chicken thighs: 1 lb", "Spinach: ⅛ bag", "Mushrooms: 8 oz"]
}

test "every step fits a phone" {
  tab = if each(false, true) { open_midweek() } else { open_tab("/") }
  tab.resize(360, 740)
  for step in ["Paste", "Shop", "Cook"] {
    go_to(tab, step)
    expect not tab.overflows_horizontally(css("html"))
  }
}

test "the margin begins where the field ends, so that their lines wrap alike" {
  tab = open_tab("/")
  tab.resize(360, 740)
  field = tab.bounding_box("Ingredients")
  margins = tab.bounding_boxes(css(".recipe .margin"))
  expect margins.size == 9 and margins.all(it => (field.x + field.width - it.x).abs() < 1.0)
}

test "a saved week that can't be read gives way to the example" {
  tab = open_tab("/")
  tab.store(:local, "week", `{"dinners": []}`)
  tab.reload()
  expect tab.is_visible("Start my own week")
}

test "clicking and typing at random breaks nothing" {
  set_time_limit(180s)
  tab = open_tab("/")
  for step in ["Paste", "Shop"] {
    tab.reload()
    go_to(tab, step)
    tab.run_random_steps(40)
  }

  tab.reload()
  expect tab.count(css(".step-title")) == 3
}

test "a week that was saved before there was a record still opens" {
  tab = open_tab("/")
  tab.store(
    :local,
    "week",
    `{"calendar":{"today":"2027-02-28"},"shop_on":"2027-02-28","dinners":[{"id":0},{"id":1,"ingredients":"1 onion"},{"id":2},{"id":3},{"id":4},{"id":5},{"id":6}],"kitchen":"6 eggs","ticked":["onions 20877 1 2400 piece"]}`,
  )
  tab.reload()
  expect tab.value(kitchen_field) == "6 eggs" and not tab.is_disabled("Shopping day")
  go_to(tab, "Shop")
  expect tab.is_checked("Onions: 1")
}

test "clicking at random in the middle of a recorded week breaks nothing" {
  set_time_limit(180s)
  tab = open_midweek()
  go_to(tab, "Paste")
  tab.run_random_steps(40)
  tab.reload()
  expect tab.count(css(".step-title")) == 3
}

// An earlier page wrote this. The second of two hams was answered, the mince was frozen, and then
// the hams were swapped and the mince was given a date.
const week_with_trails = `{"calendar":{"today":"2027-02-28","is_month_first":true},"shop_on":"2027-02-28","dinners":[{"id":0,"title":"","ingredients":"","batch":"single"},{"id":1,"title":"","ingredients":"8 oz ham","batch":"single"},{"id":2,"title":"","ingredients":"","batch":"single"},{"id":3,"title":"","ingredients":"","batch":"single"},{"id":4,"title":"","ingredients":"","batch":"single"},{"id":5,"title":"","ingredients":"1 lb mince","batch":"single"},{"id":6,"title":"","ingredients":"","batch":"single"}],"kitchen":"some ham\nsome ham, bought Sat\n1 lb mince, by Tue","answers":{"ham: some ham 0 false #1":{"amount":{"parts":19200,"unit":"ounce"},"is_exact":false}},"swaps":{},"pairings":{},"measures":{},"declined":[],"ticked":[],"typed":{},"record":{"bought":[],"marks":[],"thawed":[],"frozen":[{"id":1,"day":20877,"from":{"entry":"ground beef: 1 lb mince 0 false #0","food":{"id":"ground beef","name":"ground beef"},"helping":{"size":1088640000,"unit":"pound","unit_size":1088640000,"entry_size":1088640000}},"other_lines":[]}],"next_id":1,"had_list":true},"is_example":false,"trails":{"ham: some ham 0 false #1":{"food":"ham","now":["1453649026952736565 #0"],"own":{"1453649026952736565 #0":1},"others":["8004267592087726038 #0"]},"ground beef: 1 lb mince 0 false #0":{"food":"ground beef","now":["8857581831529071143 #0"],"own":{"7842497052707512062 #0":1,"8857581831529071143 #0":2},"others":[]}}}`

test "in a week that an earlier page saved, an answer and a freezing are still on their own lines" {
  tab = open_tab("/")
  tab.store(:local, "week", week_with_trails)
  tab.reload()
  expect tab.texts(css(".kitchen .note"))
    == ["🍖 ham 8 oz+ by about Fri", "🍖 ham by about Thu", "🥩 ground beef 1 lb frozen"]
}
