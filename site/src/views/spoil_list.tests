import test_tabs { css, wait }
import ../plan/helpers { week_of, week_with_rice }
import ./browsing { open_after, open_with, spoiling_in }

with test_tabs

fn spoiling(kitchen: Str, dinners: [Str]) -> List<Text> {
  spoiling_in(open_with(week_of(kitchen, dinners)), with_remarks: true)
}

test "what's left at its date is listed, soonest first" {
  kitchen = "6 eggs by Sat\n8 oz mushrooms by Tue\n2 limes by Mon\n1 lemon by Mar 7\nham by Feb 26"
  expect spoiling(kitchen, ["2 eggs\n2 limes", "", "1 egg\n4 oz mushrooms"]) == [
    "Feb 26: Ham: whatever is left It's past its date before the week begins.",
    "Tue: Mushrooms: 8 oz It won't last until Wednesday's dinner.",
    "Fri: Mushrooms: 4 oz That's what's spare from the shopping.",
    "Sat: Eggs: 3 The dinners don't use it all.",
  ]
}

test "the older of two lots is the one that's used up" {
  expect spoiling("4 eggs by Fri\n4 eggs by Wed", ["5 eggs"])
    == ["Fri: Eggs: 3 The dinners don't use it all."]
}

test "a guessed date is called a guess, and an unmeasured lot is to be used first" {
  expect spoiling("1 lb cod\nsome milk by Wed\n1 quart milk", ["1 cup milk"]) == [
    "Tue: White fish: 1 lb No dinner uses it. It can be frozen. The date is a guess.",
    "Wed: Milk: whatever is left Use it first on Monday.",
  ]
}

test "frozen and dry food doesn't spoil" {
  expect spoiling("some rice\nFreezer: 1 lb cod", []).is_empty()
}

test "chicken can be frozen on its last day, and after that it's only past its date" {
  tab = open_after(2, week_with_rice("1 lb chicken thighs, by Tue", []))
  expect spoiling_in(tab, with_remarks: true)
    == ["Tue: Chicken thighs: 1 lb No dinner uses it. It can be frozen."]
  expect tab.texts(css(".spoiling button")) == ["Freeze it"]
  wait(24h)
  expect spoiling_in(tab, with_remarks: true) == ["Tue: Chicken thighs: 1 lb It's past its date."]
  expect tab.count(css(".spoiling button")) == 0
}
