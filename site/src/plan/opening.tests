// How long food keeps once it's thawed or opened.
import ./helpers { accounts_of, keeping, list_for, week_of }
import ./questions { questions }

test "thawed beef doesn't keep until its freezer label's date" {
  beef = "1 lb ground beef"
  kitchen = "{beef}, thawed Saturday, use by Jun 1"
  expect keeping(kitchen) == (1, true)
  expect list_for(week_of(kitchen, [beef])).is_empty()
  expect list_for(week_of(kitchen, ["", beef])) == ["ground beef: 1 package (1 lb)"]
  expect keeping("{beef}, thawed, use by Jun 1") == (2, true)
  expect keeping("{beef}, thawed Saturday, use by Feb 28") == (0, false)
  expect keeping("{beef}, use by Jun 1") == (93, false)
}

test "opened ham and milk don't keep until their labels' dates" {
  week = week_of("8 oz ham, opened Feb 1, use by Mar 20", ["8 oz ham"])
  expect questions(accounts_of(week)).is_empty() and list_for(week) == ["ham: 1 package (8 oz)"]
  expect keeping("Milk, opened Feb 25, exp 3/20") == (4, true)
}
