// How long cooked food and leftovers keep.
import ../rules/ledger { no_date }
import ./helpers { keeping, list_for, on_friday, week_of }
import ./inputs { read_week }

const rice = "2 cups cooked rice"

test "cooked rice isn't served five days later, unless it has a date" {
  expect keeping(rice) == (4, true)
  expect list_for(week_of(rice, ["", "", "", rice])).is_empty()
  expect list_for(week_of(rice, on_friday(rice))) == ["cooked rice: 1 package (at least 2 cups)"]
  expect list_for(week_of("{rice}, by Friday", on_friday(rice))).is_empty()
  expect keeping("Leftover chili, made Thursday") == (1, true)
  expect keeping("Leftover chicken") == (2, true)
  expect read_week(week_of("sumac", [])).supplies[0].use_by == no_date
}
