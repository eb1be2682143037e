// The tests of how long food keeps are sorted by what its line says, as README.md's rules are:
//
// - use_by.tests: a date that it has to be used by, and whose date that is.
// - age.tests: when it was bought or made, even if that can't be read, or nothing at all.
// - handling.tests: that it's been frozen, thawed, opened or cooked.
//
// This file has what they share.
import ../helpers { date_on, week_of }
import ../inputs { read_week }

// The first food's last day, counted from Sunday, and whether that's a guess.
pub fn keeping(entry: Str) -> (Int, Bool) {
  week = week_of(entry, [])
  supply = read_week(week).supplies[0]
  (supply.use_by - week.day_of(0), supply.is_date_guessed)
}

pub fn date_in(days: Int) -> Text {
  date = date_on(days)
  "exp {date.month}/{date.day}"
}

pub table Aside  | before: Str     | after: Str {
  own_part       | ", "            | " "
  between_commas | ", "            | ", "
  after_a_brand  | ", Costco, "    | ", "
  after_a_place  | ", top shelf, " | " "
  brackets       | " ("            | "), "
  dashes         | " - "           | " - "
  slash          | " / "           | " "
  from_a_shop    | " from "        | ", "
}

pub type Event = bought | purchased | got | packed | made | opened | thawed | cooked

pub const weekdays: List<Str> = ["Sunday", "Mon", "Tuesday", "Wed", "Thurs", "Friday", "Saturday"]

// The foods that are counted on, once "mystery" has been corrected to ground beef.
pub fn counted(kitchen: Str) -> Text {
  var week = week_of(kitchen, [])
  week.pairings["?mystery"] = "ground beef"
  read_week(week).supplies.map(it => it.food.name).join(", ")
}

pub type FewDays = Int where 1 <= it <= 6
