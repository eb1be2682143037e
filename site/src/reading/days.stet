// Reads words such as "Tue", "Jan 14" or "a week ago" as a day, whatever that day is for. Where
// they could mean two, it's the earlier, since that can't put spoiled food on the table.
import time { Date }
import ../rules/amounts { whole }
import ../rules/ledger { Day }
import ./numbers { fraction, read_number }
import ./words { Cursor }

// `today` is the day that the list was written, which "Tue" and "tomorrow" count from.
pub data Calendar { today: Date, is_month_first: Bool = true }

// Which way to look for a day that's only named, such as "Tue".
pub type Direction = ahead | back

pub const weekdays: List<Str> = [
  "monday", "tuesday", "wednesday", "thursday", "friday", "saturday", "sunday",
]

pub const months: List<Str> = [
  "january", "february", "march", "april", "may", "june", "july", "august", "september", "october",
  "november", "december",
]

// The cursor only moves if there's a date.
pub fn read_date(edit cursor: Cursor, calendar: Calendar, direction: Direction) -> Day? {
  var ahead = copy cursor
  if direction == :back { ahead.skip(["earlier", "sometime"]) }
  while ahead.skip(["on", "date", "this", "the"]) or (ahead.at > 0 and ahead.skip([":"])) {}
  day = try (read_days_away(edit ahead, calendar, direction)
    else read_relative(edit ahead, calendar, direction)
    else read_calendar_date(edit ahead, calendar)
    else read_day_of_month(edit ahead, calendar))
  if direction == :back { ahead.skip(["morning", "afternoon", "evening", "night"]) }
  cursor.at = ahead.at
  day
}

// In days. The two differ for a range.
pub data Span { least: Int, most: Int }

// Reads "2 more days", "1-2 weeks" or "another day". The cursor only moves if it's one of those.
pub fn read_span(edit cursor: Cursor) -> Span? {
  var ahead = copy cursor
  ahead.skip(["about"])
  is_another = ahead.skip(["another"])
  least = read_number(edit ahead) else if is_another { whole } else { return none }
  most = if ahead.skip(["-", "to", "or"]) { try read_number(edit ahead) } else { least }
  ahead.skip(["more"])
  days = try days_in(ahead.peek())
  if most < least { return none }
  cursor.at = ahead.at + 1
  Span { least: least * days / whole, most: (most * days).ceil_div(whole) }
}

pub table days_in(word: Str) -> Int? {
  "day" or "days"     => 1
  "week" or "weeks"   => 7
  "month" or "months" => 30
  else                => none
}

// "1/2" and "1.5" look like dates.
pub fn could_be_amount(word: Str) -> Bool { fraction(word) is not none or word.has('.') }

// Reads "in 4 days", "3 days left" or "a week ago". The cursor only moves if it's one of those.
fn read_days_away(edit cursor: Cursor, calendar: Calendar, direction: Direction) -> Day? {
  var ahead = copy cursor
  is_to_come = ahead.skip(["in"])
  span = try read_span(edit ahead)
  is_past =
    ahead.skip(["ago", "old"]) or not (ahead.skip(["left"]) or is_to_come or direction == :ahead)
  cursor.at = ahead.at
  calendar.today.day_number() + if is_past { -span.most } else { span.least }
}

fn read_relative(edit cursor: Cursor, calendar: Calendar, direction: Direction) -> Day? {
  today: Day = calendar.today.day_number()
  (day, length) = match (cursor.peek(), cursor.peek(1)) {
    ("today" | "tonight", _) => (today, 1)
    ("morning" | "afternoon" | "evening", _) if direction == :back and cursor.peek(-1) == "this" =>
      (today, 1)
    ("tomorrow", _) => (today + 1, 1)
    ("yesterday", _) => (today - 1, 1)
    ("last", "night") => (today - 1, 2)
    ("last", "week") => (today - 7, 2)
    ("last", "month") => (today - 30, 2)
    ("next", name) => (try weekday_from(today + 1, name, :ahead), 2)
    ("last", name) => (try weekday_from(today - 1, name, :back), 2)
    (name, _) => (try weekday_from(today, name, direction), 1)
  }

  // In "Tue Jan 19", the date says which Tuesday.
  cursor.at += length
  read_calendar_date(edit cursor, calendar) else day
}

fn weekday_from(start: Day, name: Str, direction: Direction) -> Day? {
  wanted = try weekday_named(name)

  // Day 0 was a Thursday.
  gap = wanted - (start + 3).floor_mod(7)
  if direction == :ahead { start + gap.floor_mod(7) } else { start - (-gap).floor_mod(7) }
}

pub fn weekday_named(word: Str) -> Int? {
  find_name(weekdays, if word == "weds" { "wed" } else { word })
}

fn find_name(names: [Str], word: Str) -> Int? {
  if word.size < 3 { none } else { names.find_where(name => name.starts_with(word)) }
}

fn read_calendar_date(edit cursor: Cursor, calendar: Calendar) -> Day? {
  var ahead = copy cursor
  (year, month, day) = try if ahead.peek().has('/') or ahead.peek().has('.') {
    read_numeric(edit ahead, calendar)
  } else if ahead.peek(1) == "-" and ahead.peek(3) == "-" {
    read_iso(edit ahead)
  } else {
    read_spelled(edit ahead)
  }

  // With no year, it's the nearest such date, whether that's past or to come.
  this_year: Int = calendar.today.year
  years: List<Int> = if year is some(given) {
    [given]
  } else {
    [this_year - 1, this_year, this_year + 1]
  }

  found = try nearest(years.filter_map(it => Date.of(it, month, day)), calendar)
  cursor.at = ahead.at
  found
}

// Reads "15th" as the nearest such day, whether that's past or to come.
fn read_day_of_month(edit cursor: Cursor, calendar: Calendar) -> Day? {
  if cursor.peek(1) is not ("st" | "nd" | "rd" | "th") { return none }
  day = try read_day(edit cursor)
  nearby = [-1, 0, 1].filter_map(step => calendar.today.plus_months(step))
  nearest(nearby.filter_map(it => Date.of(it.year, it.month, day)), calendar)
}

fn nearest(dates: [Date], calendar: Calendar) -> Day? {
  (try dates.min_by(date => time.days_between(calendar.today, date).abs())).day_number()
}

// Reads 1/14, 1/14/27, 14.1.2027 or 03/2028.
fn read_numeric(edit cursor: Cursor, calendar: Calendar) -> (Int?, Int, Int)? {
  text = cursor.peek().replace(".", "/")
  numbers = text.split('/').list().map(part => small_number(part) else 0)
  cursor.at += 1
  (first, second, year): (Int, Int, Int?) = match numbers[..] {
    [month, year] if year >= 2000 => return (some(year), month, 1)
    [first, second] => (first, second, none)
    [first, second, year] => (first, second, some(if year < 100 { 2000 + year } else { year }))
    else => return none
  }

  is_month_first = second > 12 or (first <= 12 and calendar.is_month_first)
  if is_month_first { (year, first, second) } else { (year, second, first) }
}

fn read_iso(edit cursor: Cursor) -> (Int?, Int, Int)? {
  year = try read_year(edit cursor)
  (month, day) = (try small_number(cursor.peek(1)), try small_number(cursor.peek(3)))
  cursor.at += 4
  (some(year), month, day)
}

// Reads "Jan 14", "14th of January", "Jan 14, 2027" or "March 2028".
fn read_spelled(edit cursor: Cursor) -> (Int?, Int, Int)? {
  day_before = read_day(edit cursor)
  if day_before is not none { cursor.skip(["of"]) }
  month = (try find_name(months, cursor.peek())) + 1
  cursor.at += 1
  day = day_before else read_day(edit cursor)
  year = read_year(edit cursor)
  if day is none and year is none { none } else { (year, month, day else 1) }
}

fn read_day(edit cursor: Cursor) -> Int? {
  day = try small_number(cursor.peek())
  if day > 31 { return none }
  cursor.at += 1
  cursor.skip(["st", "nd", "rd", "th"])
  day
}

fn read_year(edit cursor: Cursor) -> Int? {
  gap = if cursor.peek() == "," { 1 } else { 0 }
  year = try small_number(cursor.peek(gap))
  if not (2000 <= year < 2200) or cursor.peek(gap + 1) is "g" | "ml" { return none }
  cursor.at += gap + 1
  year
}

// Gives "Mar 3", in a way that a list which was begun on `listed_on` reads back as that day.
pub fn write_date(day: Day, listed_on: Date) -> Text {
  date = Date.from_day_number(day.clamp(0, 2_932_896))
  short = "{time.month_names[date.month - 1].first_chars(3)} {date.day}"
  if (day - listed_on.day_number()).abs() < 150 { short } else { "{short} {date.year}" }
}

fn small_number(word: Str) -> Int? {
  if word.size <= 4 { word.parse_digits(10) } else { none }
}
