// Finds the dates in a line of the kitchen's list. Where one could be read in two ways, it's taken
// as the earlier, since that can't put spoiled food on the table.
import time { Date }
import ../rules/amounts { whole }
import ../rules/ledger { Day }
import ./numbers { fraction, read_number }
import ./words { Cursor, is_punctuation }

// `today` is the day that the list was written, which "Tue" and "tomorrow" count from.
pub data Calendar { today: Date, is_month_first: Bool = true }

pub data Dates { use_by: Day? = none, bought: Day? = none, is_unreadable: Bool = false }

// Of two dates of one kind, the earlier counts.
pub fn Dates.with_earlier(self, other: Dates) -> Dates {
  Dates {
    use_by: earlier(@use_by, other.use_by),
    bought: earlier(@bought, other.bought),
    is_unreadable: @is_unreadable or other.is_unreadable,
  }
}

fn earlier(first: Day?, second: Day?) -> Day? { [first, second].filter_map(day => day).min() }

type Direction = ahead | back

const weekdays: List<Str> = [
  "monday", "tuesday", "wednesday", "thursday", "friday", "saturday", "sunday",
]

const months: List<Str> = [
  "january", "february", "march", "april", "may", "june", "july", "august", "september", "october",
  "november", "december",
]

const lead_words: List<Str> = ["use", "best", "sell", "good", "eat", "keeps", "goes"]

const deadline_words: List<Str> = [
  "by", "before", "until", "till", "til", "thru", "through", "exp", "expires", "expiry", "expiring",
  "expiration", "bb", "due", "within",
]

const deadline_phrases: List<List<Text>> = [
  ["goes", "bad"],
  ["goes", "off"],
  ["go", "bad"],
  ["go", "off"],
  ["good", "for"],
  ["used", "by"],
]

// Returns the line's dates, and the words that are left without them.
pub fn take_dates(words: [Text], calendar: Calendar) -> (Dates, List<Text>) {
  var cursor = Cursor { words }, dates = Dates {}, rest = List<Text>()
  while cursor.at < words.size {
    word = words[cursor.at]
    if not read_dating(edit cursor, calendar, edit dates) {
      rest.push(word)
      cursor.at += 1
    } else if word == "opened" {
      rest.push(word)  // "Opened Tuesday" is about the amount too.
    }
  }

  (dates, rest)
}

// The words that come before the line's first use-by date, without any other dates.
pub fn before_use_by(words: [Text], calendar: Calendar) -> List<Text>? {
  var cursor = Cursor { words }, dates = Dates {}
  while cursor.at < words.size {
    start = copy cursor.at
    if not read_dating(edit cursor, calendar, edit dates) { cursor.at += 1 }
    if dates.use_by is not none { return take_dates(words[..start], calendar).1 }
  }

  none
}

// Reads a phrase such as "use by Tue" or "bought Jan 3", and returns false if there's none here.
fn read_dating(edit cursor: Cursor, calendar: Calendar, edit dates: Dates) -> Bool {
  var ahead = copy cursor
  has_phrase = deadline_phrases.any(phrase => ahead.skip_phrase(phrase))
  has_lead = ahead.skip(lead_words)
  if ahead.skip(deadline_words) or has_phrase {
    match read_date(edit ahead, calendar, :ahead) else read_days_to_come(edit ahead, calendar) {
      some(day) => dates.expire(day)
      none => dates.is_unreadable = true
    }
  } else if ahead.skip(["expired", "spoiled", "moldy", "mouldy"])
      or ahead.skip_phrase(["out", "of", "date"]) {
    yesterday = calendar.today.day_number() - 1
    dates.expire(min(read_date(edit ahead, calendar, :back) else yesterday, yesterday))
  } else if ahead.skip(["bought", "from", "since", "opened"]) {
    day = read_date(edit ahead, calendar, :back) else return false
    dates.bought = earlier(dates.bought, day)
  } else {
    // A date with no such word has to end its clause, unlike the "sun" of sun-dried tomatoes.
    if fraction(ahead.peek()) is not none or ahead.peek().has('.') { return false }
    day = read_date(edit ahead, calendar, :ahead) else return false
    if not has_lead and ahead.peek() != "" and not is_punctuation(ahead.peek()) { return false }
    dates.expire(day)
  }

  cursor.at = ahead.at
  true
}

fn Dates.expire(edit self, day: Day) { @use_by = earlier(@use_by, day) }

// Reads "2 more days" or "another week". The cursor only moves if it's one of those.
fn read_days_to_come(edit cursor: Cursor, calendar: Calendar) -> Day? {
  var ahead = copy cursor
  while ahead.skip([":", "in", "about"]) {}
  is_another = ahead.skip(["another"])
  count = read_number(edit ahead) else if is_another { whole } else { return none }
  ahead.skip(["more"])
  days = if ahead.skip(["week", "weeks"]) { 7 } else { 1 }
  if days == 1 and not ahead.skip(["day", "days"]) { return none }
  cursor.at = ahead.at
  calendar.today.day_number() + count * days / whole
}

// The cursor only moves if there's a date.
fn read_date(edit cursor: Cursor, calendar: Calendar, direction: Direction) -> Day? {
  var ahead = copy cursor
  while ahead.skip(["on", "date", "this", "the"]) or (ahead.at > 0 and ahead.skip([":"])) {}
  day = try (read_relative(edit ahead, calendar, direction)
    else read_calendar_date(edit ahead, calendar)
    else read_day_of_month(edit ahead, calendar))
  cursor.at = ahead.at
  day
}

fn read_relative(edit cursor: Cursor, calendar: Calendar, direction: Direction) -> Day? {
  today: Day = calendar.today.day_number()
  (day, length) = match (cursor.peek(), cursor.peek(1), cursor.peek(2)) {
    ("today" | "tonight", _, _) => (today, 1)
    ("tomorrow", _, _) => (today + 1, 1)
    ("yesterday", _, _) => (today - 1, 1)
    ("last", "week", _) => (today - 7, 2)
    ("in", count, "day" | "days") => (today + try small_number(count), 3)
    (count, "day" | "days", "ago") => (today - try small_number(count), 3)
    (count, "day" | "days", "left") => (today + try small_number(count), 3)
    (count, "day" | "days", _) if direction == :ahead => (today + try small_number(count), 2)
    ("next", name, _) => (try weekday_from(today + 1, name, :ahead), 2)
    ("last", name, _) => (try weekday_from(today - 1, name, :back), 2)
    (name, _, _) => (try weekday_from(today, name, direction), 1)
  }

  // In "Tue Jan 19", the date says which Tuesday.
  cursor.at += length
  read_calendar_date(edit cursor, calendar) else day
}

fn weekday_from(start: Day, name: Str, direction: Direction) -> Day? {
  wanted = try find_name(weekdays, if name == "weds" { "wed" } else { name })

  // Day 0 was a Thursday.
  gap = wanted - (start + 3).floor_mod(7)
  if direction == :ahead { start + gap.floor_mod(7) } else { start - (-gap).floor_mod(7) }
}

fn find_name(names: [Str], word: Str) -> Int? {
  if word.size < 3 { none } else { names.find_where(name => name.starts_with(word)) }
}

fn read_calendar_date(edit cursor: Cursor, calendar: Calendar) -> Day? {
  var ahead = copy cursor
  (year, month, day) = try if ahead.peek().has('/') or ahead.peek().has('.') {
    read_numeric(edit ahead, calendar)
  } else if ahead.peek(1) == "-" and ahead.peek(3) == "-" {
    read_iso(edit ahead)
  } else {
    read_spelled(edit ahead)
  }

  // With no year, it's the nearest such date, whether that's past or to come.
  this_year: Int = calendar.today.year
  years: List<Int> = if year is some(given) {
    [given]
  } else {
    [this_year - 1, this_year, this_year + 1]
  }

  found = try nearest(years.filter_map(it => Date.of(it, month, day)), calendar)
  cursor.at = ahead.at
  found
}

// Reads "15th" as the nearest such day, whether that's past or to come.
fn read_day_of_month(edit cursor: Cursor, calendar: Calendar) -> Day? {
  if cursor.peek(1) is not ("st" | "nd" | "rd" | "th") { return none }
  day = try read_day(edit cursor)
  nearby = [-1, 0, 1].filter_map(step => calendar.today.plus_months(step))
  nearest(nearby.filter_map(it => Date.of(it.year, it.month, day)), calendar)
}

fn nearest(dates: [Date], calendar: Calendar) -> Day? {
  (try dates.min_by(date => time.days_between(calendar.today, date).abs())).day_number()
}

// Reads 1/14, 1/14/27, 14.1.2027 or 03/2028.
fn read_numeric(edit cursor: Cursor, calendar: Calendar) -> (Int?, Int, Int)? {
  text = cursor.peek().replace(".", "/")
  numbers = text.split('/').list().map(part => small_number(part) else 0)
  cursor.at += 1
  (first, second, year): (Int, Int, Int?) = match numbers[..] {
    [month, year] if year >= 2000 => return (some(year), month, 1)
    [first, second] => (first, second, none)
    [first, second, year] => (first, second, some(if year < 100 { 2000 + year } else { year }))
    else => return none
  }

  is_month_first = second > 12 or (first <= 12 and calendar.is_month_first)
  if is_month_first { (year, first, second) } else { (year, second, first) }
}

fn read_iso(edit cursor: Cursor) -> (Int?, Int, Int)? {
  year = try read_year(edit cursor)
  (month, day) = (try small_number(cursor.peek(1)), try small_number(cursor.peek(3)))
  cursor.at += 4
  (some(year), month, day)
}

// Reads "Jan 14", "14th of January", "Jan 14, 2027" or "March 2028".
fn read_spelled(edit cursor: Cursor) -> (Int?, Int, Int)? {
  day_before = read_day(edit cursor)
  if day_before is not none { cursor.skip(["of"]) }
  month = (try find_name(months, cursor.peek())) + 1
  cursor.at += 1
  day = day_before else read_day(edit cursor)
  year = read_year(edit cursor)
  if day is none and year is none { none } else { (year, month, day else 1) }
}

fn read_day(edit cursor: Cursor) -> Int? {
  day = try small_number(cursor.peek())
  if day > 31 { return none }
  cursor.at += 1
  cursor.skip(["st", "nd", "rd", "th"])
  day
}

fn read_year(edit cursor: Cursor) -> Int? {
  gap = if cursor.peek() == "," { 1 } else { 0 }
  year = try small_number(cursor.peek(gap))
  if not (2000 <= year < 2200) or cursor.peek(gap + 1) is "g" | "ml" { return none }
  cursor.at += gap + 1
  year
}

fn small_number(word: Str) -> Int? {
  if word.size <= 4 { word.parse_digits(10) } else { none }
}
