// Finds the dates in a line of the kitchen's list. Where one could be read in two ways, it's taken
// as the earlier, since that can't put spoiled food on the table.
import time { Date }
import ../rules/amounts { whole }
import ../rules/ledger { Day }
import ./handling { says_opened, says_thawed }
import ./numbers { fraction, read_number }
import ./places { is_place }
import ./remarks { is_no_name }
import ./times { after_time_words, skip_time_words }
import ./words { Cursor, is_punctuation, split }

// `today` is the day that the list was written, which "Tue" and "tomorrow" count from.
pub data Calendar { today: Date, is_month_first: Bool = true }

// `bought` is the day that a food's usual life counts from. `cooked` is also for one that was
// thawed. `opened` and `thawed` cut its life short, whatever its `use_by` is. `arrived` is a day of
// buying that's believed, so the food wasn't there before it, even if the list is older. If it
// `has_unread_day`, it was bought, opened or the like at some time that isn't known to be any day.
//
// A bare weekday may only say when the food was bought. So the coming such days are kept apart in
// `weekdays`, beside all the `past_days` that were given, until the dates are `settled`.
pub data Dates {
  use_by: Day? = none,
  bought: Day? = none,
  arrived: Day? = none,
  cooked: Day? = none,
  opened: Day? = none,
  thawed: Day? = none,
  is_unreadable: Bool = false,
  has_unread_day: Bool = false,
  weekdays: List<Day> = [],
  past_days: List<Day> = [],
}

// Of two dates of one kind, the earlier counts.
pub fn Dates.with_earlier(self, other: Dates) -> Dates {
  Dates {
    use_by: earlier(@use_by, other.use_by),
    bought: earlier(@bought, other.bought),
    arrived: earlier(@arrived, other.arrived),
    cooked: earlier(@cooked, other.cooked),
    opened: earlier(@opened, other.opened),
    thawed: earlier(@thawed, other.thawed),
    is_unreadable: @is_unreadable or other.is_unreadable,
    has_unread_day: @has_unread_day or other.has_unread_day,
    weekdays: @weekdays + other.weekdays,
    past_days: @past_days + other.past_days,
  }
}

// A bare weekday is a use-by date, unless one of the past days fell on it.
pub fn Dates.settled(self) -> Dates {
  others = @weekdays.filter(day => @past_days.all(past => (day - past) % 7 != 0))
  Dates { ..self, use_by: earlier(@use_by, others.min()), weekdays: [], past_days: [] }
}

pub fn Dates.has_past_day(self) -> Bool { @bought is not none or @has_unread_day }

pub fn Dates.has_use_by(self) -> Bool { @use_by is not none or not @weekdays.is_empty() }

// If the words say that the food was opened or thawed, that was on `day` at the latest.
pub fn Dates.handled_by(take self, day: Day, words: [Text]) -> Dates {
  if says_opened(words) { @opened = earlier(@opened, day) }
  if says_thawed(words) { @thawed = earlier(@thawed, day) }
  self
}

pub fn Dates.has_any_written(self) -> Bool { @has_use_by() or @has_past_day() or @is_unreadable }

pub fn earlier(first: Day?, second: Day?) -> Day? { [first, second].filter_map(day => day).min() }

type Direction = ahead | back

// A `bare` date has no word to say what it is, as in "milk, Tue", and is taken as a use-by date.
type Dating = deadline | bare | past

const weekdays: List<Str> = [
  "monday", "tuesday", "wednesday", "thursday", "friday", "saturday", "sunday",
]

const months: List<Str> = [
  "january", "february", "march", "april", "may", "june", "july", "august", "september", "october",
  "november", "december",
]

const lead_words: List<Str> = ["use", "best", "sell", "good", "eat", "keeps", "goes"]

const deadline_words: List<Str> = [
  "by", "before", "until", "till", "til", "thru", "through", "exp", "expires", "expiry", "expiring",
  "expiration", "bb", "due", "within",
]

const deadline_phrases: List<List<Text>> = [
  ["goes", "bad"],
  ["goes", "off"],
  ["go", "bad"],
  ["go", "off"],
  ["good", "for"],
  ["used", "by"],
]

const spoiled_phrases: List<List<Text>> = [
  "expired", "spoiled", "moldy", "mouldy", "rotten", "out of date", "gone off", "gone bad",
  "went off", "went bad", "smells off", "smells bad",
].map(phrase => split(phrase))

// A food's usual life counts from the day that follows one of these.
const arrivals: List<Str> = ["bought", "purchased", "got", "packed", "made", "from", "since"]

// Of those, only these say that it wasn't in the kitchen before.
const purchases: List<Str> = ["bought", "purchased", "got"]

// These say how the food is now, as well as since when.
const changes: List<Str> = ["opened", "open", "thawed", "defrosted", "cooked", "frozen"]

// Returns the line's dates, and the words that are left without them. `now` is the day that it
// really is, and with none, no day of buying is believed.
pub fn take_dates(words: [Text], calendar: Calendar, now: Day? = none) -> (Dates, List<Text>) {
  var cursor = Cursor { words }, dates = Dates {}, rest = List<Text>()
  while cursor.at < words.size {
    word = words[cursor.at]
    dating = read_dating(edit cursor, calendar, now, edit dates)
    if dating is none {
      rest.push(word)
      cursor.at += 1
    } else if changes.has(word) {
      rest.push(word)
    } else if dating == :past and not arrivals.has(word) {
      drop_purchase(edit rest)
    }
  }

  (dates, rest)
}

// The start of "bought at Costco in January" is no more a food than its end is.
fn drop_purchase(edit words: List<Text>) {
  at = words.find_last_where(word => purchases.has(word)) else return
  shop = words[at + 1..].filter(word => word != ",")
  is_shop = shop.first() is some("at" | "from")
    and shop.size <= 4
    and not shop.any(word => is_punctuation(word) or is_place(word) or word[0].is_digit())
  words.remove_range(at, if is_shop { words.size } else { at + 1 })
}

// The dates that a heading gives to all that's under it. A bare one may be the list's own.
pub fn dates_of_heading(heading: [Text], calendar: Calendar) -> Dates {
  var cursor = Cursor { words: heading }, found = Dates {}
  while cursor.at < heading.size {
    var dates = Dates {}
    match read_dating(edit cursor, calendar, none, edit dates) {
      some(:deadline | :past) => found = found.with_earlier(Dates { ..dates, is_unreadable: false })
      some(:bare) => {}
      none => cursor.at += 1
    }
  }

  found.handled_by(calendar.today.day_number(), heading)
}

// The `words` that come before a use-by date, without any other dates.
pub data Lead { words: List<Text>, is_to_weekday: Bool }

// There's one for each of the line's sure use-by dates, up to the first that's no bare weekday.
// That of "for Friday" or "5 days" may be something else, such as a plan or an age.
pub fn leads_to_use_by(words: [Text], calendar: Calendar, now: Day?) -> List<Lead> {
  var cursor = Cursor { words }, leads = List<Lead>()
  while cursor.at < words.size {
    start = copy cursor.at
    var dates = Dates {}
    dating = read_dating(edit cursor, calendar, now, edit dates) else {
      cursor.at += 1
      continue
    }

    is_span = days_in(words[cursor.at - 1]) is not none and words[start] != "in"
    is_unsure = dating == :bare and (is_span or (start > 0 and is_no_name(words[start - 1])))
    if is_unsure or not dates.has_use_by() { continue }
    before = take_dates(words[..start], calendar, now: now).1
    leads.push(Lead { words: before, is_to_weekday: dates.use_by is none })
    if dates.use_by is not none { break }
  }

  leads
}

// Whether some words about time that came next would say when the food was bought, or the like.
pub fn ends_in_event(words: [Text]) -> Bool {
  event_before(Cursor { words, at: words.size }) is not none
}

// The words that come before any "bought", "purchased" or "got".
pub fn before_purchase(words: [Text]) -> [Text] {
  words[..words.find_where(word => purchases.has(word)) else words.size]
}

// Reads a phrase such as "use by Tue" or "bought Jan 3". The cursor only moves if there's one here.
fn read_dating(edit cursor: Cursor, calendar: Calendar, now: Day?, edit dates: Dates) -> Dating? {
  var ahead = copy cursor, dating = Dating.deadline
  has_phrase = deadline_phrases.any(phrase => ahead.skip_phrase(phrase))
  has_lead = ahead.skip(lead_words)
  if ahead.skip(deadline_words) or has_phrase {
    match read_date(edit ahead, calendar, :ahead) {
      some(day) => dates.expire(day)
      none => {
        // "Bought at Costco before Christmas" has no use-by date.
        if read_other_time(edit cursor, calendar, edit dates) { return :past }
        dates.is_unreadable = true
      }
    }
  } else if skip_spoiled(edit ahead) {
    yesterday = calendar.today.day_number() - 1
    dates.expire(min(read_date(edit ahead, calendar, :back) else yesterday, yesterday))
  } else if now is some(today) and read_purchase(edit ahead, calendar, today) is some(day) {
    dates = dates.with_earlier(Dates { bought: day, arrived: day, past_days: [day] })
    dating = :past
  } else if (read_event(edit ahead, calendar) else read_age(edit ahead, calendar)) is some(day) {
    dates.note_event(cursor, day, calendar)
    dating = :past
  } else if read_other_time(edit cursor, calendar, edit dates) {
    return :past
  } else {
    // A date with no such word has to end its clause, unlike the "sun" of sun-dried tomatoes.
    if could_be_amount(ahead.peek()) { return none }
    day = try read_date(edit ahead, calendar, :ahead)
    if not has_lead and not ends_clause(ahead) { return none }

    // Nor is "aged 12 months" or "enough for a week" one.
    is_long = days_in(ahead.words[ahead.at - 1]) is some(days) and days > 1
    if is_long and not has_lead and cursor.peek() is not ("in" | "last") { return none }
    if not has_lead { dating = :bare }
    is_weekday = weekday_named(ahead.peek(-1)) is not none
    if is_weekday and not has_lead { dates.weekdays.push(day) } else { dates.expire(day) }
  }

  cursor.at = ahead.at
  dating
}

// The `event` is at a word such as "bought", and there's no `day` if that couldn't be read.
fn Dates.note_event(edit self, event: Cursor, day: Day?, calendar: Calendar) {
  latest: Day = day else calendar.today.day_number()

  // Food doesn't age in the freezer.
  if event.peek() != "frozen" {
    @bought = earlier(@bought, day)
    if day is some(past) { @past_days.push(past) } else { @has_unread_day = true }
  }

  if event.peek() is "made" | "cooked" | "thawed" | "defrosted" {
    @cooked = earlier(@cooked, latest)
  }

  // In "open since Monday", it's the words before that say what was done.
  start = if event.peek() == "since" { 0 } else { event.at }
  self = @handled_by(latest, event.words[start..event.at + 1])
}

// Reads "bought last weekend", or the last word of "bought on sale yesterday". The cursor only
// moves if these are words about time that follow an event.
fn read_other_time(edit cursor: Cursor, calendar: Calendar, edit dates: Dates) -> Bool {
  var start = copy cursor
  is_at_event = start.skip(arrivals) or start.skip(changes)
  if is_at_event { start.skip([":"]) }
  var end = copy start
  if not skip_time_words(edit end) { return false }
  event = if is_at_event { copy cursor } else { event_before(cursor) else return false }

  var day = read_date(edit start, calendar, :back), own = copy event
  if start.at < end.at { day = none }
  has_its_day = read_event(edit own, calendar) is not none
  follows_comma = not is_at_event and cursor.peek(-1) == ","

  // These are bare dates, as in "opened, Friday" and "from Costco, Friday", or amounts such as
  // "2-3".
  is_apart = follows_comma and (event.peek() is "from" | "since" or event.peek(1) == ",")
  is_bare = match day {
    some(found) => found > calendar.today.day_number() or has_its_day or is_apart
    none => has_its_day and follows_comma
  }

  if is_bare { return false }
  dates.note_event(event, day, calendar)
  cursor.at = max(start.at, end.at)
  true
}

// The "bought" or "opened" that the words here follow, with no plan or use-by date in between.
fn event_before(cursor: Cursor) -> Cursor? {
  words = cursor.words[..cursor.at - if cursor.peek(-1) == "," { 1 } else { 0 }]
  at = try words.find_last_where(word => arrivals.has(word) or changes.has(word))
  between = words[at + 1..].filter(word => word is not ("(" | "-" | ":"))
  is_cut_off = between.any(word => {
    begins_deadline(word) or word is "," | ")" | "for" | "and" | "next" | "aged" | "lasts"
  })

  // In "cooked ham Tuesday", it's part of a name.
  is_verb = arrivals.has(words[at])
    or after_time_words(between).is_empty()
    or between.first() is some("it" | "them" | "at" | "in" | "on")
  if is_verb and not is_cut_off { Cursor { words: cursor.words, at } } else { none }
}

// Moves past "gone off" or "2 days past its date", if that's next.
fn skip_spoiled(edit cursor: Cursor) -> Bool {
  if spoiled_phrases.any(phrase => cursor.skip_phrase(phrase)) { return true }

  var ahead = copy cursor
  _ = read_span(edit ahead)
  if not ahead.skip(["past"]) { return false }
  ahead.skip(["its", "it's", "their", "the"])
  if not ahead.skip(["date", "dates"]) and not ends_clause(ahead) { return false }
  cursor.at = ahead.at
  true
}

pub fn could_be_amount(word: Str) -> Bool { fraction(word) is not none or word.has('.') }

pub fn ends_clause(cursor: Cursor) -> Bool { cursor.peek() == "" or is_punctuation(cursor.peek()) }

// Reads "bought Mar 3" or "got at Costco on 3/3". The cursor only moves if that's to be believed.
fn read_purchase(edit cursor: Cursor, calendar: Calendar, now: Day) -> Day? {
  var ahead = copy cursor
  if not ahead.skip(purchases) { return none }
  is_like_amount = could_be_amount(ahead.peek())
  day = try (read_date(edit ahead, calendar, :back)
    else read_date_after_shop(edit ahead, calendar, now))

  // There's no telling when a line was typed, so only a calendar date can be after the list's own.
  said = cursor.words[cursor.at..ahead.at]
  is_calendar_date = said.any(word => word[0].is_digit()) and said.all(it => days_in(it) is none)
  if day > now or (day > calendar.today.day_number() and not is_calendar_date) { return none }

  // "Bought 3/4 lb" and "got sun-dried tomatoes" have no date.
  if (is_like_amount or not is_calendar_date) and not ends_date(ahead) { return none }
  cursor.at = ahead.at
  day
}

pub fn ends_date(cursor: Cursor) -> Bool {
  word = cursor.peek()
  ends_clause(cursor) or begins_deadline(word) or word is "at" | "from" | "in" | "for" | "and"
}

fn begins_deadline(word: Str) -> Bool {
  lead_words.has(word) or deadline_words.has(word) or word is "go" | "expired"
}

// Reads "thawed Thursday" or "bought at Costco on Jan 3". The cursor only moves if it's one of
// those.
fn read_event(edit cursor: Cursor, calendar: Calendar) -> Day? {
  var ahead = copy cursor
  if not ahead.skip(arrivals) and not ahead.skip(changes) { return none }
  if ahead.peek() == "sun" and ahead.peek(1) == "dried" { return none }

  // Other words may come before an amount or a use-by date, as in "got 1/2 lb" or "open 3/20".
  is_plain = cursor.peek() is "bought" | "from" | "since" | "opened"
  if not is_plain and could_be_amount(ahead.peek()) { return none }
  listed_on = calendar.today.day_number()
  day = try (read_date(edit ahead, calendar, :back)
    else read_date_after_shop(edit ahead, calendar, listed_on))
  if not is_plain and day > listed_on { return none }
  cursor.at = ahead.at
  day
}

// Reads "at Trader Joe's on Friday".
fn read_date_after_shop(edit cursor: Cursor, calendar: Calendar, latest: Day) -> Day? {
  if not cursor.skip(["at", "from"]) { return none }
  for _ in 0..3 {
    if begins_deadline(cursor.peek()) or ends_clause(cursor) { return none }
    cursor.at += 1
    day = read_date(edit cursor, calendar, :back) else continue
    return if day <= latest { day } else { none }
  }

  none
}

// Reads "a week old". The cursor only moves if that ends its clause, unlike "2 day-old rolls".
fn read_age(edit cursor: Cursor, calendar: Calendar) -> Day? {
  var ahead = copy cursor
  span = try read_span(edit ahead)
  if not ahead.skip(["old"]) or not ends_clause(ahead) { return none }
  cursor.at = ahead.at
  calendar.today.day_number() - span.most
}

fn Dates.expire(edit self, day: Day) { @use_by = earlier(@use_by, day) }

// In days. The two differ for a range.
data Span { least: Int, most: Int }

// Reads "2 more days", "1-2 weeks" or "another day". The cursor only moves if it's one of those.
fn read_span(edit cursor: Cursor) -> Span? {
  var ahead = copy cursor
  ahead.skip(["about"])
  is_another = ahead.skip(["another"])
  least = read_number(edit ahead) else if is_another { whole } else { return none }
  most = if ahead.skip(["-", "to", "or"]) { try read_number(edit ahead) } else { least }
  ahead.skip(["more"])
  days = try days_in(ahead.peek())
  if most < least { return none }
  cursor.at = ahead.at + 1
  Span { least: least * days / whole, most: (most * days).ceil_div(whole) }
}

table days_in(word: Str) -> Int? {
  "day" or "days"     => 1
  "week" or "weeks"   => 7
  "month" or "months" => 30
  else                => none
}

// The cursor only moves if there's a date.
fn read_date(edit cursor: Cursor, calendar: Calendar, direction: Direction) -> Day? {
  var ahead = copy cursor
  if direction == :back { ahead.skip(["earlier", "sometime"]) }
  while ahead.skip(["on", "date", "this", "the"]) or (ahead.at > 0 and ahead.skip([":"])) {}
  day = try (read_days_away(edit ahead, calendar, direction)
    else read_relative(edit ahead, calendar, direction)
    else read_calendar_date(edit ahead, calendar)
    else read_day_of_month(edit ahead, calendar))
  if direction == :back { ahead.skip(["morning", "afternoon", "evening", "night"]) }
  cursor.at = ahead.at
  day
}

// Reads "in 4 days", "3 days left" or "a week ago". The cursor only moves if it's one of those.
fn read_days_away(edit cursor: Cursor, calendar: Calendar, direction: Direction) -> Day? {
  var ahead = copy cursor
  is_to_come = ahead.skip(["in"])
  span = try read_span(edit ahead)
  is_past =
    ahead.skip(["ago", "old"]) or not (ahead.skip(["left"]) or is_to_come or direction == :ahead)
  cursor.at = ahead.at
  calendar.today.day_number() + if is_past { -span.most } else { span.least }
}

fn read_relative(edit cursor: Cursor, calendar: Calendar, direction: Direction) -> Day? {
  today: Day = calendar.today.day_number()
  (day, length) = match (cursor.peek(), cursor.peek(1)) {
    ("today" | "tonight", _) => (today, 1)
    ("morning" | "afternoon" | "evening", _) if direction == :back and cursor.peek(-1) == "this" =>
      (today, 1)
    ("tomorrow", _) => (today + 1, 1)
    ("yesterday", _) => (today - 1, 1)
    ("last", "night") => (today - 1, 2)
    ("last", "week") => (today - 7, 2)
    ("last", "month") => (today - 30, 2)
    ("next", name) => (try weekday_from(today + 1, name, :ahead), 2)
    ("last", name) => (try weekday_from(today - 1, name, :back), 2)
    (name, _) => (try weekday_from(today, name, direction), 1)
  }

  // In "Tue Jan 19", the date says which Tuesday.
  cursor.at += length
  read_calendar_date(edit cursor, calendar) else day
}

fn weekday_from(start: Day, name: Str, direction: Direction) -> Day? {
  wanted = try weekday_named(name)

  // Day 0 was a Thursday.
  gap = wanted - (start + 3).floor_mod(7)
  if direction == :ahead { start + gap.floor_mod(7) } else { start - (-gap).floor_mod(7) }
}

fn weekday_named(word: Str) -> Int? {
  find_name(weekdays, if word == "weds" { "wed" } else { word })
}

fn find_name(names: [Str], word: Str) -> Int? {
  if word.size < 3 { none } else { names.find_where(name => name.starts_with(word)) }
}

fn read_calendar_date(edit cursor: Cursor, calendar: Calendar) -> Day? {
  var ahead = copy cursor
  (year, month, day) = try if ahead.peek().has('/') or ahead.peek().has('.') {
    read_numeric(edit ahead, calendar)
  } else if ahead.peek(1) == "-" and ahead.peek(3) == "-" {
    read_iso(edit ahead)
  } else {
    read_spelled(edit ahead)
  }

  // With no year, it's the nearest such date, whether that's past or to come.
  this_year: Int = calendar.today.year
  years: List<Int> = if year is some(given) {
    [given]
  } else {
    [this_year - 1, this_year, this_year + 1]
  }

  found = try nearest(years.filter_map(it => Date.of(it, month, day)), calendar)
  cursor.at = ahead.at
  found
}

// Reads "15th" as the nearest such day, whether that's past or to come.
fn read_day_of_month(edit cursor: Cursor, calendar: Calendar) -> Day? {
  if cursor.peek(1) is not ("st" | "nd" | "rd" | "th") { return none }
  day = try read_day(edit cursor)
  nearby = [-1, 0, 1].filter_map(step => calendar.today.plus_months(step))
  nearest(nearby.filter_map(it => Date.of(it.year, it.month, day)), calendar)
}

fn nearest(dates: [Date], calendar: Calendar) -> Day? {
  (try dates.min_by(date => time.days_between(calendar.today, date).abs())).day_number()
}

// Reads 1/14, 1/14/27, 14.1.2027 or 03/2028.
fn read_numeric(edit cursor: Cursor, calendar: Calendar) -> (Int?, Int, Int)? {
  text = cursor.peek().replace(".", "/")
  numbers = text.split('/').list().map(part => small_number(part) else 0)
  cursor.at += 1
  (first, second, year): (Int, Int, Int?) = match numbers[..] {
    [month, year] if year >= 2000 => return (some(year), month, 1)
    [first, second] => (first, second, none)
    [first, second, year] => (first, second, some(if year < 100 { 2000 + year } else { year }))
    else => return none
  }

  is_month_first = second > 12 or (first <= 12 and calendar.is_month_first)
  if is_month_first { (year, first, second) } else { (year, second, first) }
}

fn read_iso(edit cursor: Cursor) -> (Int?, Int, Int)? {
  year = try read_year(edit cursor)
  (month, day) = (try small_number(cursor.peek(1)), try small_number(cursor.peek(3)))
  cursor.at += 4
  (some(year), month, day)
}

// Reads "Jan 14", "14th of January", "Jan 14, 2027" or "March 2028".
fn read_spelled(edit cursor: Cursor) -> (Int?, Int, Int)? {
  day_before = read_day(edit cursor)
  if day_before is not none { cursor.skip(["of"]) }
  month = (try find_name(months, cursor.peek())) + 1
  cursor.at += 1
  day = day_before else read_day(edit cursor)
  year = read_year(edit cursor)
  if day is none and year is none { none } else { (year, month, day else 1) }
}

fn read_day(edit cursor: Cursor) -> Int? {
  day = try small_number(cursor.peek())
  if day > 31 { return none }
  cursor.at += 1
  cursor.skip(["st", "nd", "rd", "th"])
  day
}

fn read_year(edit cursor: Cursor) -> Int? {
  gap = if cursor.peek() == "," { 1 } else { 0 }
  year = try small_number(cursor.peek(gap))
  if not (2000 <= year < 2200) or cursor.peek(gap + 1) is "g" | "ml" { return none }
  cursor.at += gap + 1
  year
}

// Gives "Mar 3", in a way that a list which was begun on `listed_on` reads back as that day.
pub fn write_date(day: Day, listed_on: Date) -> Text {
  date = Date.from_day_number(day.clamp(0, 2_932_896))
  short = "{time.month_names[date.month - 1].first_chars(3)} {date.day}"
  if (day - listed_on.day_number()).abs() < 150 { short } else { "{short} {date.year}" }
}

fn small_number(word: Str) -> Int? {
  if word.size <= 4 { word.parse_digits(10) } else { none }
}
