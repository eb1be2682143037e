// Finds the dates in a line of the kitchen's list. Where one could be read in two ways, it's taken
// as the earlier, since that can't put spoiled food on the table.
import ../rules/ledger { Day }
import ./cues {
  arrivals, begins_deadline, changes, deadline_phrases, deadline_words, ends_date, lead_words,
  purchases, spoiled_phrases,
}
import ./days { Calendar, could_be_amount, days_in, read_date, read_span, weekday_named }
import ./handling { says_opened, says_thawed }
import ./places { is_place }
import ./remarks { is_no_name }
import ./times { after_time_words, skip_time_words }
import ./words { Cursor, is_punctuation }

// `bought` is the day that a food's usual life counts from. `cooked` is also for one that was
// thawed. `opened` and `thawed` cut its life short, whatever its `use_by` is. `arrived` is a day of
// buying that's believed, so the food wasn't there before it, even if the list is older. If it
// `has_unread_day`, it was bought, opened or the like at some time that isn't known to be any day.
//
// A bare weekday may only say when the food was bought. So the coming such days are kept apart in
// `weekdays`, beside all the `past_days` that were given, until the dates are `settled`.
pub data Dates {
  use_by: Day? = none,
  bought: Day? = none,
  arrived: Day? = none,
  cooked: Day? = none,
  opened: Day? = none,
  thawed: Day? = none,
  is_unreadable: Bool = false,
  has_unread_day: Bool = false,
  weekdays: List<Day> = [],
  past_days: List<Day> = [],
}

// Of two dates of one kind, the earlier counts.
pub fn Dates.with_earlier(self, other: Dates) -> Dates {
  Dates {
    use_by: earlier(@use_by, other.use_by),
    bought: earlier(@bought, other.bought),
    arrived: earlier(@arrived, other.arrived),
    cooked: earlier(@cooked, other.cooked),
    opened: earlier(@opened, other.opened),
    thawed: earlier(@thawed, other.thawed),
    is_unreadable: @is_unreadable or other.is_unreadable,
    has_unread_day: @has_unread_day or other.has_unread_day,
    weekdays: @weekdays + other.weekdays,
    past_days: @past_days + other.past_days,
  }
}

// A bare weekday is a use-by date, unless one of the past days fell on it.
pub fn Dates.settled(self) -> Dates {
  others = @weekdays.filter(day => @past_days.all(past => (day - past) % 7 != 0))
  Dates { ..self, use_by: earlier(@use_by, others.min()), weekdays: [], past_days: [] }
}

pub fn Dates.has_past_day(self) -> Bool { @bought is not none or @has_unread_day }

pub fn Dates.has_use_by(self) -> Bool { @use_by is not none or not @weekdays.is_empty() }

// If the words say that the food was opened or thawed, that was on `day` at the latest.
pub fn Dates.handled_by(take self, day: Day, words: [Text]) -> Dates {
  if says_opened(words) { @opened = earlier(@opened, day) }
  if says_thawed(words) { @thawed = earlier(@thawed, day) }
  self
}

pub fn Dates.has_any_written(self) -> Bool { @has_use_by() or @has_past_day() or @is_unreadable }

pub fn earlier(first: Day?, second: Day?) -> Day? { [first, second].filter_map(day => day).min() }

// A `bare` date has no word to say what it is, as in "milk, Tue", and is taken as a use-by date.
type Dating = deadline | bare | past

// Returns the line's dates, and the words that are left without them. `now` is the day that it
// really is, and with none, no day of buying is believed.
pub fn take_dates(words: [Text], calendar: Calendar, now: Day? = none) -> (Dates, List<Text>) {
  var cursor = Cursor { words }, dates = Dates {}, rest = List<Text>()
  while cursor.at < words.size {
    word = words[cursor.at]
    dating = read_dating(edit cursor, calendar, now, edit dates)
    if dating is none {
      rest.push(word)
      cursor.at += 1
    } else if changes.has(word) {
      rest.push(word)
    } else if dating == :past and not arrivals.has(word) {
      drop_purchase(edit rest)
    }
  }

  (dates, rest)
}

// The start of "bought at Costco in January" is no more a food than its end is.
fn drop_purchase(edit words: List<Text>) {
  at = words.find_last_where(word => purchases.has(word)) else return
  shop = words[at + 1..].filter(word => word != ",")
  is_shop = shop.first() is some("at" | "from")
    and shop.size <= 4
    and not shop.any(word => is_punctuation(word) or is_place(word) or word[0].is_digit())
  words.remove_range(at, if is_shop { words.size } else { at + 1 })
}

// The dates that a heading gives to all that's under it. A bare one may be the list's own.
pub fn dates_of_heading(heading: [Text], calendar: Calendar) -> Dates {
  var cursor = Cursor { words: heading }, found = Dates {}
  while cursor.at < heading.size {
    var dates = Dates {}
    match read_dating(edit cursor, calendar, none, edit dates) {
      some(:deadline | :past) => found = found.with_earlier(Dates { ..dates, is_unreadable: false })
      some(:bare) => {}
      none => cursor.at += 1
    }
  }

  found.handled_by(calendar.today.day_number(), heading)
}

// The `words` that come before a use-by date, without any other dates.
pub data Lead { words: List<Text>, is_to_weekday: Bool }

// There's one for each of the line's sure use-by dates, up to the first that's no bare weekday.
// That of "for Friday" or "5 days" may be something else, such as a plan or an age.
pub fn leads_to_use_by(words: [Text], calendar: Calendar, now: Day?) -> List<Lead> {
  var cursor = Cursor { words }, leads = List<Lead>()
  while cursor.at < words.size {
    start = copy cursor.at
    var dates = Dates {}
    dating = read_dating(edit cursor, calendar, now, edit dates) else {
      cursor.at += 1
      continue
    }

    is_span = days_in(words[cursor.at - 1]) is not none and words[start] != "in"
    is_unsure = dating == :bare and (is_span or (start > 0 and is_no_name(words[start - 1])))
    if is_unsure or not dates.has_use_by() { continue }
    before = take_dates(words[..start], calendar, now: now).1
    leads.push(Lead { words: before, is_to_weekday: dates.use_by is none })
    if dates.use_by is not none { break }
  }

  leads
}

// Whether some words about time that came next would say when the food was bought, or the like.
pub fn ends_in_event(words: [Text]) -> Bool {
  event_before(Cursor { words, at: words.size }) is not none
}

// The words that come before any "bought", "purchased" or "got".
pub fn before_purchase(words: [Text]) -> [Text] {
  words[..words.find_where(word => purchases.has(word)) else words.size]
}

// Reads a phrase such as "use by Tue" or "bought Jan 3". The cursor only moves if there's one here.
fn read_dating(edit cursor: Cursor, calendar: Calendar, now: Day?, edit dates: Dates) -> Dating? {
  var ahead = copy cursor, dating = Dating.deadline
  has_phrase = deadline_phrases.any(phrase => ahead.skip_phrase(phrase))
  has_lead = ahead.skip(lead_words)
  if ahead.skip(deadline_words) or has_phrase {
    match read_date(edit ahead, calendar, :ahead) {
      some(day) => dates.expire(day)
      none => {
        // "Bought at Costco before Christmas" has no use-by date.
        if read_other_time(edit cursor, calendar, edit dates) { return :past }
        dates.is_unreadable = true
      }
    }
  } else if skip_spoiled(edit ahead) {
    yesterday = calendar.today.day_number() - 1
    dates.expire(min(read_date(edit ahead, calendar, :back) else yesterday, yesterday))
  } else if now is some(today) and read_purchase(edit ahead, calendar, today) is some(day) {
    dates = dates.with_earlier(Dates { bought: day, arrived: day, past_days: [day] })
    dating = :past
  } else if (read_event(edit ahead, calendar) else read_age(edit ahead, calendar)) is some(day) {
    dates.note_event(cursor, day, calendar)
    dating = :past
  } else if read_other_time(edit cursor, calendar, edit dates) {
    return :past
  } else {
    // A date with no such word has to end its clause, unlike the "sun" of sun-dried tomatoes.
    if could_be_amount(ahead.peek()) { return none }
    day = try read_date(edit ahead, calendar, :ahead)
    if not has_lead and not ahead.ends_clause() { return none }

    // Nor is "aged 12 months" or "enough for a week" one.
    is_long = days_in(ahead.words[ahead.at - 1]) is some(days) and days > 1
    if is_long and not has_lead and cursor.peek() is not ("in" | "last") { return none }
    if not has_lead { dating = :bare }
    is_weekday = weekday_named(ahead.peek(-1)) is not none
    if is_weekday and not has_lead { dates.weekdays.push(day) } else { dates.expire(day) }
  }

  cursor.at = ahead.at
  dating
}

// The `event` is at a word such as "bought", and there's no `day` if that couldn't be read.
fn Dates.note_event(edit self, event: Cursor, day: Day?, calendar: Calendar) {
  latest: Day = day else calendar.today.day_number()

  // Food doesn't age in the freezer.
  if event.peek() != "frozen" {
    @bought = earlier(@bought, day)
    if day is some(past) { @past_days.push(past) } else { @has_unread_day = true }
  }

  if event.peek() is "made" | "cooked" | "thawed" | "defrosted" {
    @cooked = earlier(@cooked, latest)
  }

  // In "open since Monday", it's the words before that say what was done.
  start = if event.peek() == "since" { 0 } else { event.at }
  self = @handled_by(latest, event.words[start..event.at + 1])
}

// Reads "bought last weekend", or the last word of "bought on sale yesterday". The cursor only
// moves if these are words about time that follow an event.
fn read_other_time(edit cursor: Cursor, calendar: Calendar, edit dates: Dates) -> Bool {
  var start = copy cursor
  is_at_event = start.skip(arrivals) or start.skip(changes)
  if is_at_event { start.skip([":"]) }
  var end = copy start
  if not skip_time_words(edit end) { return false }
  event = if is_at_event { copy cursor } else { event_before(cursor) else return false }

  var day = read_date(edit start, calendar, :back), own = copy event
  if start.at < end.at { day = none }
  has_its_day = read_event(edit own, calendar) is not none
  follows_comma = not is_at_event and cursor.peek(-1) == ","

  // These are bare dates, as in "opened, Friday" and "from Costco, Friday", or amounts such as
  // "2-3".
  is_apart = follows_comma and (event.peek() is "from" | "since" or event.peek(1) == ",")
  is_bare = match day {
    some(found) => found > calendar.today.day_number() or has_its_day or is_apart
    none => has_its_day and follows_comma
  }

  if is_bare { return false }
  dates.note_event(event, day, calendar)
  cursor.at = max(start.at, end.at)
  true
}

// The "bought" or "opened" that the words here follow, with no plan or use-by date in between.
fn event_before(cursor: Cursor) -> Cursor? {
  words = cursor.words[..cursor.at - if cursor.peek(-1) == "," { 1 } else { 0 }]
  at = try words.find_last_where(word => arrivals.has(word) or changes.has(word))
  between = words[at + 1..].filter(word => word is not ("(" | "-" | ":"))
  is_cut_off = between.any(word => {
    begins_deadline(word) or word is "," | ")" | "for" | "and" | "next" | "aged" | "lasts"
  })

  // In "cooked ham Tuesday", it's part of a name.
  is_verb = arrivals.has(words[at])
    or after_time_words(between).is_empty()
    or between.first() is some("it" | "them" | "at" | "in" | "on")
  if is_verb and not is_cut_off { Cursor { words: cursor.words, at } } else { none }
}

// Moves past "gone off" or "2 days past its date", if that's next.
fn skip_spoiled(edit cursor: Cursor) -> Bool {
  if spoiled_phrases.any(phrase => cursor.skip_phrase(phrase)) { return true }

  var ahead = copy cursor
  _ = read_span(edit ahead)
  if not ahead.skip(["past"]) { return false }
  ahead.skip(["its", "it's", "their", "the"])
  if not ahead.skip(["date", "dates"]) and not ahead.ends_clause() { return false }
  cursor.at = ahead.at
  true
}

// Reads "bought Mar 3" or "got at Costco on 3/3". The cursor only moves if that's to be believed.
fn read_purchase(edit cursor: Cursor, calendar: Calendar, now: Day) -> Day? {
  var ahead = copy cursor
  if not ahead.skip(purchases) { return none }
  is_like_amount = could_be_amount(ahead.peek())
  day = try (read_date(edit ahead, calendar, :back)
    else read_date_after_shop(edit ahead, calendar, now))

  // There's no telling when a line was typed, so only a calendar date can be after the list's own.
  said = cursor.words[cursor.at..ahead.at]
  is_calendar_date = said.any(word => word[0].is_digit()) and said.all(it => days_in(it) is none)
  if day > now or (day > calendar.today.day_number() and not is_calendar_date) { return none }

  // "Bought 3/4 lb" and "got sun-dried tomatoes" have no date.
  if (is_like_amount or not is_calendar_date) and not ends_date(ahead) { return none }
  cursor.at = ahead.at
  day
}

// Reads "thawed Thursday" or "bought at Costco on Jan 3". The cursor only moves if it's one of
// those.
fn read_event(edit cursor: Cursor, calendar: Calendar) -> Day? {
  var ahead = copy cursor
  if not ahead.skip(arrivals) and not ahead.skip(changes) { return none }
  if ahead.peek() == "sun" and ahead.peek(1) == "dried" { return none }

  // Other words may come before an amount or a use-by date, as in "got 1/2 lb" or "open 3/20".
  is_plain = cursor.peek() is "bought" | "from" | "since" | "opened"
  if not is_plain and could_be_amount(ahead.peek()) { return none }
  listed_on = calendar.today.day_number()
  day = try (read_date(edit ahead, calendar, :back)
    else read_date_after_shop(edit ahead, calendar, listed_on))
  if not is_plain and day > listed_on { return none }
  cursor.at = ahead.at
  day
}

// Reads "at Trader Joe's on Friday".
fn read_date_after_shop(edit cursor: Cursor, calendar: Calendar, latest: Day) -> Day? {
  if not cursor.skip(["at", "from"]) { return none }
  for _ in 0..3 {
    if begins_deadline(cursor.peek()) or cursor.ends_clause() { return none }
    cursor.at += 1
    day = read_date(edit cursor, calendar, :back) else continue
    return if day <= latest { day } else { none }
  }

  none
}

// Reads "a week old". The cursor only moves if that ends its clause, unlike "2 day-old rolls".
fn read_age(edit cursor: Cursor, calendar: Calendar) -> Day? {
  var ahead = copy cursor
  span = try read_span(edit ahead)
  if not ahead.skip(["old"]) or not ahead.ends_clause() { return none }
  cursor.at = ahead.at
  calendar.today.day_number() - span.most
}

fn Dates.expire(edit self, day: Day) { @use_by = earlier(@use_by, day) }
