// Tells what a phrase such as "use by Tue" or "bought Jan 3" says that its day is.
import ../rules/ledger { Day }
import ./cues {
  arrivals, begins_deadline, changes, deadline_phrases, deadline_words, ends_date, lead_words,
  purchases, spoiled_phrases,
}
import ./days { Calendar, could_be_amount, days_in, read_date, read_span, weekday_named }
import ./times { after_time_words, skip_time_words }
import ./words { Cursor }

// When a list was begun, and the day that it really is. Food can be listed as bought on any day up
// to `now`, which is none until "Done shopping".
pub data Timeframe { calendar: Calendar, now: Day? = none }

pub fn Timeframe.listed_on(self) -> Day { @calendar.today.day_number() }

// A `bare` date has no word to say what it is, as in "milk, Tue". A `purchase` is a day of buying
// that's believed. An `event` is any other past day, or none if that can't be read, and the word
// `at` that place says what was done.
pub type Dating =
  | use_by(Day)
  | unread_use_by
  | bare(day: Day, is_weekday: Bool)
  | purchase(Day)
  | event(at: Size, day: Day?)

// `end` is the place of the word after it.
pub data Phrase { dating: Dating, end: Size }

pub fn phrase_at(start: Cursor, timeframe: Timeframe) -> Phrase? {
  calendar = timeframe.calendar
  var rest = copy start
  has_phrase = deadline_phrases.any(phrase => rest.skip_phrase(phrase))
  has_lead = rest.skip(lead_words)
  if rest.skip(deadline_words) or has_phrase { return deadline(start, rest, calendar) }

  // A date is only bare if nothing else explains it.
  spoiled(rest, calendar)
    else past_day(start, rest, timeframe)
    else unmarked_date(start, rest, has_lead, calendar)
}

// The `rest` is what follows "use by" or the like.
fn deadline(start: Cursor, take rest: Cursor, calendar: Calendar) -> Phrase {
  if read_date(edit rest, calendar, :ahead) is some(day) {
    return Phrase { dating: :use_by(day), end: rest.at }
  }

  // "Bought at Costco before Christmas" has no use-by date.
  loose_event(start, calendar) else Phrase { dating: :unread_use_by, end: rest.at }
}

fn spoiled(take rest: Cursor, calendar: Calendar) -> Phrase? {
  if not skip_spoiled(edit rest) { return none }
  yesterday = calendar.today.day_number() - 1
  day = min(read_date(edit rest, calendar, :back) else yesterday, yesterday)
  Phrase { dating: :use_by(day), end: rest.at }
}

// Moves past "gone off" or "2 days past its date", if that's next.
fn skip_spoiled(edit cursor: Cursor) -> Bool {
  if spoiled_phrases.any(phrase => cursor.skip_phrase(phrase)) { return true }

  var ahead = copy cursor
  _ = read_span(edit ahead)
  if not ahead.skip(["past"]) { return false }
  ahead.skip(["its", "it's", "their", "the"])
  if not ahead.skip(["date", "dates"]) and not ahead.ends_clause() { return false }
  cursor.at = ahead.at
  true
}

// Three readers can take a "bought". Each accepts more than the one before and believes less, so
// the strictest has to be tried first.
//
// 1. `believed_purchase` takes "bought Mar 3" after "Done shopping", once that day has come. Only
//    it can make food newer than the list, or keep it from an earlier dinner.
// 2. `dated_event` takes any other day that comes straight after the word or its shop, as in
//    "bought Sat" or "opened Feb 1". The food's life counts from that day.
// 3. `loose_event` takes whatever words about time are left, as in "bought on sale yesterday". If
//    they're no day, as in "bought last weekend", the food's age is unknown.
fn past_day(start: Cursor, rest: Cursor, timeframe: Timeframe) -> Phrase? {
  believed_purchase(rest, timeframe)
    else dated_event(start, rest, timeframe.calendar)
    else loose_event(start, timeframe.calendar)
}

// Such as "bought Mar 3" or "got at Costco on 3/3".
fn believed_purchase(start: Cursor, timeframe: Timeframe) -> Phrase? {
  (calendar, now) = (timeframe.calendar, try timeframe.now)
  var rest = copy start
  if not rest.skip(purchases) { return none }
  is_like_amount = could_be_amount(rest.peek())
  day = try (read_date(edit rest, calendar, :back)
    else read_date_after_shop(edit rest, calendar, now))

  // There's no telling when a line was typed, so only a calendar date can be after the list's own.
  said = start.words[start.at..rest.at]
  is_calendar_date = said.any(word => word[0].is_digit()) and said.all(it => days_in(it) is none)
  if day > now or (day > timeframe.listed_on() and not is_calendar_date) { return none }

  // "Bought 3/4 lb" and "got sun-dried tomatoes" have no date.
  if (is_like_amount or not is_calendar_date) and not ends_date(rest) { return none }
  Phrase { dating: :purchase(day), end: rest.at }
}

// Such as "thawed Thursday" or "a week old".
fn dated_event(start: Cursor, take rest: Cursor, calendar: Calendar) -> Phrase? {
  day = try (read_event(edit rest, calendar) else read_age(edit rest, calendar))
  Phrase { dating: :event(start.at, day), end: rest.at }
}

// Reads "thawed Thursday" or "bought at Costco on Jan 3". The cursor only moves if it's one of
// those.
fn read_event(edit cursor: Cursor, calendar: Calendar) -> Day? {
  var ahead = copy cursor
  if not ahead.skip(arrivals) and not ahead.skip(changes) { return none }
  if ahead.peek() == "sun" and ahead.peek(1) == "dried" { return none }

  // Other words may come before an amount or a use-by date, as in "got 1/2 lb" or "open 3/20".
  is_plain = cursor.peek() is "bought" | "from" | "since" | "opened"
  if not is_plain and could_be_amount(ahead.peek()) { return none }
  listed_on = calendar.today.day_number()
  day = try (read_date(edit ahead, calendar, :back)
    else read_date_after_shop(edit ahead, calendar, listed_on))
  if not is_plain and day > listed_on { return none }
  cursor.at = ahead.at
  day
}

// Reads "at Trader Joe's on Friday".
fn read_date_after_shop(edit cursor: Cursor, calendar: Calendar, latest: Day) -> Day? {
  if not cursor.skip(["at", "from"]) { return none }
  for _ in 0..3 {
    if begins_deadline(cursor.peek()) or cursor.ends_clause() { return none }
    cursor.at += 1
    day = read_date(edit cursor, calendar, :back) else continue
    return if day <= latest { day } else { none }
  }

  none
}

// Reads "a week old". The cursor only moves if that ends its clause, unlike "2 day-old rolls".
fn read_age(edit cursor: Cursor, calendar: Calendar) -> Day? {
  var ahead = copy cursor
  span = try read_span(edit ahead)
  if not ahead.skip(["old"]) or not ahead.ends_clause() { return none }
  cursor.at = ahead.at
  calendar.today.day_number() - span.most
}

// Such as "bought last weekend", or the last word of "bought on sale yesterday".
fn loose_event(start: Cursor, calendar: Calendar) -> Phrase? {
  var rest = copy start
  is_at_event = rest.skip(arrivals) or rest.skip(changes)
  if is_at_event { rest.skip([":"]) }
  var end = copy rest
  if not skip_time_words(edit end) { return none }
  event = if is_at_event { copy start } else { try event_before(start) }

  var day = read_date(edit rest, calendar, :back), own = copy event
  if rest.at < end.at { day = none }
  has_its_day = read_event(edit own, calendar) is not none
  follows_comma = not is_at_event and start.peek(-1) == ","

  // These are bare dates, as in "opened, Friday" and "from Costco, Friday", or amounts such as
  // "2-3".
  is_apart = follows_comma and (event.peek() is "from" | "since" or event.peek(1) == ",")
  is_bare = match day {
    some(found) => found > calendar.today.day_number() or has_its_day or is_apart
    none => has_its_day and follows_comma
  }

  if is_bare {
    none
  } else {
    Phrase { dating: :event(event.at, day), end: max(rest.at, end.at) }
  }
}

// The "bought" or "opened" that the words here follow, with no plan or use-by date in between.
fn event_before(cursor: Cursor) -> Cursor? {
  words = cursor.words[..cursor.at - if cursor.peek(-1) == "," { 1 } else { 0 }]
  at = try words.find_last_where(word => arrivals.has(word) or changes.has(word))
  between = words[at + 1..].filter(word => word is not ("(" | "-" | ":"))
  is_cut_off = between.any(word => {
    begins_deadline(word) or word is "," | ")" | "for" | "and" | "next" | "aged" | "lasts"
  })

  // In "cooked ham Tuesday", it's part of a name.
  is_verb = arrivals.has(words[at])
    or after_time_words(between).is_empty()
    or between.first() is some("it" | "them" | "at" | "in" | "on")
  if is_verb and not is_cut_off { Cursor { words: cursor.words, at } } else { none }
}

// Whether some words about time that came next would say when the food was bought, or the like.
pub fn ends_in_event(words: [Text]) -> Bool {
  event_before(Cursor { words, at: words.size }) is not none
}

// Such as the "Tue" of "milk, Tue", or of "use Tue", which `has_lead`.
fn unmarked_date(start: Cursor, take rest: Cursor, has_lead: Bool, calendar: Calendar) -> Phrase? {
  if could_be_amount(rest.peek()) { return none }
  day = try read_date(edit rest, calendar, :ahead)
  if has_lead { return Phrase { dating: :use_by(day), end: rest.at } }

  // A bare date has to end its clause, unlike the "sun" of sun-dried tomatoes.
  if not rest.ends_clause() { return none }

  // Nor is "aged 12 months" or "enough for a week" one.
  is_long = days_in(rest.peek(-1)) is some(days) and days > 1
  if is_long and start.peek() is not ("in" | "last") { return none }
  Phrase { dating: :bare(day, weekday_named(rest.peek(-1)) is not none), end: rest.at }
}
