// Gathers what the dates in a line of the kitchen's list say about its food.
import ../rules/ledger { Day }
import ./cues { arrivals, changes, purchases }
import ./days { days_in }
import ./handling { says_opened, says_thawed }
import ./phrases { Dating, Timeframe, phrase_at }
import ./places { is_place }
import ./remarks { is_no_name }
import ./words { Cursor, is_punctuation }

// `bought` is the day that a food's usual life counts from. `cooked` is also for one that was
// thawed. `opened` and `thawed` cut its life short, whatever its `use_by` is. `arrived` is a day of
// buying that's believed, so the food wasn't there before it, even if the list is older. If
// `is_age_unknown`, it was bought, opened or the like at some time that isn't known to be any day.
pub data Dates {
  use_by: Day? = none,
  bought: Day? = none,
  arrived: Day? = none,
  cooked: Day? = none,
  opened: Day? = none,
  thawed: Day? = none,
  is_age_unknown: Bool = false,
}

// Of two dates of one kind, the earlier counts.
fn Dates.with_earlier(self, other: Dates) -> Dates {
  Dates {
    use_by: earlier(@use_by, other.use_by),
    bought: earlier(@bought, other.bought),
    arrived: earlier(@arrived, other.arrived),
    cooked: earlier(@cooked, other.cooked),
    opened: earlier(@opened, other.opened),
    thawed: earlier(@thawed, other.thawed),
    is_age_unknown: @is_age_unknown or other.is_age_unknown,
  }
}

pub fn earlier(first: Day?, second: Day?) -> Day? { [first, second].filter_map(day => day).min() }

// What has been read of a food's dates, while an aside or a heading may still add to it. A bare
// weekday may only say when the food was bought. So the coming such days are kept in `weekdays`,
// beside all the `past_days` that were given, until the notes are `settled`.
pub data DateNotes {
  dates: Dates = Dates {},
  has_unread_use_by: Bool = false,
  weekdays: List<Day> = [],
  past_days: List<Day> = [],
}

pub fn DateNotes.add(edit self, other: DateNotes) {
  @dates = @dates.with_earlier(other.dates)
  @has_unread_use_by = @has_unread_use_by or other.has_unread_use_by
  @weekdays += other.weekdays
  @past_days += other.past_days
}

// A bare weekday is a use-by date, unless one of the past days fell on it.
pub fn DateNotes.settled(self) -> Dates {
  others = @weekdays.filter(day => @past_days.all(past => (day - past) % 7 != 0))
  Dates { ..@dates, use_by: earlier(@dates.use_by, others.min()) }
}

// Every bare weekday counts for this.
pub fn DateNotes.earliest_use_by(self) -> Day? { earlier(@dates.use_by, @weekdays.min()) }

pub fn DateNotes.has_use_by(self) -> Bool { @dates.use_by is not none or not @weekdays.is_empty() }

pub fn DateNotes.has_past_day(self) -> Bool { @dates.bought is not none or @dates.is_age_unknown }

pub fn DateNotes.has_any_written(self) -> Bool {
  @has_use_by() or @has_past_day() or @has_unread_use_by
}

// If the words say that the food was opened or thawed, that was on `day` at the latest.
pub fn DateNotes.note_handling(edit self, words: [Text], day: Day) {
  if says_opened(words) { @dates.opened = earlier(@dates.opened, day) }
  if says_thawed(words) { @dates.thawed = earlier(@dates.thawed, day) }
}

fn DateNotes.note(edit self, dating: Dating, words: [Text], listed_on: Day) {
  match dating {
    :use_by(day) | :bare(day, false) => @dates.use_by = earlier(@dates.use_by, day)
    :bare(day, true) => @weekdays.push(day)
    :unread_use_by => @has_unread_use_by = true
    :purchase(day) => {
      @dates = @dates.with_earlier(Dates { bought: day, arrived: day })
      @past_days.push(day)
    }
    :event(at, day) => @note_event(words[..at + 1], day, listed_on)
  }
}

// The `words` end in one such as "bought", and there's no `day` if that couldn't be read.
fn DateNotes.note_event(edit self, words: [Text], day: Day?, listed_on: Day) {
  at = words.size - 1
  latest = day else listed_on

  // Food doesn't age in the freezer.
  if words[at] != "frozen" {
    @dates.bought = earlier(@dates.bought, day)
    if day is some(past) { @past_days.push(past) } else { @dates.is_age_unknown = true }
  }

  if words[at] is "made" | "cooked" | "thawed" | "defrosted" {
    @dates.cooked = earlier(@dates.cooked, latest)
  }

  // In "open since Monday", it's the words before that say what was done.
  @note_handling(if words[at] == "since" { words } else { words[at..] }, latest)
}

// Returns the line's dates, and the words that are left without them.
pub fn take_dates(words: [Text], timeframe: Timeframe) -> (DateNotes, List<Text>) {
  var at = 0, notes = DateNotes {}, rest = List<Text>()
  while at < words.size {
    word = words[at]
    phrase = phrase_at(Cursor { words, at }, timeframe) else {
      rest.push(word)
      at += 1
      continue
    }

    notes.note(phrase.dating, words, timeframe.listed_on())
    at = phrase.end
    if changes.has(word) {
      rest.push(word)
    } else if phrase.dating is :purchase(_) | :event(_, _) and not arrivals.has(word) {
      drop_purchase(edit rest)
    }
  }

  (notes, rest)
}

// The start of "bought at Costco in January" is no more a food than its end is.
fn drop_purchase(edit words: List<Text>) {
  at = words.find_last_where(word => purchases.has(word)) else return
  shop = words[at + 1..].filter(word => word != ",")
  is_shop = shop.first() is some("at" | "from")
    and shop.size <= 4
    and not shop.any(word => is_punctuation(word) or is_place(word) or word[0].is_digit())
  words.remove_range(at, if is_shop { words.size } else { at + 1 })
}

// The dates that a heading gives to all that's under it. A bare one may be the list's own, and no
// day of buying is believed.
pub fn dates_of_heading(words: [Text], timeframe: Timeframe) -> DateNotes {
  var at = 0, notes = DateNotes {}
  while at < words.size {
    phrase = phrase_at(Cursor { words, at }, Timeframe { ..timeframe, now: none })
    if phrase?.dating is some(dating) and dating is :use_by(_) | :event(_, _) {
      notes.note(dating, words, timeframe.listed_on())
    }

    at = phrase?.end else at + 1
  }

  notes.note_handling(words, timeframe.listed_on())
  notes
}

// The `words` that come before a use-by date, without any other dates.
pub data Lead { words: List<Text>, is_to_weekday: Bool }

// There's one for each of the line's sure use-by dates, up to the first that's no bare weekday.
pub fn leads_to_use_by(words: [Text], timeframe: Timeframe) -> List<Lead> {
  var at = 0, leads = List<Lead>()
  while at < words.size {
    start = copy at
    phrase = phrase_at(Cursor { words, at }, timeframe)
    at = phrase?.end else at + 1
    is_to_weekday = match phrase?.dating {
      some(:use_by(_)) => false
      some(:bare(_, is_weekday)) if not is_unsure(words[..at], start) => is_weekday
      else => continue
    }

    leads.push(Lead { words: take_dates(words[..start], timeframe).1, is_to_weekday })
    if not is_to_weekday { break }
  }

  leads
}

// The words from `start` on are a bare date. That of "for Friday" or "5 days" may be something
// else, such as a plan or an age.
fn is_unsure(words: [Text], start: Size) -> Bool {
  is_span = days_in(words[words.size - 1]) is not none and words[start] != "in"
  is_span or (start > 0 and is_no_name(words[start - 1]))
}

// The words that come before any "bought", "purchased" or "got".
pub fn before_purchase(words: [Text]) -> [Text] {
  words[..words.find_where(word => purchases.has(word)) else words.size]
}
