// The words that say what a day is for, as the "use by" of "use by Tue" does.
import ./words { Cursor, split }

// These may come before a deadline's own word, or stand for it, as in "use today".
pub const lead_words: List<Str> = ["use", "best", "sell", "good", "eat", "keeps", "goes"]

pub const deadline_words: List<Str> = [
  "by", "before", "until", "till", "til", "thru", "through", "exp", "expires", "expiry", "expiring",
  "expiration", "bb", "due", "within",
]

pub const deadline_phrases: List<List<Text>> = [
  ["goes", "bad"],
  ["goes", "off"],
  ["go", "bad"],
  ["go", "off"],
  ["good", "for"],
  ["used", "by"],
]

pub const spoiled_phrases: List<List<Text>> = [
  "expired", "spoiled", "moldy", "mouldy", "rotten", "out of date", "gone off", "gone bad",
  "went off", "went bad", "smells off", "smells bad",
].map(phrase => split(phrase))

// A food's usual life counts from the day that follows one of these.
pub const arrivals: List<Str> = ["bought", "purchased", "got", "packed", "made", "from", "since"]

// Of those, only these say that it wasn't in the kitchen before.
pub const purchases: List<Str> = ["bought", "purchased", "got"]

// These say how the food is now, as well as since when.
pub const changes: List<Str> = ["opened", "open", "thawed", "defrosted", "cooked", "frozen"]

pub fn begins_deadline(word: Str) -> Bool {
  lead_words.has(word) or deadline_words.has(word) or word is "go" | "expired"
}

// Whether what's next could follow a date, and so isn't the rest of a name or an amount.
pub fn ends_date(cursor: Cursor) -> Bool {
  word = cursor.peek()
  cursor.ends_clause() or begins_deadline(word) or word is "at" | "from" | "in" | "for" | "and"
}
