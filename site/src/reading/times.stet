// Tells words about time, such as "a couple of weeks ago", whether or not they can be read as a
// day.
import ./cues { ends_date }
import ./days { could_be_amount, months, weekdays }
import ./words { Cursor, is_punctuation, split }

// "May" is only among the short ones.
const full_names: List<Text> = weekdays.flat_map(name => ["{name}", "{name}s"])
  + months.filter(name => name != "may").map(name => "{name}")

const short_names: List<Text> = (weekdays + months).map(name => "{name.first_bytes(3)}")

const sure_words = Set.of(
  split("""
    ago yesterday today recently lately days week weeks wk wks weekend weekends fortnight month months
    year years
    """)
    + full_names
)

// These may begin a name, as in "spring onions", so they only count at the end of a clause.
const unsure_words = Set.of(
  split("""
    day time morning afternoon evening night while awhile ages tues weds thur thurs sept spring summer
    fall autumn winter christmas xmas thanksgiving easter halloween holiday holidays
    """)
    + short_names
)

// These go with the others, but say nothing of time by themselves.
const fillers = Set.of(split("""
  a an the this last past other in on of over about around after before early late mid end start
  beginning back long few couple several some many half one two three four five six seven eight nine
  ten hour hours minutes nights d w mo mos yr yrs earlier sometime
  """))

// Moves past some words about time, if they're next.
pub fn skip_time_words(edit cursor: Cursor) -> Bool {
  words = cursor.words
  var ahead = copy cursor, end = copy cursor.at, is_sure = false
  while ahead.at < words.size {
    word = words[ahead.at].trim_suffix("'s")
    is_link = word is "-" | "or" | "to" and ahead.at > cursor.at
    if sure_words.has(word) or unsure_words.has(word) or ends_odd_date(words[..ahead.at + 1]) {
      (end, is_sure) = (ahead.at + 1, is_sure or sure_words.has(word))
    } else if not (fillers.has(word) or is_number(word) or is_link) {
      break
    }

    ahead.at += 1
  }

  if end == cursor.at { return false }

  // The "30" of "Feb 30" belongs to it, but not the "in the" of "January in the freezer".
  if not ahead.ends_clause() { ahead.at = end }
  if not is_sure and not ends_date(ahead) { return false }
  cursor.at = ahead.at
  true
}

// What's left of "last weekend, 2 lb" once those words have gone.
pub fn after_time_words(words: [Text]) -> [Text] {
  var cursor = Cursor { words }
  if skip_time_words(edit cursor) { words[cursor.at..] } else { words }
}

// Such as "2-20", "2/30", "the 20th" or "2026". 7-11 is a shop, 80/20 is beef and 1/2 is an amount.
fn ends_odd_date(words: [Text]) -> Bool {
  match words {
    [.., "before", word] => not is_punctuation(word)
    [.., "on" | "the", day] if is_number(day) => true
    [.., day, "st" | "nd" | "rd" | "th"] => is_number(day)
    [.., before, first, "-", second] if is_number(first) => before != "at" and is_number(second)
    [.., before, word] if word.has('/') or word.has('.') => {
      is_amount = could_be_amount(word) and before is not ("on" | "purchased" | "packed" | "made")
      word.replace(".", "/").cut('/').0.parse_digits(10) is some(1..=31) and not is_amount
    }
    [.., year] => year.parse_digits(10) is some(2000..=2199)
    else => false
  }
}

fn is_number(word: Str) -> Bool { word.parse_digits(10) is not none }
