// Reads a number as a cook writes it, such as 1 1/2, 0.75, "half a" or "two dozen". Every number
// here is in parts of `whole`.
import ../rules/amounts { whole }
import ./words { Cursor }

const number_words: List<Str> = [
  "zero", "one", "two", "three", "four", "five", "six", "seven", "eight", "nine", "ten", "eleven",
  "twelve",
]

pub const vague_amounts: List<Str> = [
  "few", "little", "bit", "lot", "pinch", "dash", "splash", "drizzle", "sprinkle", "knob", "dollop",
  "tad", "touch",
]

// The cursor only moves if there's a number.
pub fn read_number(edit cursor: Cursor) -> Size? {
  var ahead = copy cursor
  var number = try read_simple(edit ahead)
  if number % whole == 0 { number = with_fraction(edit ahead, number) }
  if number < whole {
    ahead.skip(["of"])
    ahead.skip(["a", "an", "the"])
  }

  if ahead.skip(["dozen", "doz"]) { number *= 12 }
  cursor.at = ahead.at
  number
}

fn read_simple(edit cursor: Cursor) -> Size? {
  if cursor.peek() == "dozen" { return whole }

  has_article = cursor.skip(["a", "an"])
  word = cursor.peek()
  if has_article and vague_amounts.has(word) { return none }
  if word == "couple" {
    cursor.at += 1
    return 2 * whole
  }

  if named_fraction(word) is some(fraction) {
    cursor.at += 1
    return fraction
  }

  if has_article { return whole }

  number = try (fraction(word) else decimal(word) else number_words.find(word).map(n => n * whole))
  cursor.at += 1
  number
}

// Reads the rest of "1 1/2", "1-1/2", "one and a half" or "three quarters".
fn with_fraction(edit cursor: Cursor, number: Size) -> Size {
  if named_fraction(cursor.peek()) is some(part) and number * part < whole * whole {
    cursor.at += 1
    return number / whole * part
  }

  var ahead = copy cursor
  if ahead.skip(["and"]) { ahead.skip(["a"]) } else { ahead.skip(["-"]) }
  is_spelled = ahead.at == cursor.at + 2
  part = (if is_spelled { named_fraction(ahead.peek()) } else { fraction(ahead.peek()) })
    else return number
  cursor.at = ahead.at + 1
  number + part
}

table named_fraction(word: Str) -> Size? {
  "half"                  => whole / 2
  "third" or "thirds"     => whole / 3
  "quarter" or "quarters" => whole / 4
  else                    => none
}

// Only a cook's fractions count, so that 80/20 beef and milk that's good until 1/14 aren't amounts.
pub fn fraction(word: Str) -> Size? {
  (top, some(bottom)) = word.cut('/') else return none
  (count, of) = (try top.parse_digits(10), try bottom.parse_digits(10))
  if of is 2 | 3 | 4 | 8 | 16 and 0 < count < of { count * whole / of } else { none }
}

// A comma before exactly three digits marks thousands, and any other is a decimal point.
fn decimal(word: Str) -> Size? {
  if not word.bytes.all(byte => byte is '0'..='9' | '.' | ',') { return none }
  is_thousands = word.cut(',').1?.size == 3 and not word.starts_with("0")
  number = try word.replace(",", if is_thousands { "" } else { "." }).to_float()

  // Anything this large is refused later, with a reason. The cap only keeps the sums small.
  (number * F64(whole)).round().to_int_clamped(0, 1_000_000 * whole)
}
