// Splits a line that someone typed or pasted into lower-case words, numbers and punctuation.
import unicode

const respellings: List<(Str, Str)> = [
  ("½", " 1/2"),
  ("⅓", " 1/3"),
  ("⅔", " 2/3"),
  ("¼", " 1/4"),
  ("¾", " 3/4"),
  ("⅛", " 1/8"),
  ("⅜", " 3/8"),
  ("⅝", " 5/8"),
  ("⅞", " 7/8"),
  ("\u{2044}", "/"),
  ("×", " x "),
  ("–", "-"),
  ("—", " - "),
  ("’", "'"),
  ("&", " and "),
  ("+", " plus "),
  ("?", " maybe "),
  ("<", " less "),
  (";", ","),
  ("[", "("),
  ("]", ")"),
]

// These names have a number in them, which mustn't be read as an amount.
const names_with_numbers: List<Str> = ["half and half", "five spice", "00 flour", "three cheese"]

pub fn split(line: Str) -> List<Text> {
  var text: Text = line
  for (from, to) in respellings {
    if line.contains(from) { text = text.replace(from, to) }
  }

  chars = text.char_list()
  var words = List<Text>(), at = 0
  while at < chars.size {
    end = token_end(chars, at)
    is_number = is_digit_at(chars, end - 1)
    if is_number and words.is_empty() and is_list_mark(chars, at, end) {
      at = end + 1
      continue
    }

    is_price = is_number and chars.get(at - 1) is some('$' | '£' | '€')
    if end > at and not is_price { words.push(spell(chars[at..end])) }
    if end > at and is_number and is_inch_mark(chars, at, end) { words.push("inch") }
    at = max(end, at + 1)
  }

  join_names(words)
}

// Whether the number from `start` to `end` is like the "2." of "2. onions".
fn is_list_mark(chars: [Char], start: Size, end: Int) -> Bool {
  end > start
    and chars[start..end].all(char => char.is_digit())
    and chars.get(end) is some('.' | ')')
    and chars.get(end + 1) is some(' ' | '\t' | '\u{a0}')
}

// The mark after 8" is one, unlike that of "00" flour.
fn is_inch_mark(chars: [Char], start: Size, end: Int) -> Bool {
  chars.get(end) is some('"' | '”' | '\u{2033}') and chars.get(start - 1) is not some('"' | '“')
}

// Returns where the token that begins at `start` ends, which is `start` itself if none does.
fn token_end(chars: [Char], start: Size) -> Int {
  var at: Int = start
  first = chars[start]
  if first.is_digit()
      or (first == '.' and is_digit_at(chars, at + 1) and not is_letter_at(chars, at - 1)) {
    while is_digit_at(chars, at)
        or (chars.get(at) is some('.' | ',' | '/') and is_digit_at(chars, at + 1)) {
      at += 1
    }

    return if chars.get(at) == '%' { at + 1 } else { at }
  }

  while is_letter_at(chars, at)
      or (at > start and chars.get(at) == '\'' and is_letter_at(chars, at + 1)) {
    at += 1
  }

  if at > start { return at }
  is_hyphen = first == '-' and is_letter_at(chars, at - 1) and is_letter_at(chars, at + 1)
  if first is '(' | ')' | ',' | '-' | '/' | ':' and not is_hyphen { at + 1 } else { at }
}

fn is_digit_at(chars: [Char], at: Int) -> Bool { chars.get(at) is some('0'..='9') }

fn is_letter_at(chars: [Char], at: Int) -> Bool {
  chars.get(at) is some(char)
    and (unicode.is_letter(char) or unicode.mark_category(char) is not none)
}

fn spell(chars: [Char]) -> Text {
  var word = ""
  for char in chars { word.push_char(char) }

  // In a recipe, a capital T is a tablespoon and a small one is a teaspoon.
  if word == "T" { "tbsp" } else { unicode.lower(word) }
}

fn join_names(take words: List<Text>) -> List<Text> {
  for name in names_with_numbers {
    parts: List<Text> = name.words().list().map(part => "{part}")
    if find_phrase(words, parts) is some(at) {
      words.remove_range(at + 1, at + parts.size)
      words[at] = name
    }
  }

  words
}

pub fn find_phrase(words: [Text], phrase: [Text]) -> Int? {
  for at in 0..words.size {
    if words[at..].starts_with(phrase) { return at }
  }

  none
}

pub fn is_punctuation(word: Str) -> Bool { word is "(" | ")" | "," | "-" | "/" | ":" }

// A place in a line's words, for reading them from left to right.
pub data Cursor { words: [Text], at: Size = 0 }

// Returns a word that's still to come, or "" past the end.
pub fn Cursor.peek(self, ahead: Int = 0) -> Str {
  if @words.get(@at + ahead) is some(word) { word } else { "" }
}

pub fn Cursor.ends_clause(self) -> Bool { @peek() == "" or is_punctuation(@peek()) }

// Moves past the next word if it's one of these.
pub fn Cursor.skip(edit self, choices: [Str]) -> ignorable Bool {
  is_next = choices.has(@peek())
  if is_next { @at += 1 }
  is_next
}

pub fn Cursor.skip_phrase(edit self, phrase: [Text]) -> Bool {
  is_next = @words[min(@at, @words.size)..].starts_with(phrase)
  if is_next { @at += phrase.size }
  is_next
}

expect split("1½ Cups all-purpose flour") == ["1", "1/2", "cups", "all", "purpose", "flour"]
expect split("▢ 2x400g tins (za’atar)") == ["2", "x", "400", "g", "tins", "(", "za'atar", ")"]
expect split("2% milk, 1,5 l; .5 T") == ["2%", "milk", ",", "1,5", "l", ",", ".5", "tbsp"]
expect split("1 c. Half & Half") == ["1", "c", "half and half"]
expect split("2–3 jalapeños") == ["2", "-", "3", "jalapeños"]
