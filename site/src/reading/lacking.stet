// Tells when the kitchen's list names food that isn't there, as in "out of salt" or "Need:".
import ./words { is_punctuation, split }

const lack_words = Set.of(split("out no none don't need needed buy shopping empty finished gone"))

const fillers = Set.of(split("we we're i i'm are is have all ran run of more any left list"))

// Whether the words say that something is lacking, and nothing else.
pub fn is_only_a_lack(words: [Text]) -> Bool { lack_at_start(words) == words.size }

// "Need to use spinach" doesn't.
pub fn begins_with_lack(words: [Text]) -> Bool {
  lack_at_start(words) is some(end) and words.get(end) != "to"
}

// "Salt, almost out" doesn't.
pub fn ends_with_lack(words: [Text]) -> Bool {
  clauses = words.split_where(word => is_punctuation(word)).filter(it => not it.is_empty())
  clauses.last() is some(last) and is_only_a_lack(last)
}

// How many words at the start say that something is lacking.
fn lack_at_start(words: [Text]) -> Int? {
  var has_lack = false, end = 0
  for at, word in words {
    is_lack = lack_words.has(word) or (word == "used" and words.get(at + 1) == "up")
    is_filler = fillers.has(word)
      or is_punctuation(word)
      or (word == "to" and words.get(at + 1) == "buy")
      or (word == "up" and has_lack)
    if not (is_lack or is_filler) { break }
    (has_lack, end) = (has_lack or is_lack, at + 1)
  }

  if has_lack { end } else { none }
}
