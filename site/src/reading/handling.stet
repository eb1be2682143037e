// Tells what some words say has been done to a food, whether or not they say when.
import ../foods/pairing { food_named }
import ./words { split }

pub fn says_opened(words: [Text]) -> Bool { affirms(words, ["opened", "open"]) }

// This is false of "never frozen" and "needs thawing".
pub fn says_thawed(words: [Text]) -> Bool {
  affirms(words, ["thawed", "thawing", "defrosted", "defrosting"])
    or follows(words, ["previously", "was", "out"], ["frozen", "freezer"])
}

pub fn says_cooked(words: [Text]) -> Bool { affirms(words, ["cooked"]) or says_leftover(words) }

fn says_leftover(words: [Text]) -> Bool {
  affirms(words, ["leftover", "leftovers"]) or follows(words, ["left"], ["over", "overs"])
}

// "Leftover chili" and "cooked rice" are dishes, but "cooked earlier" may be about another food.
pub fn is_dish(name: Text) -> Bool {
  words = split(name)
  says_leftover(words) or food_named(words.filter(word => word != "cooked"))?.keeps is not none
}

// After one of these, it hasn't been done yet.
const denials: List<Str> = [
  "not", "never", "un", "isn't", "aren't", "hasn't", "haven't", "to", "need", "needs", "must",
  "should", "once", "when", "until", "if",
]

// These change nothing, as in "not yet been opened" and "out of the freezer".
const links: List<Str> = ["yet", "be", "been", "in", "of", "the"]

fn affirms(words: [Text], choices: [Str]) -> Bool {
  for at, word in words {
    if choices.has(word) and not denials.has(word_before(words, at)) { return true }
  }

  false
}

fn follows(words: [Text], leads: [Str], choices: [Str]) -> Bool {
  for at, word in words {
    if choices.has(word) and leads.has(word_before(words, at)) { return true }
  }

  false
}

fn word_before(words: [Text], at: Int) -> Text {
  words[..at].last_where(word => not links.has(word)) else ""
}
