// What a heading, or an entry's own words, say about where food is.
import ./words { is_punctuation }

const freezer_words: List<Str> = ["freezer", "frozen"]

const other_places: List<Str> = [
  "fridge", "refrigerator", "cupboard", "cupboards", "pantry", "larder", "cabinet", "counter",
  "spices",
]

// These can be in or around the freezer, as in "freezer drawer", or somewhere else.
pub const spots: List<Str> = ["drawer", "shelf", "door", "crisper", "garage", "basement", "cellar"]

pub fn is_place(word: Str) -> Bool { freezer_words.has(word) or other_places.has(word) }

pub fn names_other_place(words: [Text]) -> Bool { words.any(word => other_places.has(word)) }

// Whether a line is like "Garage freezer", which is a heading even with no colon.
pub fn is_two_places(line: [Text]) -> Bool {
  match line.filter(word => not is_punctuation(word) and word != "and")[..] {
    ["chest", "freezer"] | ["meat", "drawer"] => true
    [first, second] => [first, second].all(word => is_place(word) or spots.has(word))
    else => false
  }
}

// Leaves out the "freezer" of "from the garage freezer" or "in a freezer bag", which says nothing
// about where food is. That of "from Costco in the freezer" does.
pub fn without_idle_freezers(words: [Text]) -> List<Text> {
  var kept = List<Text>(), is_from_or_for = false
  for at, word in words {
    is_idle = word == "freezer" and (is_from_or_for or is_freezer_bag(words[at..]))
    if not is_idle { kept.push(word) }
    begins_place = is_punctuation(word) or word is "in" | "inside" | "into" | "on" | "at" | "and"
    is_from_or_for = word is "from" | "for" or (is_from_or_for and not begins_place)
  }

  kept
}

pub fn is_freezer_bag(words: [Text]) -> Bool {
  words is ["freezer", "bag" | "bags" | "baggie" | "baggies", ..]
}

// Whether a heading names the freezer, and nowhere else.
pub fn freezes(heading: [Text]) -> Bool {
  has_other_side = heading.split_where(word => word is "and" | "or" | "/" | ",").any(side => {
    not names_freezer(side)
      and side.any(word => spots.has(word) or word is "fresh" | "chilled" | "refrigerated")
  })

  names_freezer(heading)
    and not (has_other_side or names_other_place(heading) or rules_out_frozen(heading))
}

fn names_freezer(words: [Text]) -> Bool {
  without_idle_freezers(words).any(word => freezer_words.has(word))
}

// Whether the words rule out that food is frozen now. "Never frozen" does, as well as "thawed".
pub fn rules_out_frozen(words: [Text]) -> Bool {
  var is_denied = false
  for word in words {
    if word is "thawed" | "thawing" | "defrosted" | "defrosting" { return true }
    if is_denied and freezer_words.has(word) { return true }
    is_denied = word is "not" | "never" | "previously" | "was" | "out"
      or (is_denied and word is "in" | "of" | "the" | "yet")
  }

  false
}
