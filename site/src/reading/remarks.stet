// Tells whether an entry in the kitchen's list says anything that could cast doubt on its amount.
// There's no end to the ways of doing that, so whatever isn't known to be harmless is a remark.
import ../foods/pairing { core, telling_words }
import ./numbers { fraction, vague_amounts }
import ./places { is_place, spots }
import ./quantities { take_quantity, unit_named, without_sizes }
import ./words { Cursor, is_punctuation, split }

// README.md lists these.
const harmless = Set.of(split("""
  about approx approximately around roughly ish each total left remaining full whole new sealed
  unopened small medium large big fresh thawed defrosted raw ripe organic lean boneless skinless
  salted unsalted chopped diced sliced grated shredded peeled trimmed 1% 2% eat cook freeze soon must
  should be i we have is there's still only just a an the my our and or of in on from top x
  """))

const harmless_phrases: List<List<Text>> = [
  "at least", "or so", "not frozen", "bone in", "skin on", "low fat", "low sodium", "less sodium",
  "bottom shelf", "bottom drawer", "use first", "use soon", "use up", "use or",
].map(phrase => split(phrase))

// These stand for an amount, as in "a few carrots".
const vague_words: List<Str> = ["some", "few", "little", "bit", "lot", "lots", "plenty", "several"]

// These are never part of a food's name.
const chatter = Set.of(split("""
  maybe perhaps almost nearly under than think empty used gone eaten most open opened started partial
  small left remaining running not much sure how i we have still only just full ish mostly unopened
  sealed is there's it soon use up needs using should must be freeze eat cook going bad defrosted no
  none out
  """))

// These may be part of a name, as in "bottom round", but are no name by themselves.
const states = Set.of(split("""
  amount barely bottom broken check drank dregs drunk dwindling hardly last leftover leftovers missing
  part partially partly possibly probably rotten scraps spoonful unsure
  """))

pub fn without_chatter(words: [Text]) -> List<Text> {
  var kept = List<Text>()
  for word in words {
    is_chatter = chatter.has(word) or vague_words.has(word) or is_place(word)

    // The "a" of "a few" isn't a one.
    if word is "few" | "little" | "bit" | "lot" and kept.last() == "a" { kept.pop() }
    if not is_chatter or word == "frozen" { kept.push(word) }
  }

  kept
}

// Whether what looks like a name only says how or where a food is, as "partly finished" does.
pub fn is_only_a_state(name: Str) -> Bool {
  split(name).all(word => {
    states.has(word) or is_harmless(word) or (word.ends_with("ed") and not word.ends_with("eed"))
  })
}

// Whether a word says how food is, or what's to be done with it, and so doesn't end its name.
pub fn is_no_name(word: Text) -> Bool {
  is_plain = is_only_a_state(word) or chatter.has(word) or word is "for" | "to"
  is_plain and not is_punctuation(word)
}

// Whether a heading such as "Running low:" casts doubt on all that's under it.
pub fn is_doubtful_heading(heading: [Text]) -> Bool {
  heading.any(word => word is "low" | "empty" | "open" | "opened" | "started" | "used" | "half")
}

// `names` are those of the foods that the entry lists. Its dates have been taken out.
pub fn has_remark(entry: [Text], names: [Text]) -> Bool {
  stems = stems_of(names)
  if names.size <= 1 { return has_remark_on_one(entry, stems) }
  entry.split_where(word => word == "and").any(part => {
    has_name = part.any(word => is_in_name(word, stems))
    if has_name {
      has_remark_on_one(without_vague_start(part), stems)
    } else {
      has_other_word(part, stems)
    }
  })
}

// An aside, such as a brand, may be a food of its own. Whatever it says beyond its `name` may as
// well be about the food before it.
pub fn is_more_than_a_name(aside: [Text], names: [Text]) -> Bool {
  has_other_word(without_vague_start(aside), stems_of(names))
}

// Whether a word that may be a brand or another food follows `name`. The `known` names don't count.
pub fn has_unknown_word_after(name: Text, words: [Text], known: [Text]) -> Bool {
  own = stems_of([name])
  start = words.find_where(word => is_in_name(word, own)) else return false
  stems = own + stems_of(known)
  telling_words(without_chatter(words[start..])).any(word => {
    is_amount = unit_named(word) is not none or take_quantity([word]).0 is not none
    is_plain = is_harmless(word)
      or states.has(word)
      or word is "for" | "to" | "with"
      or harmless_phrases.any(phrase => phrase.has(word))
    not (is_amount or is_plain or is_in_name(word, stems))
  })
}

fn has_remark_on_one(words: [Text], stems: [Text]) -> Bool {
  (quantity, rest) = take_quantity(words)

  // In "eggs, 4 left (1 lb)", the amount would be misread once the chatter has gone.
  if quantity is not none and quantity != take_quantity(without_chatter(words)).0 { return true }

  // A small bag isn't the usual one, whose size is known.
  is_packed = quantity?.package is not none or words.any(word => is_container(word))
  (is_packed and words.has("small"))
    or says_what_is_left(words)
    or has_other_word(without_sizes(rest).filter(word => not is_container(word)), stems)
}

// In "2 lb rice, 1 cup left", the first amount is only what there once was.
fn says_what_is_left(words: [Text]) -> Bool {
  var is_first = true
  for clause in words.split_where(word => word is "," | "(" | ")") {
    (some(_), rest) = take_quantity(clause) else continue
    is_second = not is_first or take_quantity(rest).0 is not none
    if is_second and clause.any(word => word is "left" | "remaining" | "only" | "just") {
      return true
    }

    is_first = false
  }

  false
}

// In "2 onions left (3 lb bag)" or "2 onions from 3 lb", the weight is only what there once was.
pub fn is_rest_of_more(words: [Text]) -> Bool {
  at = words.find_where(word => word is "left" | "remaining" | "from") else return false
  words.any(word => is_container(word))
    or (words[at] == "from" and take_quantity(words[at + 1..].first_items(1)).0 is not none)
}

fn has_other_word(words: [Text], stems: [Text]) -> Bool {
  // A name runs on to the end of its clause, as in "salmon fillets".
  last = words.find_last_where(word => is_in_name(word, stems)) else -1
  end = last + 1 + (words[last + 1..].find_where(word => is_punctuation(word)) else words.size)

  var cursor = Cursor { words }
  while cursor.at < words.size {
    if harmless_phrases.any(phrase => cursor.skip_phrase(phrase)) { continue }
    word = words[cursor.at]
    is_name = is_in_name(word, stems)
      or (cursor.at < last and is_grade(word))
      or (last >= 0 and cursor.at < end and describes_food(word))
    if not (is_name or is_harmless(word)) { return true }
    cursor.at += 1
  }

  false
}

fn is_harmless(word: Text) -> Bool {
  harmless.has(word) or is_punctuation(word) or is_place(word) or spots.has(word)
}

fn stems_of(names: [Text]) -> List<Text> {
  names.flat_map(name => telling_words(split(name))).map(word => core([word]))
}

fn is_in_name(word: Text, stems: [Text]) -> Bool { stems.has(core([word])) }

// Such as the "93%" of lean beef, or its "80/20".
fn is_grade(word: Text) -> Bool {
  word.ends_with("%") or (word != "/" and word.has('/') and fraction(word) is none)
}

// Such as "boneless", or the "cloves" of garlic. Some of those words could be about the amount.
fn describes_food(word: Text) -> Bool {
  is_about_amount = vague_amounts.has(word) or word is "low" | "less" | "more" | "maybe" | "plus"
  is_descriptor = telling_words([word]).is_empty() and not word.bytes.any(byte => byte.is_digit())
  (is_descriptor and not is_about_amount) or unit_named(word)?.kind == :pieces
}

fn is_container(word: Text) -> Bool { unit_named(word)?.kind == :containers }

// The "some" of "6 eggs and some milk" is only about the milk.
fn without_vague_start(words: [Text]) -> List<Text> {
  start =
    words.find_where(word => word != "a" and not vague_words.has(word)) else return words.list()
  if words[..start].any(word => vague_words.has(word)) {
    words[start..].list()
  } else {
    words.list()
  }
}
