// Reads a recipe's line that may add one thing to another, as "2 tbsp oil + 1 tbsp butter" does.
import ../foods/pairing { core, known_food, telling_words }
import ./mentions { Mention, read_mentions, without_brackets }
import ./numbers { vague_amounts }
import ./quantities { take_quantity, unit_named }
import ./remarks { is_only_a_state }
import ./words { split }

// `left_out` has the name of anything after a plus that isn't one of the mentions.
pub data Sum { mentions: List<Mention>, left_out: List<Text> }

// These can stand between a plus and its number, as in "plus up to 2 tbsp".
const lead_words: List<Str> = [
  "a", "an", "another", "additional", "extra", "further", "more", "up", "to",
]

// These name no food by themselves, as in "2 onions, 1 red and 1 white" or "16 per pound".
const not_foods: List<Str> = ["red", "green", "yellow", "white", "brown", "per", "by"]

pub fn read_sum(line: [Text]) -> Sum {
  words = with_plus_between_foods(line)
  if not words.has("plus") { return Sum { mentions: read_mentions(words), left_out: [] } }

  var terms = List<List<Text>>(), joined = List<Text>()
  for part in words.split_where(word => word == "plus") {
    if terms.is_empty() {
      terms.push(part.list())
    } else if edit terms.last() is some(last) and not is_added(part, last) {
      last.extend(["plus"] + part)
      joined.extend(name_of(part))
    } else {
      terms.push(without_lead(part))
    }
  }

  mentions = read_terms(terms)
  named = mentions.flat_map(it => split("{it.name} {it.food.name}")).map(word => core([word]))
  Sum { mentions, left_out: joined.filter(word => not named.has(core([word]))) }
}

// A comma, an "and" or a "with" is as good as a plus, if an amount of another food follows it.
fn with_plus_between_foods(words: [Text]) -> List<Text> {
  var joined = words.list(), start = 0, depth = 0
  for at, word in words {
    if word == "(" { depth += 1 } else if word == ")" { depth -= 1 }
    (term, rest) = (words[start..at], words[at + 1..])
    if depth > 0 or not is_joiner(word) or not begins_number(rest) { continue }

    // All that comes after ", or 1 cup milk" is about a stand-in.
    if word == "or" and not name_of(term).is_empty() { break }
    if word == "plus" or (word != "or" and is_another_food(rest, term)) {
      (joined[at], start) = ("plus", at + 1)
    }
  }

  joined
}

fn is_joiner(word: Str) -> Bool { word is "," | "and" | "with" | "/" | "plus" | "or" }

// Whether the amount that `rest` begins with is of some other food than the `term` before it.
fn is_another_food(rest: [Text], term: [Text]) -> Bool {
  before = read_mentions(term).last() else return false
  (some(quantity), after) = take_quantity(rest) else return false
  end = after.find_where(word => is_joiner(word) or word == "cut") else after.size
  clause = rest[..rest.size - after.size + end]
  name = name_of(clause).filter(word => not not_foods.has(word))
  before.quantity is not none
    and quantity.most.unit != :inch
    and not clause.has("reserved")
    and not is_only_a_state(name.join(" "))
    and not is_more_of(before, clause)
}

// Whether `part` is an ingredient of its own, and not just the rest of `last`.
fn is_added(part: [Text], last: [Text]) -> Bool {
  purpose = purpose_at(part)
  if take_quantity(without_lead(part[..purpose])).0 is none { return false }

  // "1 cup plus 2 tbsp flour" is one amount, but "oil, 2 tbsp plus 1 tbsp butter" isn't.
  is_one_amount = not take_quantity(last + ["plus"] + part).1.has("plus")
  if is_one_amount and (name_of(last).is_empty() or name_of(part).is_empty()) { return false }
  purpose < part.size or not is_restating(last)
}

// Whether these words stop in a bracket that gives their amount again, as in "140 g (1 cup plus".
fn is_restating(words: [Text]) -> Bool {
  at = words.find_last_where(word => word is "(" | ")" | ",") else return false
  words[at] == "(" and [words[..at], words[at + 1..]].all(it => take_quantity(it).0 is not none)
}

// A term that names no food is more of the one before, or else of the next: "1 stick plus 2 tbsp
// butter".
fn read_terms(terms: [List<Text>]) -> List<Mention> {
  var found = List<Mention>(), waiting = List<List<Text>>()
  for term in terms {
    if found.last() is some(before) and is_more_of(before, term) {
      found.push(more_of(before, term))
      continue
    }

    mentions = if terms.size > 1 and name_of(term).is_empty() { [] } else { read_mentions(term) }
    if mentions.first() is some(next) {
      found.append(waiting.map(earlier => more_of(next, earlier)))
      waiting.clear()
    } else if take_quantity(term).0 is not none {
      waiting.push(term)
    }

    found.extend(mentions)
  }

  found
}

// The "yolk" of "4 eggs + 1 yolk" is no food by itself, but "egg yolk" is eggs.
fn is_more_of(before: Mention, term: [Text]) -> Bool {
  name = name_of(term)
  name.is_empty()
    or (known_food(name) is none and known_food(split(before.name) + name)?.id == before.food.id)
}

fn more_of(mention: Mention, term: [Text]) -> Mention {
  var quantity = take_quantity(term).0

  // In "3 cloves garlic, plus 2 for the sauce", the 2 are cloves too.
  unit = mention.quantity?.package?.container else mention.quantity?.most.unit else :piece
  if unit.is_counted() { quantity = quantity.map(it => it.counted_in(unit)) }
  Mention { ..mention, quantity }
}

// The words of a term that could name a food.
fn name_of(term: [Text]) -> List<Text> {
  rest = take_quantity(term[..purpose_at(term)]).1
  telling_words(without_brackets(rest)).filter(word => {
    is_filler = lead_words.has(word) or vague_amounts.has(word) or word is "some" | "or"
    not is_filler and unit_named(word) is none
  })
}

// Where a term begins to say what it's for. The "to" of "2 to 3" doesn't.
fn purpose_at(term: [Text]) -> Int {
  for at, word in term {
    if word is "for" | "as" | "if" | "when"
        or (word == "to" and not begins_number(term[at + 1..])) {
      return at
    }
  }

  term.size
}

// Makes "an extra 2 tbsp" into "2 tbsp", and "another egg" into "an egg".
fn without_lead(term: [Text]) -> List<Text> {
  start = term.find_where(word => not lead_words.has(word)) else term.size
  rest = term[start..]
  is_one = term[..start].any(word => word is "a" | "an" | "another")
    and not begins_number(rest)
    and not rest.any(word => vague_amounts.has(word))
  if is_one { ["an"] + rest } else { rest.list() }
}

fn begins_number(words: [Text]) -> Bool {
  words.first() is not some("a" | "an") and take_quantity(words.first_items(1)).0 is not none
}
