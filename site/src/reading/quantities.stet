// Finds the amount in a line, such as "2-3 tbsp", "half a bag" or "2 (15 oz) cans".
import ../rules/amounts { Amount, Unit, whole }
import ../rules/measures { Package }
import ./numbers { read_number }
import ./words { Cursor, is_punctuation }

// `least` and `most` differ for a range. `package` is the container's size, if the line gives it.
// `also` has each other weight or volume that the line gives for the food, with both ends of a
// range. `count` is for an amount that's a weight, if the line counts the food too, as
// "2 (8 oz) onions" and "1 lb onions (2 large)" do.
pub data Quantity {
  least: Amount,
  most: Amount,
  package: Package? = none,
  also: List<Amount> = [],
  count: Count? = none,
}

pub data Count { least: Amount, most: Amount }

// A bare number is read as pieces, until some other word says what it counts.
pub fn Quantity.counted_in(self, unit: Unit) -> Quantity {
  var counted = copy self
  if @most.unit == :piece { (counted.least.unit, counted.most.unit) = (unit, unit) }
  if edit counted.count is some(count) and count.most.unit == :piece {
    (count.least.unit, count.most.unit) = (unit, unit)
  }

  counted
}

pub fn Quantity.is_believable(self) -> Bool { is_believable(@most) and @also.all(is_believable) }

const sizes: List<Str> = [
  "large", "medium", "small", "big", "whole", "full", "heaping", "heaped", "level", "scant", "fat",
  "packed", "thick", "thin", "unopened", "new",
]

// Returns the line's first amount, and the words that are left without it.
pub fn take_quantity(words: [Text]) -> (Quantity?, List<Text>) {
  for start, word in words {
    var cursor = Cursor { words, at: start }
    quantity = read_quantity(edit cursor) else continue

    if start > 0 and counts_something_else(words[start - 1], quantity, cursor) { continue }

    // Further along a line, these are only prose, as in "for a topping" or "in 1 inch cubes".
    is_article = word is "a" | "an" and cursor.at == start + 1
    is_prose = is_article or quantity.most.unit == :inch
    if start > 0 and is_prose and words[start - 1] != "of" { continue }

    rest = words[cursor.at..]
    also = quantity.also + later_sizes(quantity, cursor)
    return (Quantity { ..with_later_size(quantity, rest), also }, words[..start] + rest)
  }

  (none, words.list())
}

// As in "cut into 8 wedges", "see note 2" or "rice, for 4". The quantity ends at `after`.
fn counts_something_else(word_before: Str, quantity: Quantity, after: Cursor) -> Bool {
  is_last = after.peek() == "" or is_punctuation(after.peek())
  is_for_people = word_before is "for" | "serve" and is_last and quantity.most.unit == :piece
  word_before is "into" | "note" or is_for_people
}

// Drops each weight, volume and length.
pub fn without_sizes(words: [Text]) -> List<Text> {
  var cursor = Cursor { words }, kept = List<Text>()
  while cursor.at < words.size {
    start = copy cursor.at
    unit = read_quantity(edit cursor)?.most.unit
    if unit is none { cursor.at = start + 1 }
    is_size = unit is some(it) and (it == :inch or not it.is_counted())
    if not is_size { kept.extend(words[start..cursor.at]) }
  }

  kept
}

// Whether any count is a fraction, as in "half a can" or "1/3 full". The "14.5 oz" of a can isn't.
pub fn has_fraction_of_one(words: [Text]) -> Bool {
  var cursor = Cursor { words }
  while cursor.at < words.size {
    least = read_number(edit cursor) else {
      cursor.at += 1
      continue
    }

    most = read_upper_end(edit cursor) else least
    unit = read_unit(edit cursor) else :piece
    if [least, most].any(parts => Amount { parts, unit }.is_fraction_of_one()) { return true }
  }

  false
}

// Nobody has more than 100 kg, 100 liters or 1,000 pieces of anything, so that's a slip.
pub fn is_believable(amount: Amount) -> Bool {
  limit = if amount.unit.is_counted() { 1000 } else { 100_000_000 }
  amount.parts <= limit * whole / amount.unit.size()
}

pub fn read_quantity(edit cursor: Cursor) -> Quantity? {
  cursor.skip(["x"])
  least = try read_number(edit cursor)
  if read_packs(edit cursor, least) is some(pieces) {
    return Quantity { least: pieces, most: pieces }
  }

  if counts_containers(cursor, least) { cursor.skip(["-"]) }
  most = read_upper_end(edit cursor) else least
  if cursor.peek() is "pinch" | "pinches" | "dash" | "dashes" { return none }
  cursor.skip(["x"])

  size_before = read_size_of_each(edit cursor)
  unit = read_unit(edit cursor) else :piece
  counted = Quantity {
    least: Amount { parts: min(least, most), unit },
    most: Amount { parts: max(least, most), unit },
  }

  if not unit.is_counted() { return read_rest_of_measure(edit cursor, counted) }
  size = size_before
    else if unit.kind == :containers { read_size_of_each(edit cursor) } else { none }
  if size is some(each) { sized(counted, each) } else { counted }
}

// Reads the rest of "12-pack" or "2 12-packs", after their first `number`.
fn read_packs(edit cursor: Cursor, number: Size) -> Amount? {
  var ahead = copy cursor
  ahead.skip(["x"])
  each = read_number(edit ahead)
  ahead.skip(["-"])
  is_pack = ahead.skip(["pack", "pk"]) or (each is not none and ahead.skip(["packs"]))
  if not is_pack or not (2 * whole <= (each else number) <= 1000 * whole) { return none }
  cursor.at = ahead.at
  Amount { parts: number * (each else whole) / whole, unit: :piece }
}

// "2-15 oz cans" are two cans, but "14-16 oz can" is near enough to be a range of sizes.
fn counts_containers(cursor: Cursor, number: Size) -> Bool {
  var ahead = copy cursor
  if not ahead.skip(["-"]) { return false }
  size = read_size(edit ahead) else return false
  unit_named(ahead.peek())?.kind == :containers and not (number < size.parts <= 2 * number)
}

fn read_upper_end(edit cursor: Cursor) -> Size? {
  var ahead = copy cursor
  if not ahead.skip(["-", "to", "or"]) { return none }
  most = try read_number(edit ahead)
  cursor.at = ahead.at
  most
}

// Reads a weight or a volume, with any brackets round it.
fn read_size(edit cursor: Cursor) -> Amount? {
  var ahead = copy cursor
  ahead.skip(["("])
  ahead.skip(["about"])
  size = Amount { parts: try read_number(edit ahead), unit: try read_unit(edit ahead) }
  if size.unit.is_counted() or size.parts == 0 { return none }
  ahead.skip(["each"])
  ahead.skip([")"])
  cursor.at = ahead.at
  size
}

// A size straight after a count is for each, unless it says otherwise.
fn read_size_of_each(edit cursor: Cursor) -> Amount? {
  var ahead = copy cursor
  size = try read_size(edit ahead)
  cursor_after = copy ahead
  if ahead.skip(["/"]) and read_size(edit ahead) is none { ahead = cursor_after }
  if ahead.peek() == "total" { return none }
  cursor.at = ahead.at
  size
}

// Reads the rest of "1 lb 4 oz", "1 cup plus 2 tbsp", "200 g / 7 oz" or "15 oz can".
fn read_rest_of_measure(edit cursor: Cursor, take first: Quantity) -> Quantity {
  var ahead = copy cursor
  is_restated = ahead.skip(["/"]) or ahead.peek() == "("
  is_added = not is_restated and ahead.skip(["plus", "and"])
  if read_size(edit ahead) is some(second) {
    if is_added and second.unit.kind != first.most.unit.kind { return first }

    third = if is_restated { read_end_of_size(edit ahead, second) } else { none }
    is_each = cursor.words[cursor.at..ahead.at].has("each")
    cursor.at = ahead.at
    if is_added or (not is_restated and is_part_of(second, first.most)) {
      return Quantity { least: sum(first.least, second), most: sum(first.most, second) }
    }

    if not is_each {
      first.also.push(third.map(it => sum(second, it)) else second)
    }
  }

  container = unit_named(cursor.peek()) else return first
  if container.kind != :containers or first.most.parts == 0 { return first }
  cursor.at += 1
  Quantity { ..first, package: Package { contents: first.most, container } }
}

// Reads the end of "500 g / 1 lb 2 oz" or "140 g (1 cup plus 2 tbsp)", which follows `start`.
fn read_end_of_size(edit cursor: Cursor, start: Amount) -> Amount? {
  var ahead = copy cursor
  if ahead.words[ahead.at - 1] != ")" { ahead.skip(["plus"]) }
  end = try read_size(edit ahead)
  cursor.at = ahead.at
  if is_part_of(end, start) { end } else { none }
}

// Whether the one is in a smaller unit of the other's family, as ounces are to pounds.
fn is_part_of(part: Amount, amount: Amount) -> Bool {
  part.unit.kind == amount.unit.kind
    and part.unit.step == amount.unit.step
    and part.unit.steps < amount.unit.steps
}

fn sum(first: Amount, second: Amount) -> Amount {
  unit = if first.unit.size() < second.unit.size() { first.unit } else { second.unit }
  Amount { parts: (first.size() + second.size()) / unit.size(), unit }
}

// Finds the size in "1 can tomatoes (28 oz)". For several cans, it has to say "each".
fn with_later_size(quantity: Quantity, rest: [Text]) -> Quantity {
  if not is_sized_later(quantity, rest) { return quantity }
  for clause in rest.split_where(word => word is "," | "(" | ")") {
    // These are only a part of it, as in "1/4 cup liquid reserved".
    if clause.any(word => word.starts_with("reserv") or word is "aside" | "save" | "liquid") {
      continue
    }

    // What follows an "or" is a stand-in.
    for at in 0..(clause.find("or") else clause.size) {
      var cursor = Cursor { words: clause, at }
      if read_size(edit cursor) is some(each) { return sized(quantity, each) }
    }
  }

  quantity
}

fn is_sized_later(count: Quantity, rest: [Text]) -> Bool {
  count.most.unit.kind == :containers and (count.most.parts <= whole or rest.has("each"))
}

// Finds the weights and volumes after an amount, which ends at `after`, and gives them as totals.
fn later_sizes(count: Quantity, after: Cursor) -> List<Amount> {
  var found = List<Amount>(), cursor = copy after
  while cursor.at < cursor.words.size {
    start = copy cursor.at
    size = read_quantity(edit cursor) else {
      cursor.at = start + 1
      continue
    }

    // The rest of "2 tomatoes or 14 oz passata" is about another food.
    is_named = cursor.peek() is not ("" | "each" | "total") and not is_punctuation(cursor.peek())
    if is_named and cursor.words[start - 1] is "or" | "and" { break }
    if size.most.unit.is_counted() { continue }

    is_each = is_for_each(after, start, cursor) or is_sized_later(count, after.words[after.at..])
    if not is_each or not size.is_believable() {
      found.extend([size.least, size.most] + size.also)
    } else if count.most.unit.is_counted() and is_believable(count.most) {
      found.extend([size.least.times(count.least.parts), size.most.times(count.most.parts)])
    }
  }

  found
}

// Whether the size from `start` to `end` says "each", or is straight after the number, as in
// "4 (6-8 oz) fillets".
fn is_for_each(count_end: Cursor, start: Size, end: Cursor) -> Bool {
  before = end.words[count_end.at..start].filter(word => word is not ("(" | "about" | "weighing"))
  next = if end.peek() == ")" { end.peek(1) } else { end.peek() }
  if next == "total" { return false }

  is_straight_after = unit_named(end.words[count_end.at - 1]) is none
    and before.all(word => word is "-" | "to" or word.to_float() is not none)
  is_straight_after
    or next == "each"
    or before.last() == "each"
    or end.words[start..end.at].has("each")
}

fn sized(count: Quantity, each: Amount) -> Quantity {
  if not is_believable(count.most) { return count }
  container = count.most.unit
  Quantity {
    least: each.times(count.least.parts),
    most: each.times(count.most.parts),
    package: if container.kind == :containers {
      Package { contents: each, container }
    } else {
      none
    },
    count: if each.unit.kind == :weight {
      Count { least: count.least, most: count.most }
    } else {
      none
    },
  }
}

fn read_unit(edit cursor: Cursor) -> Unit? {
  var ahead = copy cursor
  ahead.skip(["-"])
  ahead.skip(sizes)
  is_fluid = ahead.skip(["fl", "fluid"])
  unit = try unit_named(ahead.peek())
  cursor.at = ahead.at + 1
  if is_fluid and unit == :ounce { :fluid_ounce } else { unit }
}

pub fn unit_named(word: Str) -> Unit? {
  singular = word.trim_suffix("s")
  Unit.all.first_where(unit => word == unit.one or word == unit.many or singular == unit.name)
    else abbreviated(singular)
}

table abbreviated(word: Str) -> Unit? {
  "gr" or "gm" or "gramme"           => :gram
  "kg" or "kilo"                     => :kilogram
  "lb"                               => :pound
  "ml" or "millilitre"               => :milliliter
  "l" or "litre"                     => :liter
  "t" or "tsp"                       => :teaspoon
  "tb" or "tbl" or "tbsp" or "tblsp" => :tablespoon
  "floz"                             => :fluid_ounce
  "c"                                => :cup
  "pt"                               => :pint
  "qt"                               => :quart
  "gal"                              => :gallon
  "pc" or "ct" or "count"            => :piece
  "rasher" or "strip"                => :slice
  "rib"                              => :stalk
  "bulb"                             => :head
  "pack" or "packet" or "pkg" or "container" or "envelope" => :package
  "tin"                              => :can
  else                               => none
}
