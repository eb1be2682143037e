// Finds the count in a line that gives its weight first, as "1 lb leeks (about 2 large)" does.
import ../foods/pairing { core }
import ../rules/amounts { whole }
import ./mentions { Mention }
import ./quantities { Count, Quantity, is_believable, read_quantity, unit_named }
import ./words { Cursor, is_punctuation, split }

const rough_words: List<Str> = ["about", "approx", "approximately", "around", "roughly"]

const piece_words: List<Str> = [
  "large", "medium", "small", "big", "whole", "size", "sized", "fillet", "fillets", "total",
]

// Gives the mention its count, and returns the words that are left without that number and unit.
pub fn take_later_count(words: [Text], edit mention: Mention) -> List<Text>? {
  quantity = copy try mention.quantity
  if quantity.most.unit.kind != :weight or words.has("each") { return none }

  for start in 1..words.size {
    if not begins_clause(words[..start]) { continue }
    var cursor = Cursor { words, at: start }
    count = read_count(edit cursor, mention) else continue

    // "2 (8 oz) onions (3)" has its count already.
    if quantity.count?.most.unit.kind == :pieces and quantity.count != count { return none }
    mention.quantity = Quantity { ..quantity, count }
    return words[..start] + words[cursor.at..]
  }

  none
}

// One also begins straight after the weight, or after its "pack of".
fn begins_clause(before: [Text]) -> Bool {
  last = before[before.size - 1]
  is_punctuation(last)
    or unit_named(last)?.kind == :weight
    or (last == "of" and before.size > 1 and unit_named(before[before.size - 2]) is not none)
}

// The clause has to do nothing but count the food, unlike "2 cut in half" or "x2".
fn read_count(edit cursor: Cursor, mention: Mention) -> Count? {
  cursor.skip(rough_words)
  start = copy cursor.at
  if cursor.peek() == "x" { return none }
  quantity = try read_quantity(edit cursor)
  (least, most) = (quantity.least, quantity.most)
  if most.unit.kind != :pieces or most.unit is :inch | :handful { return none }
  if least.parts == 0 or not is_believable(most) { return none }

  var ahead = copy cursor
  stems = split("{mention.name} {mention.food.name}").map(word => core([word]))
  while ahead.peek() is not ("" | "or") and not is_punctuation(ahead.peek()) {
    word = ahead.words[ahead.at]
    stem = core([word])
    if not (piece_words.has(word) or (stem != "" and stems.has(stem))) { return none }
    ahead.at += 1
  }

  // The "8 pieces" of a chicken are cut ones. A bare number may mean anything, as in "1 lb rice
  // (1/4)", unless it's a whole one of food that comes in pieces, and no package is named.
  measures = mention.food.measures
  written = cursor.words[start..cursor.at]
  is_cut = written.any(word => word is "pieces" | "pcs") and measures.is_sold_singly(:piece)
  is_clear = written.any(word => unit_named(word) is not none)
    or ahead.at > cursor.at
    or (least.parts >= whole and measures.weights.has(:piece) and mention.quantity?.package is none)
  if is_clear and not is_cut { Count { least, most } } else { none }
}
