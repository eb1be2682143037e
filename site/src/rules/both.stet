// An entry in the kitchen that gives a count of pieces and a weight. Both are true, but the ledger
// needs one amount, and it converts by the usual weight of a piece, which these may not have.
import ./amounts { Amount }
import ./ledger { Portion }
import ./measures { Measures }

pub data Both { count: Amount, weight: Amount, is_count_first: Bool }

// What a recipe's line goes by. `other` is for cups and the like.
pub type Way = count | weight | other

// The amount to count on, where `ways` has an item for each recipe line of this food.
pub fn Both.counted_for(self, ways: [Way], measures: Measures) -> Amount {
  spec counted = measures.measure(result)
  spec pieces = measures.measure(@count)
  spec weighed = measures.measure(@weight)
  claim result == @count or result == @weight
  claim if ways.size > 0 and every way in ways { way == :count } { result == @count }
  claim if ways.size > 0 and every way in ways { way == :weight } { result == @weight }

  // No line is offered more than the entry lists, in the terms that the line goes by.
  claim every way in ways {
    if way != :weight and counted.basis == pieces.basis { counted.size <= pieces.size }
  }

  claim every way in ways {
    if way != :count and counted.basis == weighed.basis { counted.size <= weighed.size }
  }

  if not ways.is_empty() and ways.all(way => way == :count) { return @count }
  if not ways.is_empty() and ways.all(way => way == :weight) { return @weight }
  (first, second) = if @is_count_first { (@count, @weight) } else { (@weight, @count) }
  if measures.is_more(first, second) { second } else { first }
}

// A count and a weight, each in a measure that an entry and its recipe lines have in common.
pub data Sizes { pieces: Portion, weight: Portion }

// Shares out an entry, which is `parts` in all, among the lines that take from it.
pub fn shares_of(parts: Size, entry: Sizes, lines: [Sizes]) -> List<Size>? {
  spec pieces = lines.sum(it => Int(it.pieces))
  spec weight = lines.sum(it => Int(it.weight))

  // The lines are never promised more pieces or more weight than it lists, nor refused any less.
  claim (result is not none) == (pieces <= entry.pieces and weight <= entry.weight)

  // They use up the larger of their two shares, rounded down, and never more than there is.
  claim if result is some(shares) {
    spec used = shares.sum(it => Int(it))
    shares.size == lines.size
      and used <= parts
      and used == max(parts * pieces / entry.pieces, parts * weight / entry.weight)
  }

  (counts, weights) = (lines.map(it => it.pieces), lines.map(it => it.weight))
  (by_count, by_weight) =
    (try divided(parts, counts, entry.pieces), try divided(parts, weights, entry.weight))
  if by_count.sum(it => Int(it)) > by_weight.sum(it => Int(it)) { by_count } else { by_weight }
}

// Gives each of the sizes as many of `parts` as it is of `all`, unless they come to more than that.
// It's the running total that's rounded, so that three thirds leave no crumb.
fn divided(parts: Size, sizes: [Portion], all: Portion) -> List<Size>? {
  spec total = sizes.sum(it => Int(it))
  claim (result is not none) == (total <= all)
  claim if result is some(shares) {
    shares.size == sizes.size and shares.sum(it => Int(it)) == parts * total / all <= parts
  }

  var shares = List<Size>(), taken = 0, given = 0
  for at, size in sizes {
    invariant shares.size == at and taken == sizes[..at].sum(it => Int(it)) and taken <= all
    invariant given == shares.sum(it => Int(it)) == parts * taken / all

    taken += size
    if taken > all { return none }
    due = Int(i128(parts) * taken / all)
    shares.push(due - given)
    given = due
  }

  shares
}
