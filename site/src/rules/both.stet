// An entry in the kitchen that gives a count of pieces and a weight. Both are true, but the ledger
// needs one amount, and it converts by the usual weight of a piece, which these may not have.
import ./amounts { Amount }
import ./measures { Measures }

pub data Both { count: Amount, weight: Amount, is_count_first: Bool }

// What a recipe's line goes by. `other` is for cups and the like.
pub type Way = count | weight | other

// The amount to count on, where `ways` has an item for each recipe line of this food.
pub fn Both.counted_for(self, ways: [Way], measures: Measures) -> Amount {
  spec counted = measures.measure(result)
  spec pieces = measures.measure(@count)
  spec weighed = measures.measure(@weight)
  claim result == @count or result == @weight
  claim if ways.size > 0 and every way in ways { way == :count } { result == @count }
  claim if ways.size > 0 and every way in ways { way == :weight } { result == @weight }

  // No line is offered more than the entry lists, in the terms that the line goes by.
  claim every way in ways {
    if way != :weight and counted.basis == pieces.basis { counted.size <= pieces.size }
  }

  claim every way in ways {
    if way != :count and counted.basis == weighed.basis { counted.size <= weighed.size }
  }

  if not ways.is_empty() and ways.all(way => way == :count) { return @count }
  if not ways.is_empty() and ways.all(way => way == :weight) { return @weight }
  (first, second) = if @is_count_first { (@count, @weight) } else { (@weight, @count) }
  if measures.is_more(first, second) { second } else { first }
}
