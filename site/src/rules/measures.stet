// Converts cups, pieces and containers of one food, as far as its known factors allow.
import json { Json }
import ./amounts { Amount, Unit }

// The upper limit is 100 kg, which is also the most that a list may give as an amount.
pub type Milligrams = Int where 1 <= it <= 100_000_000

// How a food is sold, such as 2 lb in a bag. A loose onion or a bunch has no container.
pub data Package is Json { contents: Amount, container: Unit? } where contents.parts > 0

// What one cup, one piece, one clove and so on of a food weighs, by each unit's basis.
pub type Weights = Map<Unit, Milligrams>

pub data Measures { weights: Weights = Map(), package: Package? = none }

// Two of these can be added or compared only if they have the same basis.
pub data Measured { basis: Unit, size: Size }

// Turns a volume or a count into a weight if the food's factor is known, and otherwise leaves it
// be.
pub fn convert(amount: Amount, weights: Weights) -> Measured {
  spec basis = amount.unit.basis()

  // Without a factor, nothing is converted.
  claim if basis == :gram or not weights.has(basis) {
    result.basis == basis and result.size == amount.parts * amount.unit.step * amount.unit.steps
  }

  // With one, the weight is the factor's, to the milligram above for each spoonful or piece.
  claim if basis != :gram and weights.get(basis) is some(factor) {
    spec exact = amount.parts * amount.unit.step * amount.unit.steps * factor
    spec rounding = amount.parts * amount.unit.steps * basis.size()
    result.basis == :gram and exact <= result.size * basis.size() <= exact + rounding
  }

  // So a weight and a volume are never set against each other on a guess.
  claim if amount.unit.kind == :weight { result.basis.kind == :weight }
  claim if amount.unit.kind == :volume and not weights.has(:cup) { result.basis.kind == :volume }

  one = unit_size(amount.unit, weights)
  Measured { basis: one.basis, size: amount.parts * one.size }
}

// The factor is applied to the step, so that a cup still weighs exactly as much as 48 teaspoons.
fn unit_size(unit: Unit, weights: Weights) -> Measured {
  basis = unit.basis()
  if basis != :gram and weights.get(basis) is some(factor) {
    return Measured { basis: :gram, size: (unit.step * factor).ceil_div(basis.size()) * unit.steps }
  }

  Measured { basis, size: unit.size() }
}

// The measure that amounts of this food in `unit` are compared in, whatever their size.
pub spec fn Measures.basis_of(self, unit: Unit) -> Unit {
  opaque

  is_opened = unit.kind == :containers and (unit == :package or unit == @package?.container)
  inside = if is_opened and @package is some(package) { package.contents.unit } else { unit }
  if @weights.has(inside.basis()) { :gram } else { inside.basis() }
}

// What so many parts of `unit` come to in that measure. Unlike `measure`, this can't overflow.
pub spec fn Measures.size_of(self, parts: Int, unit: Unit) -> Int {
  opaque

  is_opened = unit.kind == :containers and (unit == :package or unit == @package?.container)
  if is_opened and @package is some(Package { contents, .. }) {
    return (contents.parts * parts).ceil_div(amounts.whole) * @part_size(contents.unit)
  }

  parts * @part_size(unit)
}

spec fn Measures.part_size(self, unit: Unit) -> Int {
  basis = unit.basis()
  factor = @weights.get(basis) else return unit.step * unit.steps
  if basis == :gram { return unit.step * unit.steps }
  (unit.step * factor).ceil_div(basis.step * basis.steps) * unit.steps
}

// Measures an amount of this food. Half a bag is half of what its usual bag holds.
pub fn Measures.measure(self, amount: Amount) -> Measured {
  claim result.basis == @basis_of(amount.unit)
  claim result.size == @size_of(amount.parts, amount.unit)

  // Only a container stands for what's in it. Cups, weights and pieces go by the factors alone.
  claim if amount.unit.kind != :containers or @package is none {
    result == convert(amount, @weights)
  }

  claim if @package is some(package) and amount.unit.kind == :containers {
    if amount.unit == :package or amount.unit == package.container {
      result == convert(package.contents.times(amount.parts), @weights)
    } else {
      result == convert(amount, @weights)
    }
  }

  // With no weight for a cup, a volume never meets a weight.
  claim if amount.unit.kind == :weight { result.basis == :gram }
  claim if amount.unit.kind == :volume and not @weights.has(:cup) { result.basis == :cup }

  if @package is some(package) and package.comes_in(amount.unit) {
    return convert(package.contents.times(amount.parts), @weights)
  }

  convert(amount, @weights)
}

pub fn Package.comes_in(self, unit: Unit) -> Bool {
  unit.kind == :containers and (unit == :package or unit == @container)
}

// Whether the shop sells these one at a time, as it does onions, heads and bunches. What weighs no
// more than half of one, as a clove or a scallion does, is only a part of it.
pub fn Measures.is_sold_singly(self, unit: Unit) -> Bool {
  Package { contents, container } = @package else return false
  is_loose = container is none and contents.unit.kind == :pieces and contents.parts == amounts.whole

  // A loaf is the one container that's the food itself.
  if not is_loose or (unit.kind != :pieces and unit != :loaf) { return false }
  (one, sold) = (unit_size(unit, @weights), unit_size(contents.unit, @weights))
  one.basis == sold.basis and one.size > sold.size / 2
}

// What a weight counts as in whole pieces, if the food is sold singly and one's weight is known.
pub fn Measures.whole_pieces_in(self, weight: Amount) -> Amount? {
  spec all = @size_of(weight.parts, weight.unit)

  // It's as many as that holds at the usual weight, rounded down, but at least one.
  claim if result is some(pieces) {
    spec count = pieces.parts / amounts.whole
    spec each = @size_of_one(pieces.unit)
    pieces.parts % amounts.whole == 0
      and count >= 1
      and (count == 1 or count * each <= all)
      and all < (count + 1) * each
  }

  // Zero is never one, and a weight is only counted by a known factor.
  claim (result is not none)
    == (weight.unit.kind == :weight
      and weight.parts > 0
      and @package is some(package)
      and @is_sold_singly(package.contents.unit)
      and @basis_of(package.contents.unit) == :gram)

  unit = (try @package).contents.unit
  if weight.unit.kind != :weight or weight.parts == 0 or not @is_sold_singly(unit) { return none }
  one = @measure(Amount.whole(1, unit))
  if one.basis != :gram { return none }
  Amount.whole(max(1, @measure(weight).size / one.size), unit)
}

pub fn Measures.counts_pieces(self, unit: Unit) -> Bool {
  unit.kind == :pieces or @is_sold_singly(unit)
}

// This is false if the two can't be compared.
pub fn Measures.is_more(self, amount: Amount, other: Amount) -> Bool {
  (first, second) = (@measure(amount), @measure(other))
  first.basis == second.basis and first.size > second.size
}

// Whether that many of the amount's unit come to at least `size`.
pub spec fn Measures.covers(self, amount: Amount, size: Int) -> Bool {
  opaque

  size * amounts.whole <= amount.parts * @size_of_one(amount.unit)
}

pub spec fn Measures.size_of_one(self, unit: Unit) -> Int { @size_of(amounts.whole, unit) }

// The reverse of `measure`: how many of `unit` make up `size`, rounded up to the next part.
pub fn Measures.express(self, size: Size, unit: Unit) -> Amount {
  claim result.unit == unit and @covers(result, size)
  claim (result.parts - 1) * @size_of_one(unit) < size * amounts.whole

  one = @measure(Amount.whole(1, unit)).size
  parts = size / one * amounts.whole + (size % one * amounts.whole).ceil_div(one)
  Amount { parts, unit }
}
