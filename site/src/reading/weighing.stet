// Settles a line that gives its amount twice, as "4 chicken breasts (1 lb)" does. The caller gives
// the measures, since the person may have corrected the food or what a piece of it weighs.
import ../rules/amounts { Amount, Unit, whole }
import ../rules/both { Both }
import ../rules/measures { Measures }
import ./quantities { Quantity }

// A recipe takes its count of what's sold singly. Otherwise it's safer to plan for the most.
pub fn most_meant(quantity: Quantity, measures: Measures) -> Amount {
  count = quantity.count?.most else quantity.most
  if measures.is_sold_singly(count.unit) { return count }

  var most = copy quantity.most
  for weight in rival_weights(quantity, measures) {
    if measures.is_more(weight, most) { most = weight }
  }

  most
}

// Until the dinners are known, it's safer for the kitchen to count on the least. This is none if
// some other size says that there's less than that, as in "1 quart milk (1 cup)".
pub fn least_meant(sure: Amount, quantity: Quantity, measures: Measures) -> Amount? {
  var least = copy sure
  for weight in rival_weights(quantity, measures) {
    if measures.is_more(least, weight) { least = weight }
  }

  counted = measures.measure(least)
  is_contradicted = quantity.also.any(size => {
    // The size of "2 cans beans (15 oz)" may well be for each.
    stated = measures.measure(
      if sure.unit.kind == :containers { size.times(max(whole, sure.parts)) } else { size }
    )
    stated.basis == counted.basis and falls_short(stated.size, counted.size)
  })

  if is_contradicted { none } else { least }
}

// The least count and the least weight of a kitchen's entry, if it gives both.
pub fn both_in(sure: Amount, quantity: Quantity, measures: Measures) -> Both? {
  count = quantity.count?.least else sure
  weight =
    try ([sure] + quantity.also).filter(it => it.unit.kind == :weight).min_by(it => it.size())
  if not measures.counts_pieces(count.unit) { return none }
  Both { count, weight, is_count_first: quantity.count is none }
}

// Whether a count in this unit stands, whatever weight a recipe gives for it.
pub fn is_count_taken(unit: Unit, measures: Measures) -> Bool {
  measures.is_sold_singly(unit) or (unit.kind == :pieces and not measures.weights.has(unit))
}

// The weight that a recipe gives for a count that's taken, by which to pick the right size.
pub fn weight_of_count(quantity: Quantity, measures: Measures) -> Amount? {
  if not is_count_taken(most_meant(quantity, measures).unit, measures) { return none }
  weights_in(quantity).max_by(it => it.size())
}

// A weight that a recipe states, and that its amount isn't known to cover.
pub fn weight_left_out(quantity: Quantity, measures: Measures) -> Amount? {
  planned = measures.measure(most_meant(quantity, measures))
  weight = try weights_in(quantity).max_by(it => it.size())
  is_covered = planned.basis == :gram and not falls_short(planned.size, weight.size())
  if is_covered { none } else { weight }
}

// Whether `count` of an entry's pieces would fall short of `weight`.
pub fn is_lighter(entry: Both, count: Amount, weight: Amount, measures: Measures) -> Bool {
  given = i128(entry.weight.size()) * measures.measure(count).size
  falls_short(given, i128(weight.size()) * measures.measure(entry.count).size)
}

fn rival_weights(quantity: Quantity, measures: Measures) -> List<Amount> {
  count = quantity.most
  is_weighed = count.unit.kind == :pieces and measures.measure(count).basis == :gram
  if is_weighed { weights_in(quantity) } else { [] }
}

pub fn weights_in(quantity: Quantity) -> List<Amount> {
  ([quantity.most] + quantity.also).filter(size => size.unit.kind == :weight)
}

// Within a tenth, it's the same amount in other units, as in "1 lb (500 g)".
pub fn falls_short(size: i128, of: i128) -> Bool { size < of - of / 10 }
