// Takes some of an entry out, so that it can be set apart as frozen or thawed.
import ../foods/food { Food }
import ../rules/amounts { Amount }
import ../rules/ledger { Day }
import ../rules/measures { Measured }
import ./record { Helping }
import ./supply { Part, Supply }

// Returns how much of the helping its own entry has, or none if that has run out.
pub fn take_from_entry(edit source: Supply, helping: Helping) -> Size? {
  claim is_same_but_for_part(old source, source)
  claim held(source) + (result else 0) == held(old source)

  all = source.food.measures.measure(source.amount else Amount.whole(0, helping.unit))
  wanted = source.size_of(helping, all, source.food)
  size = take_out(edit source, wanted)
  if size < wanted {
    source.overdrawn.push(Measured { ..all, size: wanted - size })
  }

  if size > 0 or wanted == 0 { size } else { none }
}

// If its own line has been changed, as much comes out of these `lots`, oldest first. Returns each
// lot that gave some, and how much.
pub fn take_from_lines(
  edit supplies: List<Supply>,
  lots: [Size],
  helping: Helping,
  food: Food,
) -> List<(Size, Size)> {
  claim supplies.size == old supplies.size
  claim every i, supply in supplies { is_same_but_for_part((old supplies)[i], supply) }
  claim every given in result { can_give(given, lots, old supplies) }
  claim every id: Text {
    total_of(id, supplies) + total_given(id, result, old supplies) == total_of(id, old supplies)
  }

  basis = food.measures.measure(Amount.whole(1, helping.unit)).basis
  var given = List<(Size, Size)>()
  var unmet = helping.size_in(basis, food.measures) else panic("a unit is in its own basis")
  for lot in lots.sorted_by(lot => supplies[lot].use_by) {
    invariant every id: Text {
      total_of(id, supplies) + total_given(id, given, old supplies) == total_of(id, old supplies)
    }

    edit source = supplies[lot]

    // Whether the dinners go by an entry's count or by its weight makes no difference to this.
    in_kind = source.both.map(it => if helping.unit.kind == :pieces { it.count } else { it.weight })
    (all, counted) =
      (food.measures.measure(in_kind else source.amount else continue), whole_size(source))
    if all.basis != basis or all.size == 0 { continue }
    wanted = Size(i128(min(unmet, all.size)) * counted / all.size)
    size = take_out(edit source, wanted)
    if size == 0 { continue }
    given.push((lot, size))
    unmet -= if size == wanted {
      min(unmet, all.size)
    } else {
      Size(i128(size) * all.size / counted)
    }
  }

  if unmet > 0 {
    for lot in lots {
      supplies[lot].overdrawn.push(Measured { basis, size: unmet })
    }
  }

  given
}

pub spec fn can_give(given: (Size, Size), lots: [Size], supplies: [Supply]) -> Bool {
  lots.has(given.0) and given.0 < supplies.size
}

pub spec fn total_given(food_id: Text, given: [(Size, Size)], supplies: [Supply]) -> Int {
  given.sum(it => if supplies.get(it.0)?.food.id == food_id { Int(it.1) } else { 0 })
}

// Returns how much there was to take.
pub fn take_out(edit source: Supply, wanted: Size) -> Size {
  claim result <= wanted and identical(source, Supply { ..old source, part: source.part })
  claim held(source) + result == held(old source)

  all = whole_size(source)
  left = source.part_of(all)
  size = min(wanted, left)
  if size > 0 { source.part = Part { size: left - size, of: all } }
  size
}

pub fn whole_size(supply: Supply) -> Size {
  supply.amount.map(it => supply.food.measures.measure(it).size) else 0
}

pub spec fn is_same_but_for_part(before: Supply, after: Supply) -> Bool {
  identical(after, Supply { ..before, part: after.part, overdrawn: after.overdrawn })
}

// What the supply has in the ledger's measure, before any dinner has taken from it.
pub spec fn held(supply: Supply) -> Int {
  amount = supply.amount else return 0
  all = supply.food.measures.size_of(amount.parts, amount.unit)
  part = supply.part else return all
  if part.of == 0 { 0 } else { all * part.size / part.of }
}

pub spec fn total_of(food_id: Text, supplies: [Supply]) -> Int {
  supplies.sum(it => if it.food.id == food_id { held(it) } else { 0 })
}

pub spec fn all_wait(supplies: [Supply], shop_day: Day) -> Bool {
  every supply in supplies { supply.waits_until_bought(shop_day) }
}
