// Writes amounts as a cook would, such as "1½ cups" and not "72 tsp".
import ./amounts { Amount, Unit, whole }
import ./measures { Package }

pub type Rounding = down | nearest | up

const fractions: List<(Int, Str)> = [
  (0, ""), (whole / 8, "⅛"), (whole / 4, "¼"), (whole / 3, "⅓"), (whole * 3 / 8, "⅜"),
  (whole / 2, "½"), (whole * 5 / 8, "⅝"), (whole * 2 / 3, "⅔"), (whole * 3 / 4, "¾"),
  (whole * 7 / 8, "⅞"),
]

// Pieces go without a word, since the food's name is always next to them.
pub fn describe(amount: Amount) -> Text {
  if amount.unit == :piece { return number(amount) }
  "{number(amount)} {if 0 < amount.parts <= whole { amount.unit.one } else { amount.unit.many }}"
}

// Gives "2 bags", or "3" for food that's sold loose.
pub fn describe_packages(count: Size, package: Package) -> Text {
  match package.container {
    some(container) => describe(Amount.whole(count, container))
    none => describe(package.contents.times(count * whole))
  }
}

fn number(amount: Amount) -> Text {
  (units, rest) = (amount.parts / whole, amount.parts % whole)
  if rest == 0 { return "{units}" }
  if not is_metric(amount.unit) and fractions.first_where(it => it.0 == rest) is some((_, sign)) {
    return if units == 0 { sign } else { "{units}{sign}" }
  }

  (F64(amount.parts) / F64(whole)).to_fixed(2).without_trailing_zeros()
}

fn is_metric(unit: Unit) -> Bool { unit is :gram | :kilogram | :milliliter | :liter }

// Moves an amount that was worked out to a handy unit of its family, and rounds it there.
pub fn tidy(amount: Amount, rounding: Rounding = :nearest) -> Amount {
  unit = handy_unit(amount)
  parts = amount.size() / unit.size()
  exact = if rounding == :up { amount.size().ceil_div(unit.size()) } else { parts }
  marks = marks_near(exact, unit)
  below = marks.filter(mark => mark <= exact).max() else panic("a mark is always at or below")
  above = marks.filter(mark => mark >= exact).min() else panic("a mark is always above")
  is_up = rounding == :up or (rounding == :nearest and above - exact <= exact - below)
  Amount { parts: if is_up { above } else { below }, unit }
}

fn handy_unit(amount: Amount) -> Unit {
  steps = amount.parts * amount.unit.steps
  match amount.unit {
    :gram | :kilogram => if steps < 1000 * whole { :gram } else { :kilogram }
    :milliliter | :liter => if steps < 1000 * whole { :milliliter } else { :liter }
    :ounce | :pound if steps >= 32 * whole or (steps >= 16 * whole and steps % (4 * whole) == 0) =>
      :pound
    :ounce | :pound => :ounce
    :fluid_ounce if steps >= 6 * whole => :fluid_ounce
    :teaspoon | :tablespoon | :fluid_ounce | :cup | :pint | :quart | :gallon => handy_spoon(steps)
    else => amount.unit
  }
}

fn handy_spoon(teaspoons: Int) -> Unit {
  is_neat_cup = fractions.any(it => it.0 * 48 == teaspoons) and teaspoons >= 12 * whole
  if teaspoons >= 24 * whole or is_neat_cup { return :cup }
  if teaspoons >= 6 * whole or teaspoons == 3 * whole { :tablespoon } else { :teaspoon }
}

// The round numbers on both sides of `parts`. They're further apart for larger amounts.
fn marks_near(parts: Int, unit: Unit) -> List<Int> {
  start = parts / whole * whole
  var marks: List<Int> = [start, start + whole]
  if unit is :kilogram | :liter {
    for twentieth in 1..20 { marks.push(start + twentieth * whole / 20) }
  } else if not is_metric(unit) and parts < 20 * whole {
    gap = if parts < whole { whole / 8 } else if parts < 5 * whole { whole / 4 } else { whole / 2 }
    for mark in 0..whole by gap { marks.push(start + mark) }
    if parts < 5 * whole and unit.kind != :weight {
      marks.extend([start + whole / 3, start + whole * 2 / 3])
    }
  }

  marks
}
