// Kitchen units, and amounts of them. The arithmetic is all in whole numbers, so that a third of a
// cup and two thirds of a cup make exactly one cup, and nobody is sent to the shop for a rounding
// error.
import json { Json }

// Amounts are counted in these parts of a unit. Thirds, sixteenths and hundredths all divide it.
pub const whole = 2400

pub type Kind = weight | volume | pieces | containers

// A unit is a whole number of `steps` of its family's smallest unit, as a cup is 48 teaspoons. A
// `step` is in milligrams for a weight, and in microliters for a volume.
pub table Unit | one: Str  | many: Str  | kind: Kind  | step: Size | steps: Size {
  gram         | "g"       | "g"        | :weight     | 1000       | 1
  kilogram     | "kg"      | "kg"       | :weight     | 1000       | 1000
  ounce        | "oz"      | "oz"       | :weight     | 28_350     | 1
  pound        | "lb"      | "lb"       | :weight     | 28_350     | 16
  milliliter   | "ml"      | "ml"       | :volume     | 1000       | 1
  liter        | "liter"   | "liters"   | :volume     | 1000       | 1000
  teaspoon     | "tsp"     | "tsp"      | :volume     | 4929       | 1
  tablespoon   | "tbsp"    | "tbsp"     | :volume     | 4929       | 3
  fluid_ounce  | "fl oz"   | "fl oz"    | :volume     | 4929       | 6
  cup          | "cup"     | "cups"     | :volume     | 4929       | 48
  pint         | "pint"    | "pints"    | :volume     | 4929       | 96
  quart        | "quart"   | "quarts"   | :volume     | 4929       | 192
  gallon       | "gallon"  | "gallons"  | :volume     | 4929       | 768
  piece        | "piece"   | "pieces"   | :pieces     | 1          | 1
  clove        | "clove"   | "cloves"   | :pieces     | 1          | 1
  slice        | "slice"   | "slices"   | :pieces     | 1          | 1
  stalk        | "stalk"   | "stalks"   | :pieces     | 1          | 1
  stick        | "stick"   | "sticks"   | :pieces     | 1          | 1
  sprig        | "sprig"   | "sprigs"   | :pieces     | 1          | 1
  leaf         | "leaf"    | "leaves"   | :pieces     | 1          | 1
  inch         | "inch"    | "inches"   | :pieces     | 1          | 1
  handful      | "handful" | "handfuls" | :pieces     | 1          | 1
  bunch        | "bunch"   | "bunches"  | :pieces     | 1          | 1
  head         | "head"    | "heads"    | :pieces     | 1          | 1
  package      | "package" | "packages" | :containers | 1          | 1
  bag          | "bag"     | "bags"     | :containers | 1          | 1
  block        | "block"   | "blocks"   | :containers | 1          | 1
  bottle       | "bottle"  | "bottles"  | :containers | 1          | 1
  box          | "box"     | "boxes"    | :containers | 1          | 1
  can          | "can"     | "cans"     | :containers | 1          | 1
  carton       | "carton"  | "cartons"  | :containers | 1          | 1
  jar          | "jar"     | "jars"     | :containers | 1          | 1
  loaf         | "loaf"    | "loaves"   | :containers | 1          | 1
  tub          | "tub"     | "tubs"     | :containers | 1          | 1
}

pub Unit is Json

// Units that have the same basis can be compared for any food. All weights can, and all volumes,
// but a clove says nothing about a head.
pub fn Unit.basis(self) -> Unit {
  match @kind {
    :weight => :gram
    :volume => :cup
    :pieces | :containers => self
  }
}

pub fn Unit.size(self) -> Int { @step * @steps }

pub fn Unit.is_counted(self) -> Bool { @kind is :pieces | :containers }

pub data Amount is Json { parts: Size, unit: Unit }

pub fn Amount.whole(count: Size, unit: Unit) -> Amount { Amount { parts: count * whole, unit } }

// How much this is, in a measure that all units of its basis share.
pub fn Amount.size(self) -> Int { @parts * @unit.size() }

// Whether it's like "half a can" or "1½ cans".
pub fn Amount.is_fraction_of_one(self) -> Bool { @unit.is_counted() and @parts % whole != 0 }

// The same share of this that `part` is of `all`, which are in one unit. It's rounded down.
pub fn Amount.in_proportion(self, part: Amount, all: Amount) -> Amount {
  Amount { ..self, parts: @parts * part.parts / all.parts }
}

// Rounds up, so that a halved recipe never asks for too little.
pub fn Amount.times(self, parts: Size) -> Amount {
  claim result.unit == @unit
  claim (result.parts - 1) * whole < @parts * parts <= result.parts * whole

  Amount { ..self, parts: (@parts * parts).ceil_div(whole) }
}
