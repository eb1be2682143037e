// What the page knows about one food.
import ../rules/measures { Measures }

// In the order of a walk round the shop.
pub table Aisle | label: Str {
  produce       | "Fruit and vegetables"
  bakery        | "Bakery"
  meat          | "Meat and fish"
  dairy         | "Dairy and eggs"
  cans          | "Cans and jars"
  dry           | "Dry goods"
  spices        | "Oils and spices"
  frozen        | "Frozen"
  other         | "Everything else"
  tap           | "From the tap"
}

// `keeps` is how many days it's good for after it's bought, if that's known. If it
// `spoils_once_opened`, that's only so while its can, carton or jar is sealed.
pub data Food {
  id: Text,
  name: Text,
  icon: Text = "🍽️",
  aisle: Aisle = :other,
  keeps: Size? = none,
  spoils_once_opened: Bool = false,
  measures: Measures = Measures {},
}

// Food that keeps this long isn't given a date unless the list says when it was bought.
pub const long_life = 365

// The most that cooked food and leftovers keep.
pub const leftover_life = 4

// This is none if opening it makes no difference.
pub fn Food.keeps_opened(self) -> Size? {
  if @spoils_once_opened { return 5 }
  if @keeps is some(days) and days < long_life { days } else { none }
}

pub fn Food.keeps_thawed(self) -> Size { min(@keeps else 7, 7) }

// The id of a food that isn't in foods.txt begins with "?".
pub fn Food.is_known(self) -> Bool { not @id.starts_with("?") }

pub fn Food.can_freeze(self) -> Bool { @aisle is :meat | :bakery }

// Peas and the like go straight from the freezer to the pan.
pub fn Food.needs_thawing(self) -> Bool { @aisle is not (:frozen | :produce) }
