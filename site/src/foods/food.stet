// What the page knows about one food.
import ../rules/measures { Measures }

// In the order of a walk round the shop.
pub table Aisle | label: Str {
  produce       | "Fruit and vegetables"
  bakery        | "Bakery"
  meat          | "Meat and fish"
  dairy         | "Dairy and eggs"
  cans          | "Cans and jars"
  dry           | "Dry goods"
  spices        | "Oils and spices"
  frozen        | "Frozen"
  other         | "Everything else"
  tap           | "From the tap"
}

// `keeps` is how many days it's good for after it's bought, if that's known.
pub data Food {
  id: Text,
  name: Text,
  icon: Text = "🍽️",
  aisle: Aisle = :other,
  keeps: Size? = none,
  measures: Measures = Measures {},
}

// The id of a food that isn't in foods.txt begins with "?".
pub fn Food.is_known(self) -> Bool { not @id.starts_with("?") }

pub fn Food.can_freeze(self) -> Bool { @aisle is :meat | :bakery }

// Peas and the like go straight from the freezer to the pan.
pub fn Food.needs_thawing(self) -> Bool { @aisle is not (:frozen | :produce) }
