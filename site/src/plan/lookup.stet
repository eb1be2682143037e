// Finds the food that a name means this week, with the person's corrections and its package size.
import ../foods/catalog
import ../foods/food { Food }
import ../foods/pairing { food_named }
import ../reading/mentions { Mention }
import ../reading/words { split }
import ../rules/measures { Package }
import ./record { FoodName }
import ./week { Week }

// The person may have corrected its wording to another food.
pub fn meant_by(mention: Mention, week: Week) -> Food {
  name = week.pairings.get(mention.wording()) else return mention.food
  food_named(split(name)) else mention.food
}

// `stated` has each package size that a line gives, with its food's id.
pub fn as_sold(take food: Food, stated: [(Text, Package)], week: Week) -> Food {
  if week.measures.get(food.id) is some(own) { return Food { ..food, measures: own } }
  if stated.first_where(((id, package)) => id == food.id and is_usual_size(package, food))
      is some((_, package)) {
    food.measures.package = package
  }

  food
}

// Cans are 400 g in one country and 14.5 oz in another. So if the lists name a size that's within a
// tenth of the usual one, that's taken as what the shop sells, and one such can means buying one.
fn is_usual_size(stated: Package, food: Food) -> Bool {
  usual = food.measures.package else return true
  (given, known) = (food.measures.measure(stated.contents), food.measures.measure(usual.contents))
  given.basis == known.basis and (given.size - known.size).abs() <= known.size / 10
}

// Finds the foods that the record names. They're measured as the same foods in the lists are.
pub type Lookup { listed: Map<Text, Food>, week: read Week }

pub fn Lookup.new(listed: [Food], week: Week) -> Lookup {
  Lookup { listed: Map.of(listed, food => (food.id, food)), week }
}

// An unknown name may since have been paired with another.
pub fn Lookup.food_called(self, name: FoodName) -> Food {
  food = catalog.with_id(name.id)
    else food_named(split(@week.pairings.get(name.id) else name.name))
    else Food { id: name.id, name: name.name }
  @listed.get(food.id)
    else Food { ..food, measures: @week.measures.get(food.id) else food.measures }
}
