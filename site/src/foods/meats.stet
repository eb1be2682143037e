// Tells whether a food that isn't in foods.txt is meat or fish. A wrong yes costs a needless
// reminder, and a wrong no could make someone ill, so one such word is enough.
import ../reading/words { split }

const meats = Set.of(split("""
  bass beef bison bratwurst breast brisket burger catfish chicken chop clam cod crab crabmeat cutlet
  drumstick duck fish flounder goose haddock hake halibut hen lamb liver lobster loin mackerel mahi
  meat meatball mince mussel mutton oxtail oyster pollock pork prawn rabbit rib ribeye salmon sausage
  scallop seafood shank shrimp sirloin snapper sole squid steak swordfish tenderloin thigh tilapia
  trout tuna turkey veal venison wing
  """))

// These make it something that keeps, or no meat at all.
const other_things = Set.of(split("""
  base bouillon broth bun canned cracker drawer dried egg flavor gravy jerky juice lettuce mushroom
  noodle oil paste pouch powder ramen rub sauce seasoning soup spice stock tomato
  """))

// The words are in the singular.
pub fn is_meat(stems: [Text]) -> Bool {
  stems.any(word => meats.has(word)) and not stems.any(word => other_things.has(word))
}
