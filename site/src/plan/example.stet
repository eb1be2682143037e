// The week that a first visit shows. It's written as loosely as a real one would be.
import ../reading/days { Calendar }
import ./week { Dinner, Week }

const weekdays: List<Str> = ["Mon", "Tue", "Wed", "Thu", "Fri", "Sat", "Sun"]

const recipes: List<(Str, Str)> = [
  (
    "Lemon chicken and rice",
    """
      1½ lb boneless chicken thighs
      1½ cups long-grain white rice
      3 cups chicken stock
      1 yellow onion, finely chopped
      3 garlic cloves, minced
      Juice of 1 lemon
      2 tbsp extra-virgin olive oil
      1 cup frozen peas
      Salt and pepper, to taste
      """,
  ),
  (
    "Beef tacos",
    """
      1 lb ground beef
      8 corn tortillas
      1 onion, diced
      2 tsp ground cumin
      2 Roma tomatoes
      1 cup shredded cheddar
      ½ cup sour cream
      1 avocado
      """,
  ),
  (
    "Chickpea and spinach curry",
    """
      2 (15 oz) cans chickpeas, drained
      1 can diced tomatoes
      1 can coconut milk
      2 cups baby spinach
      1 onion
      4 cloves garlic
      1 tsp cumin
      2 tsp curry powder
      1 cup basmati rice
      """,
  ),
  (
    "Spaghetti carbonara",
    """
      12 oz spaghetti
      6 slices bacon
      3 large eggs
      ¾ cup grated Parmigiano-Reggiano
      2 cloves garlic
      Freshly ground black pepper
      """,
  ),
  (
    "Salmon fried rice",
    """
      2 (6 oz) salmon fillets
      1 cup jasmine rice
      2 eggs, beaten
      4 green onions, sliced
      2 carrots, diced
      ½ cup frozen peas
      3 tbsp soy sauce
      1 tbsp butter
      """,
  ),
]

pub fn example_week(calendar: Calendar) -> Week {
  var week = Week { ..Week.blank(calendar), kitchen: example_kitchen(calendar), is_example: true }
  for i, (title, ingredients) in recipes {
    week.dinners[i + 1] = Dinner { id: i + 1, title, ingredients }
  }

  week
}

fn example_kitchen(calendar: Calendar) -> Text {
  """
    Fridge
    1 lb chicken thighs, use by {weekday_in(2, calendar)}
    half a bag of spinach, by {weekday_in(2, calendar)}
    8 oz mushrooms, by {weekday_in(3, calendar)}
    2 eggs, by {weekday_in(4, calendar)}
    half a dozen eggs
    a bunch of scallions
    a tub of Greek yogurt
    some parmesan
    some milk
    2 sticks butter
    5 carrots

    Freezer
    1 lb beef mince
    half a bag of peas

    Cupboard
    some rice
    2 tins garbanzo beans
    a tin of tomatoes
    1 box linguine
    3 Vidalia onions
    a head of garlic
    olive oil, half a bottle
    soy sauce
    half a jar of cumin
    salt, pepper
    """
}

fn weekday_in(days: Int, calendar: Calendar) -> Str {
  weekdays[(calendar.today.weekday() - 1 + days) % 7]
}
