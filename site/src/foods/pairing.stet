// Decides which food some words name. Two wordings are paired only if they differ in nothing but
// plurals, word order and words such as "chopped", or if foods.txt lists both. So almond milk is
// never taken for milk.
import text_search
import ../reading/words { is_punctuation, split }
import ./catalog
import ./food { Food }
import ./meats { is_meat }

// These say how a food is cut, or how big or how good it is, and not which food it is.
const descriptors = Set.of(split("""
  a about additional an approx approximately around at baby beaten big boiling bone boneless
  chilled chopped chunk coarse coarsely cold cored cracked crumbled crushed cubed dash deseeded
  deveined diced divided dollop drained drizzle extra fat fillet filet fine finely free fresh
  freshly frozen garnish good grated halved handful in inch jumbo knob large leaf lean less
  light lightly loosely low lukewarm mashed mature maybe medium melted mild minced more my of on
  optional organic our packed peeled piece pinch pitted plus pressed quality quartered range raw
  reduced reserved rinsed ripe room rough roughly salted seeded sharp shredded sifted size sized
  skin skinless sliced small sodium softened splash sprinkle squeezed temperature thawed the thick
  thickly thin thinly thumb torn total trimmed uncooked unsalted warm washed wedge weighing whole x
  zest zested juiced
  """))

// A name of a known food. It applies to a wording that has the same core, and its descriptors too.
data Alias { descriptors: List<Text>, entry: Size }

const aliases: Map<Text, List<Alias>> = index_aliases()

fn index_aliases() -> Map<Text, List<Alias>> {
  var index = Map<Text, List<Alias>>()
  for entry, listed in catalog.entries {
    for name in listed.names {
      words = split(name)
      alias = Alias { descriptors: words.map(stem).filter(it => descriptors.has(it)), entry }
      index.get_or_insert(core(words), []).push(alias)
    }
  }

  index
}

// Where several names fit, the fullest wins. So "diced tomatoes" are canned, and "tomatoes" aren't.
pub fn known_food(words: [Text]) -> Food? {
  stems = words.map(stem)
  fitting = (try aliases.get(core(words))).filter(it => it.descriptors.all(word => stems.has(word)))
  best = try fitting.min_by(alias => -alias.descriptors.size)
  catalog.entries[best.entry].food
}

// A food that isn't in foods.txt is still paired with itself. This is none if no word names a food.
pub fn food_named(words: [Text]) -> Food? {
  if known_food(words) is some(food) { return food }
  name = telling_words(words).join(" ")
  if name.is_empty() { return none }
  food = Food { id: "?{core(words)}", name }
  if is_meat(words.map(stem)) { Food { ..food, icon: "🥩", aisle: :meat, keeps: 2 } } else { food }
}

// What's left of a wording once all that doesn't matter has gone.
pub fn core(words: [Text]) -> Text { telling_words(words).map(stem).sorted().join(" ") }

pub fn telling_words(words: [Text]) -> List<Text> {
  words.filter(word => {
    is_number = word.bytes.all(byte => byte is '0'..='9' | '.' | ',' | '/' | '%')
    not (is_number or is_punctuation(word) or word == "and" or descriptors.has(stem(word)))
  })
}

fn stem(word: Text) -> Text {
  plain = text_search.fold(word).replace("'", "")
  if respelled(plain) is some(usual) { return usual }
  if plain.strip_suffix("ies") is some(start) and start.size > 1 { return "{start}y" }
  if ["oes", "ches", "shes", "xes"].any(end => plain.ends_with(end)) {
    return plain.trim_suffix("es")
  }

  if plain.ends_with("ss") or plain == "plus" { plain } else { plain.trim_suffix("s") }
}

table respelled(word: Str) -> Str? {
  "leaves"                => "leaf"
  "halves"                => "halved"
  "yoghurt" or "yoghurts" => "yogurt"
  "chile" or "chiles" or "chilies" or "chilli" or "chillies" => "chili"
  "tinned"                => "canned"
  "dry"                   => "dried"
  "veggies"               => "veggie"
  else                    => none
}
