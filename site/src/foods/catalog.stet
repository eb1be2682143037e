// Reads foods.txt. That happens when the page is built, so a slip there stops the build.
import ../reading/numbers { read_number }
import ../reading/quantities { unit_named }
import ../reading/words { Cursor, split }
import ../rules/amounts { Amount, whole }
import ../rules/measures { Measures, Package, Weights }
import ./food { Aisle, Food }

pub data Entry { food: Food, names: List<Text> }

const source: Str = embed "foods.txt"

pub const entries: List<Entry> = read_entries(source)

pub fn with_id(id: Str) -> Food? { entries.first_where(entry => entry.food.id == id)?.food }

fn read_entries(text: Str) -> List<Entry> {
  var found = List<Entry>(), aisle = Aisle.other
  for line in text.lines() {
    if line.strip_prefix("# ") is some(name) {
      aisle = Aisle.from_name(name) else panic("unknown aisle: {name}")
    } else if not line.is_blank() and not line.starts_with("//") {
      found.push(read_entry(line, aisle) else panic("unreadable food: {line}"))
    }
  }

  found
}

fn read_entry(line: Str, aisle: Aisle) -> Entry? {
  [title, package, keeps, weights] = line.split('|').list() else return none
  (icon, some(listed)) = title.cut(' ') else return none
  names: List<Text> = listed.split(',').list().map(name => "{name.trim()}")
  (id, sold) = (names[0].lower_ascii(), try read_package(package))
  food = Food {
    id,
    name: names[0],
    icon,
    aisle,
    keeps: try Size.of(try keeps.trim().to_int()),
    spoils_once_opened: (aisle == :cans and sold.container is some(:can | :carton))
      or id is "marinara" | "pesto" | "salsa",
    measures: Measures { weights: try read_weights(weights), package: sold },
  }

  Entry { food, names }
}

// Reads "2 lb bag", "1 bunch", or "1" for food that's sold loose.
fn read_package(text: Str) -> Package? {
  words = split(text)
  var cursor = Cursor { words }
  parts = try read_number(edit cursor)
  unit = if cursor.peek() == "" { amounts.Unit.piece } else { try unit_named(cursor.peek()) }
  container = if cursor.peek(1) == "" { none } else { some(try unit_named(cursor.peek(1))) }
  Package { contents: Amount { parts, unit }, container }
}

// Reads "piece 150, cup 128".
fn read_weights(text: Str) -> Weights? {
  words = split(text)
  var cursor = Cursor { words }, weights = Weights()
  while cursor.peek() != "" {
    unit = try unit_named(cursor.peek())
    cursor.at += 1
    weights[unit] = try read_number(edit cursor) * 1000 / whole
    cursor.skip([","])
  }

  weights
}
