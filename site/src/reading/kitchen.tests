import ../foods/catalog
import ../rules/wording { describe }
import ./helpers { calendar, pick, timeframe }

fn read(text: Str) -> Text {
  read_kitchen(text, timeframe).items
    .map(item => {
      due = item.dates.use_by.map(day => " +{day - calendar.today.day_number()}") else ""
      place = if item.is_frozen { " *" } else { "" }
      "{item.amount.map(describe) else "?"} | {item.mention.food.name}{due}{place}"
    })
    .join("; ")
}

test "lines from a rough list" {
  for (line, expected) in [
    ("half a bag of spinach, use by Tue", "½ bag | spinach +2"),
    ("some rice", "? | rice"),
    ("a few carrots", "? | carrots"),
    ("rice: about 2 cups", "2 cups | rice"),
    ("- chicken thighs, 1 lb, exp 1/12", "1 lb | chicken thighs +2"),
    ("milk (half full, best before: Thu)", "½ package | milk +4"),
    ("milk, half full", "½ package | milk"),
    ("jar of salsa, half left", "½ jar | salsa"),
    ("eggs x6", "6 | eggs"),
    ("2-3 potatoes", "2 | potatoes"),
    ("ground beef 1 lb (frozen)", "1 lb | ground beef *"),
    ("1 lb beef mince, use or freeze by 1/12", "1 lb | ground beef +2"),
    ("ham, use within 2 days", "? | ham +2"),
    ("milk 3 days left", "? | milk +3"),
    ("milk by the 15th", "? | milk +5"),
    ("cheddar, out of date", "? | cheddar +-1"),
    ("1 lb salmon, not frozen", "1 lb | salmon"),
    ("leftover rice", "? | leftover rice"),
    ("milk by Jan 14, 2027", "? | milk +4"),
  ] {
    expect read(line) == expected
  }
}

test "a doubtful amount is taken as unknown" {
  for line in [
    "an open bag of rice",
    "bag of rice",
    "maybe 2 cups rice",
    "less than 1 lb rice",
    "a bag of rice, almost empty",
    "1 cup rice?",
    "2 lb bag of rice, half used",
    "1 bag rice, 1/4 left",
    "rice - 3/4 gone",
    "1 bag rice low",
    "1 bag rice, in use",
    "1 bag rice, small amount",
    "a small bag of rice",
    "<1 lb rice",
  ] {
    expect read(line) == "? | rice"
  }
}

test "a second amount that's what is left makes the first unknown" {
  expect read("4 chicken breasts left (1 lb)") == "4 | chicken breasts"
  expect read("chicken breasts, 4 left (1 lb)") == "? | chicken breasts"
  expect read("200 g sumac, only 1 tsp") == "? | sumac"
}

test "a remark is about its own food, unless that could be an aside" {
  expect read("6 eggs, some tahini, 2 limes, opened") == "6 | eggs; ? | tahini; ? | limes"
  expect read("6 eggs and some milk") == "6 | eggs; ? | milk"
  expect read("1 bag rice, Lundberg, running low") == "? | rice; ? | lundberg"
  expect read("Running low:\n1 jar salsa\n\n1 bag rice") == "? | salsa; 1 bag | rice"
}

test "a typed answer is held to the same words as an entry's amount" {
  thighs = catalog.with_id("chicken thighs") else panic("no thighs")
  for (typed, expected) in [
    ("about 1 lb left", "1 lb"), ("4 boneless chicken thighs", "4"), ("4 thighs (8 oz)", "8 oz"),
    ("1 package, opened", "?"), ("1 package (half)", "?"), ("1 lb (4 oz)", "?"),
  ] {
    expect (read_amount(typed, thighs).map(describe) else "?") == expected
  }
}

test "a line can list several foods, and a date goes with the one before it" {
  expect read("6 eggs, milk, by Tue, 2 limes") == "6 | eggs; ? | milk +2; 2 | limes"
  expect read("salt and pepper") == "? | salt; ? | black pepper"
}

test "an aside's date goes for the food before it, but another food's doesn't" {
  expect read("6 eggs, kefir, by Tue") == "6 | eggs +2; ? | kefir +2"
  expect read("6 eggs by Mon, kefir, by Tue") == "6 | eggs +1; ? | kefir +2"
  expect read("6 eggs, 1 quart kefir, by Tue") == "6 | eggs; 1 quart | kefir +2"
  expect read("sour cream, Daisy, 8 oz, by Tue") == "? | sour cream +2; 8 oz | daisy +2"
  expect read("6 eggs, Costco, use by soonish") == ""

  ham = read_kitchen("ham, bought Sat, Costco, bought Tue, bought Fri", timeframe).items[0]
  expect ham.dates.bought == calendar.today.day_number() - 5
}

test "a heading puts what follows in the freezer, until the next" {
  expect read("FREEZER\npeas\nspinach\nFridge: spinach\nfreezer: 1 lb shrimp\nOther:\nham")
    == "? | frozen peas *; ? | frozen spinach *; ? | spinach; 1 lb | shrimp *; ? | ham"
}

test "a blank line ends a freezer that's on one line, and frozen fillets don't begin one" {
  expect read("Freezer: 1 lb shrimp\n\nham") == "1 lb | shrimp *; ? | ham"
  expect read("4 frozen fillets\nham") == "? | ham"
  expect read("Frozen meat and fish:\nham") == "? | ham *"
}

test "what can't be counted on is left out, with the reason" {
  kitchen = read_kitchen(
    "out of milk\n0 eggs\nham, use by soonish\n2 cups\n500 kg rice\nrice - gone",
    timeframe,
  )
  expect kitchen.items.is_empty()
  expect kitchen.left_out.map(it => it.1)
    == [:all_gone, :all_gone, :bad_date, :no_food, :too_much, :all_gone]
}

test "an item keeps its key when other lines change, and twins get their own" {
  keys = read_kitchen("some rice\nsome rice", timeframe).items.map(item => item.key)
  expect keys[0] != keys[1]
  expect read_kitchen("2 eggs\nsome rice", timeframe).items[1].key == keys[0]
}

test "no text makes reading the kitchen panic" (text: Text) { _ = read(text) }

test "an item doesn't inherit the key of a like one with another date" {
  older = read_kitchen("some milk by Mon\nsome milk by Fri", timeframe).items[0]
  expect read_kitchen("some milk by Fri", timeframe).items[0].key != older.key
}

type Days = Int where 0 <= it <= 9
data Dated { wording: u8, days: Days }
data Aside { words: u8, date: Dated? }
data Listed { food: u8, date: Dated?, asides: List<Aside> }

fn with_date(words: Str, date: Dated?) -> Text {
  given = date else return words
  lead = pick(["use by", "exp", "goes bad", "goes off", "good for", "best before"], given.wording)
  when = match given.wording % 5 {
    0 => "Jan {10 + given.days}"
    1 => "1/{10 + given.days}"
    2 => "in {given.days} days"
    3 => "{given.days} more days"
    else => "another {given.days} days"
  }

  "{words}, {lead} {when}"
}

test "each food is read with the earliest date that's written before the next food" (
  line: List<Listed>,
) {
  foods: List<Str> = ["1 tub sour cream", "milk", "some ham", "6 eggs", "2 persimmons"]
  asides: List<Str> = ["Daisy", "blue lid", "from Costco", "organic", "top shelf", "kefir"]

  var parts = List<Text>(), expected = List<Int?>()
  for listed in line.first_items(4) {
    parts.push(with_date(pick(foods, listed.food), listed.date))
    var dates = [listed.date].filter_map(it => it?.days)
    for aside in listed.asides.first_items(3) {
      parts.push(with_date(pick(asides, aside.words), aside.date))
      if aside.date is some(date) { dates.push(date.days) }
    }

    expected.push(dates.min().map(days => calendar.today.day_number() + days))
  }

  items = read_kitchen(parts.join(", "), timeframe).items
    .filter(it => it.mention.food.is_known() or it.mention.name == "persimmons")
  expect items.map(it => it.dates.use_by) == expected
}

type Row = blank | freezer(u8) | elsewhere(u8) | food | frozen_food | fresh_food(u8)

fn Row.text(self) -> Text {
  match self {
    :blank => " "
    :freezer(choice) => pick(["Freezer", "FROZEN:", "In the freezer", "Freezer drawer:"], choice)
    :elsewhere(choice) => pick(
      [
        "Fridge", "Fridge and freezer", "Freezer/pantry:", "Fresh & frozen", "Not frozen:",
        "Freezer and meat drawer:", "Out of the freezer:", "Garage fridge", "Other:",
        "Fridge - milk", "Beer fridge",
      ],
      choice,
    )
    :food => "1 lb salmon"
    :frozen_food => "1 lb frozen salmon"
    :fresh_food(choice) =>
      "1 lb salmon{pick([", thawed", " (fridge)", " (never frozen)", ", Costco, thawed"], choice)}"
  }
}

fn Row.is_food(self) -> Bool { self is :food | :frozen_food | :fresh_food(_) }

// Whether a row that came after these would be under a freezer heading, with no gap after a food.
fn end_in_freezer(rows: [Row]) -> Bool {
  heading = rows.find_last_where(row => row is :freezer(_) | :elsewhere(_)) else return false
  first_food = rows[heading..].find_where(row => row.is_food()) else rows.size - heading
  rows[heading] is :freezer(_) and not rows[heading + first_food..].any(row => row is :blank)
}

test "food is frozen only if it says so, or is in the block under a freezer heading" (
  rows: List<Row>,
) {
  items = read_kitchen(rows.map(row => row.text()).join("\n"), timeframe).items
  for at, row in rows {
    if not row.is_food() { continue }
    item = items.first_where(it => it.line == at) else panic("a food was left out")
    expect item.is_frozen == (row is :frozen_food or (row is :food and end_in_freezer(rows[..at])))
  }
}

type Letter = Int where 0 <= it < 26
type Remark = made_up(List<Letter>) | number(Days) | usual(u8)

const sure_entries: List<Str> = [
  "a bag of rice",
  "1 quart milk",
  "6 large eggs",
  "2 (15 oz) cans black beans",
  "salsa, half a jar",
  "1 lb bone-in, skin-on chicken thighs",
  "1 gallon 2% milk",
  "3 garlic cloves",
  "200 g sumac",
  "1 carton low-sodium chicken broth",
  "4 salmon fillets (1 lb total)",
  "8 tortillas (6-inch)",
]

fn with_harmless(entry: u8, harmless: [u8]) -> Text {
  endings: List<Str> = [
    ", unopened", " (in the fridge)", ", use by Friday", ", bought yesterday", " - still sealed",
    ", frozen", " (organic)", ", top shelf",
  ]

  pick(sure_entries, entry) + harmless.first_items(3).map(it => pick(endings, it)).join("")
}

test "dates, places and harmless words leave an amount as it was" (entry: u8, harmless: List<u8>) {
  plain = read_kitchen(pick(sure_entries, entry), timeframe).items[0].amount
  expect plain is not none
  expect read_kitchen(with_harmless(entry, harmless), timeframe).items[0].amount == plain
}

test "a remark or a number that isn't harmless makes an amount unknown" (
  entry: u8,
  harmless: List<u8>,
  remark: Remark,
  place: u8,
) {
  usual: List<Str> = [
    "half",
    "1/4",
    "25%",
    "opened",
    "opened Friday",
    "used yesterday",
    "low",
    "getting low",
    "some left",
    "not full",
    "a little left",
    "nearly finished",
    "half drunk",
    "2 broken",
    "1 cup left",
    "or less",
    "bottom of the bag",
    "kids had some",
    "Costco, running low",
  ]

  words = match remark {
    :made_up(letters) => "zz" + letters.first_items(8).map(it => "{Char(u8(97 + it))}").join("")
    :number(count) => "{count + 1}"
    :usual(choice) => pick(usual, choice)
  }

  // After a comma, a word that's made up can't be told from a food's name.
  is_bracketed = remark is :made_up(_) or place % 2 == 0
  line = with_harmless(entry, harmless) + if is_bracketed { " ({words})" } else { ", {words}" }
  item = read_kitchen(line, timeframe).items[0]

  // After a weight of thighs, a number is how many there are.
  if remark is :number(count) and line.starts_with("1 lb bone-in") {
    expect item.amount == Amount.whole(1, :pound)
    expect item.mention.quantity?.count?.least == Amount.whole(count + 1, :piece)
  } else {
    expect item.amount is none
  }
}
