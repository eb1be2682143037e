// Reads the rough list of what's in the cupboards, the fridge and the freezer.
import ../foods/food { Food }
import ../rules/amounts { Amount, whole }
import ./dates { Calendar, Dates, take_dates }
import ./mentions { Mention, read_mentions }
import ./places { is_place, names_other_place }
import ./quantities { Quantity, is_believable, take_quantity }
import ./words { is_punctuation, split }

// `amount` is none if the list doesn't say how much there is. `key` stays the same when other
// lines are edited, so that an answer about this item can be kept under it.
pub data Item {
  key: Text,
  line: Size,
  mention: Mention,
  amount: Amount?,
  dates: Dates,
  is_frozen: Bool,
}

pub type Problem = no_food | too_much | bad_date | all_gone

// `left_out` says why something on a line isn't counted.
pub data Kitchen { items: List<Item> = [], left_out: List<(Size, Problem)> = [] }

// One food's share of a line, with its `dates` taken out of its `words`. `asides` has the words
// of the entries after it that could be remarks on it.
data Entry { words: List<Text>, dates: Dates, asides: List<Text> = [] }

// After any of these, a number is too doubtful to shop by.
const doubts: List<Str> = [
  "maybe", "perhaps", "almost", "nearly", "under", "than", "think", "empty", "used", "gone",
  "eaten", "most",
]

// These say that a container isn't a usual, full one.
const part_used: List<Str> = ["open", "opened", "started", "partial", "small"]

const chatter: List<Str> = [
  "some", "few", "little", "bit", "lot", "lots", "plenty", "left", "remaining", "running", "not",
  "much", "sure", "how", "i", "we", "have", "still", "only", "just", "full", "ish", "mostly",
  "unopened", "several", "is", "there's", "it", "soon", "use", "up", "needs", "using", "should",
  "must", "be", "freeze", "eat", "cook", "going", "bad", "defrosted",
]

pub fn read_kitchen(text: Str, calendar: Calendar) -> Kitchen {
  var kitchen = Kitchen {}, is_under_freezer = false, has_foods = false
  for line, written in text.lines() {
    var words = split(written)
    if words.is_empty() and has_foods { is_under_freezer = false }
    if take_heading(edit words, calendar) is some(heading) {
      (is_under_freezer, has_foods) = (places.freezes(heading), false)
    } else if names_other_place(words.first_items(1))
        or (names_other_place(words) and could_be_aside(words)) {
      // "Fridge - milk" and "Garage fridge" are read as foods, but may well be headings.
      is_under_freezer = false
    }

    for entry in entries(words, calendar) {
      kitchen.add(entry, line, is_under_freezer)
      has_foods = true
    }
  }

  kitchen
}

// Takes "Fridge" or "Fridge:" off the front of a line, but not the "rice:" of "rice: 2 cups".
fn take_heading(edit words: List<Text>, calendar: Calendar) -> List<Text>? {
  // "4 frozen fillets" names no food either, but it's no heading.
  has_place =
    words.any(word => is_place(word) and (word != "frozen" or take_quantity(words).0 is none))
  is_bare_place = has_place and not names_food(words, calendar)
  colon = words.find(":") else if is_bare_place { words.size - 1 } else { return none }
  (heading, rest) = (words[..colon + 1].list(), words[colon + 1..].list())
  is_entry = not names_food(rest, calendar) or take_dates(heading, calendar).0 != Dates {}
  if not rest.is_empty() and is_entry { return none }
  words = rest
  heading
}

fn entries(line: [Text], calendar: Calendar) -> List<Entry> {
  groups = split_at_foods(line, calendar)
  var found = groups.map(group => {
    (dates, words) = take_dates(group, calendar)
    Entry { words, dates }
  })

  // A brand can't be told from a food that the page doesn't know. So it's listed as one, but what's
  // said of it goes for the food before it too.
  for at in reverse 1..found.size {
    if could_be_aside(found[at].words) {
      found[at - 1].dates = found[at - 1].dates.with_earlier(found[at].dates)
      found[at - 1].asides = [","] + found[at].words + found[at].asides
    }
  }

  found
}

// Only the words that began the entry count, so the "8 oz" of "Daisy, 8 oz" doesn't make it a food.
fn could_be_aside(words: [Text]) -> Bool {
  first = words[..words.find(",") else words.size]
  read_mentions(without_chatter(first)).all(it => it.quantity is none and not it.food.is_known())
}

// Splits a line at its commas. A part that names no food, such as "by Tue", goes with the last.
fn split_at_foods(words: [Text], calendar: Calendar) -> List<List<Text>> {
  var found = List<List<Text>>(), start = 0, depth = 0
  for at in 0..=words.size {
    word = words.get(at) else ","
    if word == "(" { depth += 1 } else if word == ")" { depth -= 1 }
    if word != "," or (depth > 0 and at < words.size) { continue }

    part = words[start..at]
    start = at + 1
    if edit found.last() is some(last)
        and not (names_food(part, calendar) and names_food(last, calendar)) {
      last.push(",")
      last.extend(part)
    } else if not part.all(is_punctuation) {
      found.push(part.list())
    }
  }

  found
}

fn names_food(words: [Text], calendar: Calendar) -> Bool {
  (dates, rest) = take_dates(words, calendar)

  // What follows "use by" is a date, even if it can't be read.
  if dates.is_unreadable and words.first() != rest.first() { return false }
  not read_mentions(without_chatter(rest)).is_empty()
}

fn without_chatter(words: [Text]) -> List<Text> {
  var kept = List<Text>()
  for word in words {
    is_chatter = [chatter, doubts, part_used].any(list => list.has(word))
      or is_place(word)
      or word is "no" | "none" | "out"

    // The "a" of "a few" isn't a one.
    if is_chatter and word is "few" | "little" | "bit" | "lot" and kept.last() == "a" { kept.pop() }
    if not is_chatter or word == "frozen" { kept.push(word) }
  }

  kept
}

fn Kitchen.add(edit self, entry: Entry, line: Size, is_under_freezer: Bool) {
  Entry { words, dates, asides } = entry
  is_frozen = places.is_frozen(words, asides, is_under_freezer)
  mentions = read_mentions(without_chatter(words) + if is_frozen { ["frozen"] } else { [] })
  if problem_with(words, dates, mentions) is some(problem) {
    return @left_out.push((line, problem))
  }

  for mention in mentions {
    said = words.filter(word => not is_punctuation(word)).join(" ")
    wording = "{mention.food.id}: {said} {dates.use_by else 0} {is_frozen} #"
    key = "{wording}{@items.count(item => item.key.starts_with(wording))}"
    amount = sure_amount(mention.quantity, mention.food, words)
    @items.push(Item { key, line, mention, amount, dates, is_frozen })
  }
}

fn problem_with(words: [Text], dates: Dates, mentions: [Mention]) -> Problem? {
  amounts = mentions.filter_map(mention => mention.quantity?.most)
  is_none = words.first_where(word => word != "-") is some("no" | "out") or words.has("none")
  is_gone = words.has("gone")
    and amounts.is_empty()
    and not words.any(word => word is "almost" | "nearly" | "mostly")
  if mentions.is_empty() { return :no_food }
  if is_none or is_gone or amounts.any(amount => amount.parts == 0) { return :all_gone }
  if dates.is_unreadable { return :bad_date }
  if mentions.all(it => it.quantity?.is_believable() else true) { none } else { :too_much }
}

// Reads an answer such as "half a bag" or "about 2 cups".
pub fn read_amount(text: Str, food: Food) -> Amount? {
  words = split(text)
  if words == ["none"] { return Amount.whole(0, :piece) }
  amount = try sure_amount(take_quantity(words).0, food, words)
  if is_believable(amount) { amount } else { none }
}

// For a range, such as 2-3 carrots, it's safer to count on the least.
fn sure_amount(given: Quantity?, food: Food, words: [Text]) -> Amount? {
  quantity = try given
  amount = quantity.least
  is_packed = amount.unit.kind == :containers or quantity.package is not none
  is_part_used = is_packed and words.any(word => part_used.has(word)) and not words.has("half")
  if is_part_used or words.any(word => doubts.has(word)) { return none }

  // In "12 eggs, 4 left", the first number is only what there once was.
  has_second = take_quantity(take_quantity(words).1).0 is not none
  if has_second and words.any(word => word is "left" | "remaining" | "full") { return none }

  // "Milk, half full" is half a carton, since milk doesn't come in pieces.
  measures = food.measures
  is_share =
    amount.unit == :piece and amount.parts < whole and measures.package?.container is not none
  if is_share and (words.has("full") or not measures.weights.has(:piece)) {
    return Amount { ..amount, unit: :package }
  }

  amount
}
