// Reads the rough list of what's in the cupboards, the fridge and the freezer.
import ../foods/food { Food }
import ../rules/amounts { Amount, whole }
import ../rules/ledger { Day }
import ./counts { take_later_count }
import ./dates {
  DateNotes, Dates, Lead, before_purchase, dates_of_heading, leads_to_use_by, take_dates,
}
import ./handling { is_dish, says_cooked }
import ./lacking { begins_with_lack, ends_with_lack, is_only_a_lack }
import ./mentions { Mention, read_mentions, without_brackets }
import ./phrases { Timeframe, ends_in_event }
import ./places {
  is_freezer_bag, is_place, is_two_places, names_other_place, without_idle_freezers,
}
import ./quantities { Quantity, has_fraction_of_one, take_quantity }
import ./remarks {
  has_remark, has_unknown_word_after, is_doubtful_heading, is_more_than_a_name, is_only_a_state,
  without_chatter,
}
import ./times { after_time_words }
import ./weighing { least_meant }
import ./words { is_punctuation, split }

// `amount` is none if the list doesn't say how much there is. An answer about this item is kept
// under its `key`. Like items have keys that differ only by a number, though they may differ in
// their `wording`, which has the dates as they were written, or in a `heading` that dates them. If
// it `is_rest_of_more`, a weight after its count may be that of all that was bought. Unless it
// `has_own_date`, any use-by date came after an unknown word, and may be another food's. If it
// `has_fraction`, it's like "half a can", whether or not that amount is sure. If it `is_leftover`,
// it's called cooked or leftover, and has no use-by date to go by instead.
pub data Item {
  key: Text,
  line: Size,
  mention: Mention,
  amount: Amount?,
  is_rest_of_more: Bool,
  has_fraction: Bool,
  dates: Dates,
  has_own_date: Bool,
  is_frozen: Bool,
  is_leftover: Bool,
  wording: Text = "",
  heading: Text = "",
}

pub type Problem = no_food | too_much | bad_date | all_gone

// `left_out` says why something on a line isn't counted.
pub data Kitchen { items: List<Item> = [], left_out: List<(Size, Problem)> = [] }

// One food's share of a line, with the `notes` of its dates taken out of its `words`.
// `is_elsewhere` is for one that names a place other than the freezer, and `is_doubted` for one
// with a remark in an aside. `leads` have the words before each use-by date, unless that comes
// after an aside's name. If it `is_lacking`, the list only names it to say that there's none.
// `is_cooked` is for one that's called so by an aside or a heading.
data Entry {
  written: Text,
  words: List<Text>,
  notes: DateNotes,
  leads: List<Lead>,
  is_thawed: Bool,
  is_elsewhere: Bool,
  is_doubted: Bool = false,
  is_lacking: Bool = false,
  is_cooked: Bool = false,
}

pub fn read_kitchen(text: Str, timeframe: Timeframe) -> Kitchen {
  var kitchen = Kitchen {}, heading = List<Text>(), has_foods = false
  for line, written in text.lines() {
    for section in split_at_headings(split(written), timeframe) {
      var words = copy section
      if words.is_empty() and has_foods { heading = [] }
      if take_heading(edit words, timeframe) is some(next) {
        (heading, has_foods) = (next, false)
      } else if names_other_place(words.first_items(1))
          or (names_other_place(words) and could_be_aside(words)) {
        // "Fridge - milk" and "Beer fridge" are read as foods, but may well be headings.
        heading = []
      }

      var dates = dates_of_heading(heading, timeframe)
      dates.add(dates_of_heading(label_of(words, timeframe), timeframe))
      is_dated = dates != DateNotes {}
      are_cooked = says_cooked(heading) and dates.dates.use_by is none
      var found = entries(words, timeframe)
      for edit entry in found {
        entry.notes.add(dates)
        entry.is_cooked = entry.is_cooked or are_cooked
        kitchen.add(entry, line, heading, is_dated)
        has_foods = true
      }
    }
  }

  number_keys(edit kitchen.items, timeframe.listed_on())
  kitchen
}

// Entries that are worded alike are told apart by a number. Those that were bought after the list
// was begun come last, so that adding one doesn't hand it another's answer or record.
fn number_keys(edit items: List<Item>, listed_on: Day) {
  var counts = Map<Text, Int>()
  places = List.filled_by(items.size, at => at)
  for at in places.sorted_by(at => max(items[at].dates.arrived else listed_on, listed_on)) {
    edit count = counts.get_or_insert(items[at].key, 0)
    items[at].key.add(" #{count}")
    count += 1
  }
}

// A line that begins with one heading may go on to another, as "Freezer: peas; Fridge: ham" does.
fn split_at_headings(words: [Text], timeframe: Timeframe) -> List<List<Text>> {
  var sections = List<List<Text>>(), start = 0
  for at in 1..words.size {
    is_heading = is_place(words[at])
      and words.get(at + 1) == ":"
      and words[start..at].has(":")
      and words[at - 1] is not ("and" | "or" | "/")
      and words[..at].last_where(word => word != "the") is not some("from" | "for")
      and not places.is_thawed(words[start..at + 1])
      and names_food(words[at + 2..], timeframe)
    if is_heading {
      sections.push(words[start..at].list())
      start = at
    }
  }

  sections + [words[start..].list()]
}

// Takes "Fridge" or "Fridge:" off the front of a line, but not the "rice:" of "rice: 2 cups".
fn take_heading(edit words: List<Text>, timeframe: Timeframe) -> List<Text>? {
  // "4 frozen fillets" and "freezer bags" name no food either, but they're no headings.
  place = words.find_where(
    word => is_place(word) and (word != "frozen" or take_quantity(words).0 is none)
  )
  has_place = place is some(at) and not is_freezer_bag(words[at..])
  is_bare_place = is_two_places(words) or (has_place and not names_food(words, timeframe))
  is_bare_lack = is_only_a_lack(words) and words.last() is some("need" | "buy" | "list" | "of")
  colon = words.find(":")
    else if is_bare_place or is_bare_lack { words.size - 1 } else { return none }
  (heading, rest) = (words[..colon + 1].list(), words[colon + 1..].list())
  dates = take_dates(heading, timeframe).0
  is_entry = not names_food(after_time_words(rest), timeframe)
    or (dates != DateNotes {} and not dates.dates.is_age_unknown)
    or is_only_a_lack(heading)
  if not rest.is_empty() and is_entry { return none }
  words = rest
  heading
}

// The start of "Use by Monday: eggs, milk", which is about that line alone.
fn label_of(words: [Text], timeframe: Timeframe) -> List<Text> {
  label = words[..words.find(":") else return []]
  if names_food(label, timeframe) { [] } else { label.list() }
}

fn entries(line: [Text], timeframe: Timeframe) -> List<Entry> {
  groups = split_at_foods(line, timeframe)
  var found = groups.map(group => {
    (taken, words) = take_dates(group, timeframe)
    var notes = taken
    notes.note_handling(words, timeframe.listed_on())

    // The date of "Bought Mar 3: eggs, milk" is a heading's, and not the eggs' own.
    own = group[label_of(group, timeframe).size..]
    if own.size < group.size {
      notes.dates.arrived = take_dates(own, timeframe).0.dates.arrived
    }

    Entry {
      written: said_in(group),
      words,
      leads: if notes.has_use_by() { leads_to_use_by(group, timeframe) } else { [] },
      notes,
      is_thawed: places.is_thawed(words),
      is_elsewhere: names_other_place(words),
    }
  })

  // A brand can't be told from a food that the page doesn't know. So it's listed as one, but what's
  // said of it goes for the food before it too.
  for at in reverse 1..found.size {
    var aside = copy found[at]
    if not could_be_aside(aside.words) { continue }
    names = read_mentions(without_chatter(aside.words)).map(it => it.name)
    edit before = found[at - 1]

    // "Ham, bought Mar 3 at Costco" is newer for that date, but "ham, hummus bought Mar 3" isn't.
    if aside.notes.dates.arrived is not none
        and names_food(before_purchase(groups[at]), timeframe) {
      aside.notes.dates.arrived = none
    }

    before.notes.add(aside.notes)

    // In "ham, by Friday at the latest", the date still comes straight after the ham.
    for lead in aside.leads.filter(it => not names_food(it.words, timeframe)) {
      before.leads.push(Lead { ..lead, words: before.words + lead.words })
    }

    before.is_thawed = before.is_thawed or aside.is_thawed
    before.is_cooked = aside.is_cooked or (says_cooked(aside.words) and not names.any(is_dish))
    before.is_elsewhere = before.is_elsewhere or aside.is_elsewhere
    before.is_doubted = aside.is_doubted or is_more_than_a_name(aside.words, names)
  }

  mark_lacking(edit found, line)
  found
}

// "Out of" goes on to each bare name that follows, and "Out of:" to all of its line.
fn mark_lacking(edit found: List<Entry>, line: [Text]) {
  is_labeled = line.find(":") is some(colon) and is_only_a_lack(line[..colon])
  var is_listing = false
  for edit entry in found {
    words = copy entry.words
    has_amount = take_quantity(words).0 is not none
    is_bare =
      not has_amount and not entry.notes.has_any_written() and without_chatter(words) == words
    is_listing = begins_with_lack(words) or (is_listing and is_bare)
    entry.is_lacking = is_labeled or is_listing or (not has_amount and ends_with_lack(words))
  }
}

// Only the words that began the entry count, so the "8 oz" of "Daisy, 8 oz" doesn't make it a food.
fn could_be_aside(words: [Text]) -> Bool {
  first = without_brackets(words[..words.find(",") else words.size])
  read_mentions(without_chatter(first)).all(it => it.quantity is none and not it.food.is_known())
}

// Splits a line at its commas. A part that names no food, such as "by Tue", goes with the last.
fn split_at_foods(words: [Text], timeframe: Timeframe) -> List<List<Text>> {
  var found = List<List<Text>>(), start = 0, depth = 0
  for at in 0..=words.size {
    word = words.get(at) else ","
    if word == "(" { depth += 1 } else if word == ")" { depth -= 1 }
    if word != "," or (depth > 0 and at < words.size) { continue }

    part = words[start..at]
    start = at + 1
    if edit found.last() is some(last)
        and (foods_in(part, timeframe).all(it => is_only_a_state(it.name))
          or is_only_a_lack(part)
          or (ends_in_event(last) and not names_food(after_time_words(part), timeframe))
          or not names_food(last, timeframe)) {
      last.push(",")
      last.extend(part)
    } else if not part.all(is_punctuation) {
      found.push(part.list())
    }
  }

  found
}

fn names_food(words: [Text], timeframe: Timeframe) -> Bool {
  not foods_in(words, timeframe).is_empty()
}

fn foods_in(words: [Text], timeframe: Timeframe) -> List<Mention> {
  (dates, rest) = take_dates(words, timeframe)

  // What follows "use by" is a date, even if it can't be read.
  if dates.has_unread_use_by and words.first() != rest.first() { return [] }
  read_mentions(without_chatter(rest))
}

fn Kitchen.add(edit self, entry: Entry, line: Size, heading: [Text], is_dated: Bool) {
  Entry { words, notes, is_doubted, .. } = entry
  var mentions = read_mentions(without_chatter(words))
  parts = own_parts(words, mentions)
  frozen = parts.map(own => entry.is_frozen_by(own, heading))
  if frozen.last() == true {
    mentions = read_mentions(without_chatter(words) + ["frozen"])
  }

  is_lacking = entry.is_lacking or is_only_a_lack(heading)
  if problem_with(words, notes, mentions, is_lacking) is some(problem) {
    return @left_out.push((line, problem))
  }

  // The count in "3 lb chicken thighs (6)" is no remark.
  uncounted = if mentions.size == 1 { take_later_count(words, edit mentions[0]) } else { none }
  names = mentions.map(it => it.name)
  known = mentions.filter(it => it.food.is_known()).map(it => it.name)

  // The date of "rice, cooked, by Friday" is one to go by, though "cooked" is an unknown word.
  known_or_cooked = known + ["cooked"]
  is_sure =
    not (is_doubted or is_doubtful_heading(heading) or has_remark(uncounted else words, names))
  for at, mention in mentions {
    is_frozen = frozen.get(at) == true
    said = said_in(words)
    key = "{mention.food.id}: {said} {notes.earliest_use_by() else 0} {is_frozen}"
    amount = if is_sure and mention.quantity is some(given) {
      some(least_of(given, mention.food, words))
    } else {
      none
    }

    is_rest_of_more = mention.quantity?.count is none and remarks.is_rest_of_more(words)
    own = parts.get(at) else words
    is_leftover =
      (entry.is_cooked or says_cooked(own)) and not entry.has_date_for(mention, known_or_cooked)
    @items.push(Item {
      key,
      line,
      mention,
      amount,
      is_rest_of_more,
      has_fraction: has_fraction_of_one(own),
      dates: notes.settled(),
      has_own_date: entry.has_date_for(mention, known),
      is_frozen,
      is_leftover,
      wording: "{mention.food.id}: {entry.written}",
      heading: if is_dated { said_in(heading) } else { "" },
    })
  }
}

fn said_in(words: [Text]) -> Text { words.filter(word => not is_punctuation(word)).join(" ") }

// Whether its use-by date comes after the mention with nothing between but the `known` names. Where
// there's a day of buying, a bare weekday isn't one to go by.
fn Entry.has_date_for(self, mention: Mention, known: [Text]) -> Bool {
  lead =
    @leads.first_where(it => not (it.is_to_weekday and @notes.has_past_day())) else return false
  not has_unknown_word_after(mention.name, lead.words, known)
}

// Of foods that are joined by "and", each goes by its own part of the entry.
fn own_parts(words: [Text], mentions: [Mention]) -> List<List<Text>> {
  if mentions.size == 1 { return [words.list()] }

  var found = List<List<Text>>(), parts = words.split_where(word => word == "and")
  for mention in mentions {
    at = parts.find_where(part => {
      read_mentions(without_chatter(part)).any(it => it.name == mention.name)
    })

    found.push(if at is some(own) { parts[own].list() } else { [] })
    if at is some(own) { parts.remove_range(0, own + 1) }
  }

  found
}

fn Entry.is_frozen_by(self, own: [Text], heading: [Text]) -> Bool {
  is_in_freezer = places.freezes(heading)
    or without_idle_freezers(own).has("freezer")
    or is_all_in_freezer(without_idle_freezers(@words))
  ((is_in_freezer and not @is_elsewhere) or own.has("frozen")) and not @is_thawed
}

// A "freezer" before all of an entry's foods, or after them, goes for each.
fn is_all_in_freezer(words: [Text]) -> Bool {
  at = words.find("freezer") else return false
  last_part = words[(words.find_last_where(word => word == "and") else 0)..]
  read_mentions(without_chatter(words[..at])).is_empty()
    or without_brackets(last_part).has("freezer")
}

fn problem_with(
  words: [Text],
  dates: DateNotes,
  mentions: [Mention],
  is_lacking: Bool,
) -> Problem? {
  amounts = mentions.filter_map(mention => mention.quantity?.most)
  is_none = is_lacking or words.has("none")
  is_gone = words.has("gone")
    and amounts.is_empty()
    and not words.any(word => word is "almost" | "nearly" | "mostly")
  if mentions.is_empty() { return :no_food }
  if is_none or is_gone or amounts.any(amount => amount.parts == 0) { return :all_gone }
  if dates.has_unread_use_by { return :bad_date }
  if mentions.all(it => it.quantity?.is_believable() else true) { none } else { :too_much }
}

// Reads an answer such as "half a bag" or "about 2 cups".
pub fn read_amount(text: Str, food: Food) -> Amount? {
  words = split(text)
  if words == ["none"] { return Amount.whole(0, :piece) }
  quantity = try take_quantity(words).0
  names = read_mentions(words).filter(it => it.food.id == food.id).map(it => it.name) + [food.name]
  if not quantity.is_believable() or has_remark(words, [names.join(" ")]) { return none }
  least_meant(least_of(quantity, food, words), quantity, food.measures)
}

// For a range, such as 2-3 carrots, it's safer to count on the least.
fn least_of(quantity: Quantity, food: Food, words: [Text]) -> Amount {
  amount = quantity.least

  // "Milk, half full" is half a carton, since milk doesn't come in pieces.
  measures = food.measures
  is_share =
    amount.unit == :piece and amount.parts < whole and measures.package?.container is not none
  if is_share and (words.has("full") or not measures.weights.has(:piece)) {
    return Amount { ..amount, unit: :package }
  }

  amount
}
