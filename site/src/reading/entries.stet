// Splits a line of the kitchen's list into entries, and gives each what its asides say.
import ./dates { DateNotes, Lead, before_purchase, leads_to_use_by, take_dates }
import ./handling { is_dish, says_cooked }
import ./lacking { begins_with_lack, ends_with_lack, is_only_a_lack }
import ./mentions { Mention, read_mentions, without_brackets }
import ./phrases { Timeframe, ends_in_event }
import ./places { names_other_place, rules_out_frozen }
import ./quantities { take_quantity }
import ./remarks { is_more_than_a_name, is_only_a_state, without_chatter }
import ./times { after_time_words }
import ./words { is_punctuation }

// What an entry's own words, an aside or a heading say of its food. A hint is never taken back.
pub type Hint =
  | under_freezer  // Its heading is the freezer.
  | elsewhere      // It names some other place.
  | not_frozen
  | cooked
  | doubted  // There's a remark that makes its amount unknown.
  | lacking  // It's only named to say that there's none.

// One food's share of a line, or that of several which "and" joins. `written` is all of it, and
// `words` are what's left without its dates. `leads` have the words before each use-by date, unless
// that comes after an aside's name.
pub data Entry {
  written: List<Text>,
  words: List<Text>,
  notes: DateNotes,
  leads: List<Lead>,
  hints: Set<Hint>,
}

pub fn entries(line: [Text], timeframe: Timeframe) -> List<Entry> {
  var found = split_at_foods(line, timeframe).map(written => entry_of(written, timeframe))

  // A brand can't be told from a food that the page doesn't know. So it's listed as one, but what's
  // said of it goes for the food before it too.
  for at in reverse 1..found.size {
    if could_be_aside(found[at].words) { found[at - 1].add_aside(copy found[at], timeframe) }
  }

  mark_lacking(edit found, line)
  found
}

// Splits a line at its commas. A part that names no food, such as "by Tue", goes with the last.
fn split_at_foods(words: [Text], timeframe: Timeframe) -> List<List<Text>> {
  var found = List<List<Text>>(), start = 0, depth = 0
  for at in 0..=words.size {
    word = words.get(at) else ","
    if word == "(" { depth += 1 } else if word == ")" { depth -= 1 }
    if word != "," or (depth > 0 and at < words.size) { continue }

    part = words[start..at]
    start = at + 1
    if edit found.last() is some(last)
        and (foods_in(part, timeframe).all(it => is_only_a_state(it.name))
          or is_only_a_lack(part)
          or (ends_in_event(last) and not names_food(after_time_words(part), timeframe))
          or not names_food(last, timeframe)) {
      last.push(",")
      last.extend(part)
    } else if not part.all(is_punctuation) {
      found.push(part.list())
    }
  }

  found
}

fn entry_of(written: [Text], timeframe: Timeframe) -> Entry {
  (notes, words) = take_dates(written, timeframe)
  leads = if notes.has_use_by() { leads_to_use_by(written, timeframe) } else { [] }
  var entry = Entry { written: written.list(), words, notes, leads, hints: Set() }
  entry.notes.note_handling(entry.words, timeframe.listed_on())
  if rules_out_frozen(entry.words) { entry.hints.add(:not_frozen) }
  if names_other_place(entry.words) { entry.hints.add(:elsewhere) }

  // The date of "Bought Mar 3: eggs, milk" is a heading's, and not the eggs' own.
  label = label_of(written, timeframe)
  if not label.is_empty() {
    entry.notes.dates.arrived = take_dates(written[label.size..], timeframe).0.dates.arrived
  }

  entry
}

// The start of "Use by Monday: eggs, milk", which is about that line alone.
pub fn label_of(words: [Text], timeframe: Timeframe) -> List<Text> {
  label = words[..words.find(":") else return []]
  if names_food(label, timeframe) { [] } else { label.list() }
}

// Only the words that began the entry count, so the "8 oz" of "Daisy, 8 oz" doesn't make it a food.
pub fn could_be_aside(words: [Text]) -> Bool {
  first = without_brackets(words[..words.find(",") else words.size])
  read_mentions(without_chatter(first)).all(it => it.quantity is none and not it.food.is_known())
}

fn Entry.add_aside(edit self, take aside: Entry, timeframe: Timeframe) {
  // "Ham, bought Mar 3 at Costco" is newer for that date, but "ham, hummus bought Mar 3" isn't.
  if aside.notes.dates.arrived is not none
      and names_food(before_purchase(aside.written), timeframe) {
    aside.notes.dates.arrived = none
  }

  @notes.add(aside.notes)

  // In "ham, by Friday at the latest", the date still comes straight after the ham.
  for lead in aside.leads.filter(it => not names_food(it.words, timeframe)) {
    @leads.push(Lead { ..lead, words: @words + lead.words })
  }

  names = read_mentions(without_chatter(aside.words)).map(it => it.name)
  @hints.extend(aside.hints.keys())
  if says_cooked(aside.words) and not names.any(is_dish) { @hints.add(:cooked) }
  if is_more_than_a_name(aside.words, names) { @hints.add(:doubted) }
}

// "Out of" goes on to each bare name that follows, and "Out of:" to all of its line.
fn mark_lacking(edit found: List<Entry>, line: [Text]) {
  is_labeled = line.find(":") is some(colon) and is_only_a_lack(line[..colon])
  var is_listing = false
  for edit entry in found {
    words = copy entry.words
    has_amount = take_quantity(words).0 is not none
    is_bare =
      not has_amount and not entry.notes.has_any_written() and without_chatter(words) == words
    is_listing = begins_with_lack(words) or (is_listing and is_bare)
    if is_labeled or is_listing or (not has_amount and ends_with_lack(words)) {
      entry.hints.add(:lacking)
    }
  }
}

pub fn names_food(words: [Text], timeframe: Timeframe) -> Bool {
  not foods_in(words, timeframe).is_empty()
}

fn foods_in(words: [Text], timeframe: Timeframe) -> List<Mention> {
  (notes, rest) = take_dates(words, timeframe)

  // What follows "use by" is a date, even if it can't be read.
  if notes.has_unread_use_by and words.first() != rest.first() { return [] }
  read_mentions(without_chatter(rest))
}
