// Finds the headings in the kitchen's list, and what each says of the food under it.
import ./dates { DateNotes, dates_of_heading, take_dates }
import ./entries { Entry, Hint, could_be_aside, label_of, names_food }
import ./handling { says_cooked }
import ./lacking { is_only_a_lack }
import ./phrases { Timeframe }
import ./places {
  freezes, is_freezer_bag, is_place, is_two_places, names_other_place, rules_out_frozen,
}
import ./quantities { take_quantity }
import ./remarks { is_doubtful_heading }
import ./times { after_time_words }

pub data Heading {
  words: List<Text> = [],
  notes: DateNotes = DateNotes {},
  hints: Set<Hint> = Set(),
}

fn Heading.of(words: [Text], timeframe: Timeframe) -> Heading {
  var hints = Set<Hint>()
  if freezes(words) { hints.add(:under_freezer) }
  if says_cooked(words) { hints.add(:cooked) }
  if is_doubtful_heading(words) { hints.add(:doubted) }
  if is_only_a_lack(words) { hints.add(:lacking) }
  Heading { words: words.list(), notes: dates_of_heading(words, timeframe), hints }
}

// The heading as it stands over one line, whose own label may add dates.
pub fn Heading.over(self, line: [Text], timeframe: Timeframe) -> Heading {
  var heading = copy self
  heading.notes.add(dates_of_heading(label_of(line, timeframe), timeframe))

  // "Leftovers, use by Friday:" has a date to go by instead.
  if heading.notes.dates.use_by is not none { heading.hints.swap_remove(:cooked) }
  heading
}

pub fn Heading.is_dated(self) -> Bool { @notes != DateNotes {} }

pub fn Heading.apply_to(self, edit entry: Entry) {
  entry.notes.add(@notes)
  entry.hints.extend(@hints.keys())
}

// A line that begins with one heading may go on to another, as "Freezer: peas; Fridge: ham" does.
pub fn split_at_headings(words: [Text], timeframe: Timeframe) -> List<List<Text>> {
  var sections = List<List<Text>>(), start = 0
  for at in 1..words.size {
    is_heading = is_place(words[at])
      and words.get(at + 1) == ":"
      and words[start..at].has(":")
      and words[at - 1] is not ("and" | "or" | "/")
      and words[..at].last_where(word => word != "the") is not some("from" | "for")
      and not rules_out_frozen(words[start..at + 1])
      and names_food(words[at + 2..], timeframe)
    if is_heading {
      sections.push(words[start..at].list())
      start = at
    }
  }

  sections + [words[start..].list()]
}

// Takes "Fridge" or "Fridge:" off the front of a line, but not the "rice:" of "rice: 2 cups".
pub fn take_heading(edit words: List<Text>, timeframe: Timeframe) -> Heading? {
  // "4 frozen fillets" and "freezer bags" name no food either, but they're no headings.
  place = words.find_where(
    word => is_place(word) and (word != "frozen" or take_quantity(words).0 is none)
  )
  has_place = place is some(at) and not is_freezer_bag(words[at..])
  is_bare_place = is_two_places(words) or (has_place and not names_food(words, timeframe))
  is_bare_lack = is_only_a_lack(words) and words.last() is some("need" | "buy" | "list" | "of")
  colon = words.find(":")
    else if is_bare_place or is_bare_lack { words.size - 1 } else { return none }
  (heading, rest) = (words[..colon + 1].list(), words[colon + 1..].list())
  notes = take_dates(heading, timeframe).0
  is_entry = not names_food(after_time_words(rest), timeframe)
    or (notes != DateNotes {} and not notes.dates.is_age_unknown)
    or is_only_a_lack(heading)
  if not rest.is_empty() and is_entry { return none }
  words = rest
  Heading.of(heading, timeframe)
}

// "Fridge - milk" and "Beer fridge" are read as foods, but may well be headings.
pub fn may_be_heading(words: [Text]) -> Bool {
  names_other_place(words.first_items(1)) or (names_other_place(words) and could_be_aside(words))
}
