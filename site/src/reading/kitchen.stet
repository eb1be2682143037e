// Reads the rough list of what's in the cupboards, the fridge and the freezer.
import ../foods/food { Food }
import ../rules/amounts { Amount, whole }
import ../rules/keys
import ../rules/ledger { Day }
import ./counts { take_later_count }
import ./dates { Dates }
import ./entries { Entry, entries }
import ./entry_foods { EntryFood, foods_of }
import ./handling { says_cooked }
import ./headings { Heading, may_be_heading, split_at_headings, take_heading }
import ./mentions { Mention, read_mentions }
import ./phrases { Timeframe }
import ./quantities { Quantity, has_fraction_of_one, take_quantity }
import ./remarks { has_remark, has_unknown_word_after, is_rest_of_more }
import ./weighing { least_meant }
import ./words { is_punctuation, split }

// `amount` is none if the list doesn't say how much there is. An answer about this item is kept
// under its `key`. Like items have keys that differ only by a number, though they may differ in
// their `wording`, which has the dates as they were written, or in a `heading` that dates them. If
// it `is_rest_of_more`, a weight after its count may be that of all that was bought. Unless it
// `has_own_date`, any use-by date came after an unknown word, and may be another food's. If it
// `has_fraction`, it's like "half a can", whether or not that amount is sure. If it `is_leftover`,
// it's called cooked or leftover, and has no use-by date to go by instead.
pub data Item {
  key: Text,
  line: Size,
  mention: Mention,
  amount: Amount?,
  is_rest_of_more: Bool,
  has_fraction: Bool,
  dates: Dates,
  has_own_date: Bool,
  is_frozen: Bool,
  is_leftover: Bool,
  wording: Text = "",
  heading: Text = "",
}

pub type Problem = no_food | too_much | bad_date | all_gone

// `left_out` says why something on a line isn't counted.
pub data Kitchen { items: List<Item> = [], left_out: List<(Size, Problem)> = [] }

pub fn read_kitchen(text: Str, timeframe: Timeframe) -> Kitchen {
  var kitchen = Kitchen {}, heading = Heading {}, has_foods = false
  for line, written in text.lines() {
    for section in split_at_headings(split(written), timeframe) {
      var words = copy section
      if words.is_empty() and has_foods { heading = Heading {} }
      if take_heading(edit words, timeframe) is some(next) {
        (heading, has_foods) = (next, false)
      } else if may_be_heading(words) {
        heading = Heading {}
      }

      above = heading.over(words, timeframe)
      for entry in take entries(words, timeframe) {
        kitchen.add(entry, above, line)
        has_foods = true
      }
    }
  }

  number_keys(edit kitchen.items, timeframe.listed_on())
  kitchen
}

// Each key is only a stem until now. Entries that were bought after the list was begun come last,
// so that adding one doesn't hand it another's answer or record.
fn number_keys(edit items: List<Item>, listed_on: Day) {
  var counts = Map<Text, Int>()
  places = List.filled_by(items.size, at => at)
  for at in places.sorted_by(at => max(items[at].dates.arrived else listed_on, listed_on)) {
    edit count = counts.get_or_insert(items[at].key, 0)
    items[at].key = keys.of_entry(items[at].key, count)
    count += 1
  }
}

fn Kitchen.add(edit self, take entry: Entry, heading: Heading, line: Size) {
  heading.apply_to(edit entry)
  var foods = foods_of(entry)
  if problem_with(entry, foods) is some(problem) { return @left_out.push((line, problem)) }

  is_sure = settle_amounts(edit foods, entry)
  known =
    foods.filter_map(it => if it.mention.food.is_known() { copy it.mention.name } else { none })
  (said, use_by) = (said_in(entry.words), entry.notes.earliest_use_by())
  for food in foods {
    EntryFood { mention, own, is_frozen } = food
    @items.push(Item {
      key: keys.entry_stem(mention.food.id, said, use_by, is_frozen),
      line,
      mention,
      amount: if is_sure {
        mention.quantity.map(it => least_of(it, mention.food, entry.words))
      } else {
        none
      },
      is_rest_of_more: mention.quantity?.count is none and is_rest_of_more(entry.words),
      has_fraction: has_fraction_of_one(own),
      dates: entry.notes.settled(),
      has_own_date: has_own_date(mention, entry, known),
      is_frozen,
      is_leftover: is_leftover(food, entry, known),
      wording: "{mention.food.id}: {said_in(entry.written)}",
      heading: if heading.is_dated() { said_in(heading.words) } else { "" },
    })
  }
}

fn problem_with(entry: Entry, foods: [EntryFood]) -> Problem? {
  amounts = foods.filter_map(it => it.mention.quantity?.most)
  is_none = entry.hints.has(:lacking) or entry.words.has("none")
  is_gone = entry.words.has("gone")
    and amounts.is_empty()
    and not entry.words.any(word => word is "almost" | "nearly" | "mostly")
  if foods.is_empty() { return :no_food }
  if is_none or is_gone or amounts.any(amount => amount.parts == 0) { return :all_gone }
  if entry.notes.has_unread_use_by { return :bad_date }
  if foods.all(it => it.mention.quantity?.is_believable() else true) { none } else { :too_much }
}

// Takes any count that follows a lone food's weight, and returns whether the amounts are then sure.
// So the count in "3 lb chicken thighs (6)" is no remark.
fn settle_amounts(edit foods: List<EntryFood>, entry: Entry) -> Bool {
  uncounted = if foods.size == 1 {
    take_later_count(entry.words, edit foods[0].mention)
  } else {
    none
  }

  names = foods.map(it => it.mention.name)
  not (entry.hints.has(:doubted) or has_remark(uncounted else entry.words, names))
}

// Whether a use-by date comes after the mention with nothing between but the `known` names. Where
// there's a day of buying, a bare weekday isn't one to go by.
fn has_own_date(mention: Mention, entry: Entry, known: [Text]) -> Bool {
  has_past_day = entry.notes.has_past_day()
  lead = entry.leads.first_where(it => not (it.is_to_weekday and has_past_day)) else return false
  not has_unknown_word_after(mention.name, lead.words, known)
}

// The date of "rice, cooked, by Friday" is one to go by, though "cooked" is an unknown word.
fn is_leftover(food: EntryFood, entry: Entry, known: [Text]) -> Bool {
  is_cooked = entry.hints.has(:cooked) or says_cooked(food.own)
  is_cooked and not has_own_date(food.mention, entry, known + ["cooked"])
}

fn said_in(words: [Text]) -> Text { words.filter(word => not is_punctuation(word)).join(" ") }

// Reads an answer such as "half a bag" or "about 2 cups".
pub fn read_amount(text: Str, food: Food) -> Amount? {
  words = split(text)
  if words == ["none"] { return Amount.whole(0, :piece) }
  quantity = try take_quantity(words).0
  names = read_mentions(words).filter(it => it.food.id == food.id).map(it => it.name) + [food.name]
  if not quantity.is_believable() or has_remark(words, [names.join(" ")]) { return none }
  least_meant(least_of(quantity, food, words), quantity, food.measures)
}

// For a range, such as 2-3 carrots, it's safer to count on the least.
fn least_of(quantity: Quantity, food: Food, words: [Text]) -> Amount {
  amount = quantity.least

  // "Milk, half full" is half a carton, since milk doesn't come in pieces.
  measures = food.measures
  is_share =
    amount.unit == :piece and amount.parts < whole and measures.package?.container is not none
  if is_share and (words.has("full") or not measures.weights.has(:piece)) {
    return Amount { ..amount, unit: :package }
  }

  amount
}
