// The keys that tell one supply of food from another. Answers and the record are saved under them,
// so their form can't change. They're only built and taken apart here.
//
// - An entry of the kitchen's list: `ham: 8 oz ham 20880 false #0`. That's its food's id, its words
//   without dates or punctuation, its use-by day or 0, and whether it's frozen. Those are its stem,
//   and entries with one stem are numbered.
// - A purchase: `bought 3`, with its id in the record. No food's id begins with that word.
// - What was frozen of a purchase when it came home: `bought 3, frozen`.
// - What "Freeze it" took of either: `bought 3, frozen 5`, with the freezing's id.
// - What was thawed of anything frozen: `bought 3, frozen 5, thawed 6 #0`, with the tick's id, and
//   which of the tick's sources it's from.
//
// So a part's key is that of what it came from, and then a comma and a space, which no entry's has.
import ./ledger { Day }

pub fn entry_stem(food_id: Str, words: Str, use_by: Day?, is_frozen: Bool) -> Text {
  "{food_id}: {words} {use_by else 0} {is_frozen}"
}

pub fn of_entry(stem: Str, number: Int) -> Text { "{stem} #{number}" }

pub fn of_purchase(id: Int) -> Text { "bought {id}" }

pub fn frozen_when_bought(purchase: Str) -> Text { "{purchase}, frozen" }

pub fn frozen_this_week(fresh: Str, freezing_id: Int) -> Text { "{fresh}, frozen {freezing_id}" }

pub fn thawed(frozen: Str, thawing_id: Int, source: Size) -> Text {
  "{frozen}, thawed {thawing_id} #{source}"
}

pub fn stem_of(entry: Str) -> Str { entry.cut_last('#').0.trim_suffix(" ") }

// The entry or the purchase that this is, or is a part of.
pub fn root_of(key: Str) -> Str { key.cut_text(", ").0 }

// This is true of a purchase's parts too.
pub fn is_of_purchase(key: Str) -> Bool { key.starts_with("bought ") }

pub fn is_frozen_by(key: Str, freezing_id: Int) -> Bool {
  key.ends_with(frozen_this_week("", freezing_id))
}
