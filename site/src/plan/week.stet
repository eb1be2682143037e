// All that the person has written or decided. This is what's saved, and the rest is worked out.
import json { Json }
import time { Date }
import ../foods/food { Food }
import ../reading/days { Calendar }
import ../rules/amounts { Amount, whole }
import ../rules/ledger { Day }
import ../rules/measures { Measures }
import ./record { Mark, Record }
import ./trails { Trail }

pub const night_count = 7

// Night 0 is the evening of the shopping day.
pub type Night = Int where 0 <= it < night_count

pub table Batch | label: Str   | parts: Size {
  half          | "Half"       | whole / 2
  single        | "As written" | whole
  half_again    | "1½ times"   | whole * 3 / 2
  double        | "Double"     | whole * 2
  triple        | "Triple"     | whole * 3
}

// A dinner keeps its id when it's moved to another night.
pub data Dinner { id: Int, title: Text = "", ingredients: Text = "", batch: Batch = :single }

pub fn Dinner.is_planned(self) -> Bool { not (@title.is_blank() and @ingredients.is_blank()) }

pub fn Dinner.name(self) -> Str {
  if @title.is_blank() { "Untitled dinner" } else { @title.trim() }
}

// How much is left of something in the kitchen. Unless it `is_exact`, there may be more.
pub data Answer { amount: Amount, is_exact: Bool }

// `calendar` is fixed when the kitchen's list is begun, so that "by Tue" never slips a week.
// `typed` has what was really got for a ticked row. There's no `record` until "Done shopping".
// `trails` are kept under the keys that the answers and the record use.
pub data Week {
  calendar: Calendar,
  shop_on: Date,
  dinners: List<Dinner>,
  kitchen: Text = "",
  answers: Map<Text, Answer> = Map(),
  swaps: Map<Text, Text> = Map(),
  pairings: Map<Text, Text> = Map(),
  measures: Map<Text, Measures> = Map(),
  declined: Set<Text> = Set(),
  ticked: Set<Text> = Set(),
  typed: Map<Text, Text> = Map(),
  record: Record? = none,
  is_example: Bool = false,
  trails: Map<Text, Trail> = Map(),
} where dinners.size == night_count

pub Week is Json

// `swaps` has the id of each stand-in that was accepted, under this key.
pub fn swap_key(dinner: Dinner, replaced: Food) -> Text { "{dinner.id} {replaced.id}" }

pub fn Week.blank(calendar: Calendar) -> Week {
  Week {
    calendar,
    shop_on: calendar.today,
    dinners: List.filled_by(night_count, id => Dinner { id }),
  }
}

// What the person has taught the page about foods outlasts the week.
pub fn Week.cleared(self, calendar: Calendar) -> Week {
  Week { ..Week.blank(calendar), pairings: @pairings, measures: @measures }
}

// After "Done shopping", a list that's been emptied is still the same list.
pub fn Week.has_list(self) -> Bool { not @kitchen.is_blank() or @record?.had_list == true }

pub fn Week.day_of(self, night: Night) -> Day { @shop_on.day_number() + night }

pub fn Week.last_day(self) -> Day { @day_of(night_count - 1) }

pub fn Week.night_of(self, dinner_id: Int) -> Night {
  @dinners.find_where(it => it.id == dinner_id) else panic("a week keeps its dinners' ids")
}

pub fn Week.mark_on(self, night: Night) -> read Mark? {
  if @record is some(record) { record.marks.get(@dinners[night].id) } else { none }
}

pub fn Week.is_cooked(self, night: Night) -> Bool { @mark_on(night) is some(:cooked(_)) }

// A cooked dinner can't be edited.
pub fn Week.edit_dinner(edit self, night: Night, change: fn(edit Dinner)) {
  if not @is_cooked(night) { change(edit @dinners[night]) }
}

// The page makes all its changes through this, so none of them can bring spoiled food back.
pub fn Week.change(edit self, make_change: pure fn(edit Week)) {
  // After "Done shopping", a list that's been begun stays so, and the day it counts from stays put.
  claim if old @record is not none and @record is not none and old @has_list() {
    @has_list() and @calendar == old @calendar
  }

  make_change(edit self)
}
