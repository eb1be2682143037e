// How days, amounts and names are written on the page.
import locale
import time { Date }
import unicode
import ../foods/food { Food }
import ../plan/record { Refusal }
import ../plan/servings { Origin }
import ../plan/supply { Supply }
import ../plan/week { Night, night_count }
import ../rules/amounts { Amount }
import ../rules/ledger { Day, no_date }
import ../rules/wording { Rounding, describe, tidy }
import ../state

pub fn date_of(day: Day) -> Date { Date.from_day_number(day.clamp(-719_528, 2_932_896)) }

// A weekday's name is only used within the planned week, where it can't mean two days.
pub fn day_name(day: Day, is_short: Bool = false) -> Text {
  gap = day - state.week.day_of(0)
  if 0 <= gap < night_count {
    return locale.date(date_of(day), style: if is_short { :short_weekday } else { :weekday })
  }

  locale.date(date_of(day), style: if gap.abs() < 180 { :month_and_day } else { :medium })
}

pub fn night_name(night: Night, is_short: Bool = false) -> Text {
  day_name(state.week.day_of(night), is_short: is_short)
}

// Gives "Tuesday's Tacos", or "Tuesday's dinner" if it has no title.
pub fn dinner_on(night: Night) -> Text {
  dinner = state.week.dinners[night]
  "{night_name(night)}'s {if dinner.title.is_blank() { "dinner" } else { dinner.name() }}"
}

// Gives "by Tue", or "by about Tue" for a guess. A guess beyond this week isn't worth showing.
pub fn use_by(supply: Supply) -> Text? {
  is_far_off = supply.is_date_guessed and supply.use_by > state.week.last_day()
  if supply.use_by == no_date or is_far_off { return none }
  "by {if supply.is_date_guessed { "about " } else { "" }}{day_name(supply.use_by, is_short: true)}"
}

pub fn origin_name(origin: Origin) -> Text {
  match origin {
    :shop(day) =>
      "{if state.is_recording { "to buy" } else { "bought" }} {day_name(day, is_short: true)}"
    :kitchen(supply) => {
      place = place_of(supply)
      if use_by(supply) is some(date) { "{place}, {date}" } else { place }
    }
  }
}

fn place_of(supply: Supply) -> Text {
  if supply.item.is_frozen { return "in the freezer" }
  match supply.source {
    :thawed(_) => "thawed {day_name(supply.since, is_short: true)}"
    :bought(bought) => "bought {day_name(bought.day, is_short: true)}"
    else => "in the kitchen"
  }
}

// Why a typed amount wasn't taken. `example` is one that would be.
pub fn explain_refusal(refusal: Refusal, example: Amount) -> Text {
  like = describe(if example.parts == 0 { Amount.whole(1, example.unit) } else { example })
  match refusal {
    :unsure => "Give a sure amount, like “{like}”."
    :incomparable => "There's no known way to convert that. Give it like “{like}”."
  }
}

// For an amount that was worked out, and may not be a round one.
pub fn roughly(amount: Amount, rounding: Rounding = :nearest) -> Text {
  rounded = tidy(amount, rounding: rounding)
  if rounded.parts == 0 { "a little" } else { describe(rounded) }
}

// Gives "2 cups of rice", "3 × eggs", or "the salt" if there's no amount.
pub fn quantity_of(amount: Amount?, food: Food) -> Text {
  given = amount else return "the {food.name}"
  if given.unit == :piece {
    "{roughly(given)} × {food.name}"
  } else {
    "{roughly(given)} of {food.name}"
  }
}

pub fn capitalized(text: Str) -> Text {
  first = text.first_chars(1)
  "{unicode.upper(first)}{text[first.size..]}"
}
