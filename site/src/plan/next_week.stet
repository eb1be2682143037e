// Begins the following week, with a kitchen list that's written from what this one leaves.
import ../foods/catalog
import ../foods/food { leftover_life, long_life }
import ../reading/days { Calendar, write_date }
import ../reading/handling { says_cooked }
import ../reading/words { split }
import ../rules/amounts { Amount, whole }
import ../rules/ledger { Day, no_date }
import ../rules/measures { Package }
import ../rules/wording { describe, tidy }
import ./holdings { Holding }
import ./inputs { read_week }
import ./week { Week, night_count }

// Unmarked dinners count as cooked. With no record, the whole list counts as bought too.
pub fn next_week(week: Week, holdings: [Holding], calendar: Calendar) -> Week {
  shop_on = max(week.shop_on.plus_days(night_count) else week.shop_on, calendar.today)
  real = holdings.filter(it => week.record is none or it.origin is :kitchen(_))
  kept = real.filter(it => it.has_leftovers() and is_good_on(shop_on.day_number(), it))
  next = Week { ..week.cleared(calendar), shop_on }

  var sections = List<Text>()
  for place in ["Fridge", "Freezer", "Cupboard"] {
    lines = kept.filter(it => place_of(it) == place).filter_map(it => line_for(it, next))
    if not lines.is_empty() { sections.push("{place}\n{lines.join("\n")}") }
  }

  Week { ..next, kitchen: sections.join("\n\n") }
}

// What's bought cooked is a leftover once it's in the kitchen.
fn is_good_on(day: Day, holding: Holding) -> Bool {
  if holding.origin is :shop(bought_on) and says_cooked(split(holding.food.name)) {
    return day <= min(holding.fresh_until, bought_on + leftover_life)
  }

  is_bought_cooked = holding.bought_on() is not none and says_cooked(split(holding.food.name))
  day <= holding.fresh_until and (holding.is_frozen() or not is_bought_cooked)
}

fn is_thawed(holding: Holding) -> Bool {
  holding.origin is :kitchen(supply)
    and supply.item.dates.thawed is not none
    and not supply.item.is_frozen
}

fn place_of(holding: Holding) -> Str {
  if is_thawed(holding) { return "Fridge" }
  if holding.is_frozen() or holding.food.aisle == :frozen { return "Freezer" }
  if holding.food.aisle is :produce | :meat | :dairy { "Fridge" } else { "Cupboard" }
}

fn line_for(holding: Holding, next: Week) -> Text? {
  must_be_sealed = holding.food.spoils_once_opened and not holding.is_frozen()
  line = try if must_be_sealed { unopened(holding, next) } else { all_left(holding) }
  dated(line, holding, next)
}

fn all_left(holding: Holding) -> Text? {
  name = holding.food.name
  (count, weight) = both_left(holding) else return "{try amount_of(holding)} {name}"
  "{describe(count)} {name} ({describe(weight)})"
}

// The whole containers that are left. What's still to be bought never leaves one.
fn unopened(holding: Holding, next: Week) -> Text? {
  :kitchen(supply) = holding.origin else return none
  if supply.opened is not none { return none }

  // A stated size is written again, so that next week can tell how much a dinner opens.
  stated = supply.purchase()?.got.package else supply.item.mention.quantity?.package
  if stated is some(Package { contents, container: some(container) }) and not holding.may_be_more {
    count = try whole_ones_left(contents, holding)
    noun = if count > 1 { container.many } else { container.one }
    usual = if next.measures.get(holding.food.id) is some(own) {
      own.package
    } else {
      catalog.with_id(holding.food.id)?.measures.package
    }

    if supply.purchase() is not none and stated == usual {
      return "{count} {noun} {holding.food.name}"
    }

    return "{count} ({describe(contents)}) {noun} {holding.food.name}"
  }

  if not holding.is_used { return all_left(holding) }
  unit = holding.left.unit
  one = if unit.is_counted() {
    Amount.whole(1, unit)
  } else {
    try holding.food.measures.package?.contents
  }

  "{describe(one.times(try whole_ones_left(one, holding) * whole))} {holding.food.name}"
}

// This is none if there isn't one, or if there's no telling.
fn whole_ones_left(one: Amount, holding: Holding) -> Size? {
  measures = holding.food.measures
  each = measures.measure(one)
  if each.basis != measures.measure(holding.left).basis or holding.size_left < each.size {
    return none
  }

  holding.size_left / each.size
}

// Either one alone would be taken for pieces of the usual size, which may be more than there is.
fn both_left(holding: Holding) -> (Amount, Amount)? {
  :kitchen(supply) = holding.origin else return none
  (both, start) = (try supply.both, try supply.amount)
  if start.parts == 0 { return none }
  count = tidy(both.count.in_proportion(holding.left, start), rounding: :down)
  weight = tidy(both.weight.in_proportion(holding.left, start), rounding: :down)
  if count.parts == 0 or weight.parts == 0 { none } else { (count, weight) }
}

// It's rounded down, so that next week can't count on more than there is.
fn amount_of(holding: Holding) -> Text? {
  if holding.may_be_more { return holding.as_listed.map(describe) else "some" }
  left = tidy(holding.left, rounding: :down)
  if left.parts == 0 { none } else { describe(left) }
}

// A date is written out, so that it can't slip a week. A guessed one is kept as a guess, unless the
// `next` week would read that as a later date, as it would for peas in the freezer.
fn dated(line: Text, holding: Holding, next: Week) -> Text {
  (last_day, today) = (holding.fresh_until, next.calendar.today)
  is_staple = holding.origin is :shop(_) and holding.food.keeps is some(days) and days >= long_life
  if last_day == no_date or is_staple { return line }

  if counted_from(holding) is some((event, day)) {
    guessed = "{line}, {event} {write_date(day, today)}"
    read_back = read_week(Week { ..next, kitchen: "{place_of(holding)}\n{guessed}" })
    if read_back.supplies.all(it => it.use_by <= last_day) { return guessed }
  }

  "{line}, by {write_date(last_day, today)}"
}

// What a guessed date may have been counted from, and when that was.
fn counted_from(holding: Holding) -> (Str, Day)? {
  (food, last_day) = (holding.food, holding.fresh_until)
  if holding.origin is :kitchen(supply) and not supply.is_date_guessed { return none }
  if is_thawed(holding) { return ("thawed", last_day - food.keeps_thawed()) }
  if food.keeps is some(days) { return ("bought", last_day - days) }
  if says_cooked(split(food.name)) { ("made", last_day - leftover_life) } else { none }
}
