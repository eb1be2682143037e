// Sets the recipe lines that count and weigh a packaged food against an entry that lists enough of
// both. Its pieces are then the ones that they take, and not pieces of the usual weight.
import ../reading/weighing { falls_short, weights_in }
import ../rules/amounts { Amount }
import ../rules/both { Sizes, shares_of }
import ../rules/ledger { Day, Portion }
import ../rules/measures { Measures }
import ./progress { Progress }
import ./settle { settle }
import ./supply { Supply }
import ./want { Want }

// Any earlier fit is undone, since an offer may have changed the dinners or their nights.
pub fn fitted(wants: [Want], supplies: [Supply], progress: Progress) -> List<Want> {
  claim result.size == wants.size
  claim every i, want in wants { is_same_line(want, result[i]) }

  var found =
    wants.map(want => if want.entry is none { copy want } else { want.read_as(want.food) })
  for id in Set.of(supplies.filter(it => it.both is not none).map(it => it.food.id)) {
    invariant found.size == wants.size and every i, want in wants { is_same_line(want, found[i]) }

    places = List.filled_by(found.size, at => at).filter(at => found[at].food.id == id)
    held = supplies.filter(it => it.food.id == id)
    (entry, amounts) = fit(places.map(at => found[at]), held, progress) else continue
    for i, at in places { give_share(edit found[at], amounts[i], entry) }
  }

  for frozen in supplies.filter(
    it => it.source is :frozen_this_week(_, _) and it.both is not none
  ) {
    // The dinners that are in time for the entry keep what was left fresh for them, if any was.
    held = supplies.filter(it => it.food.id == frozen.food.id)
    fresh = held.first_where(it => frozen.parent()?.key == it.item.key) else continue
    fit_to_frozen(edit found, fresh.use_by + 1, frozen, held, progress)
    if fresh.fate() == :all_frozen {
      fit_to_frozen(edit found, frozen.since, frozen, held, progress)
    }
  }

  found
}

// The dinners from `first_day` on take the pieces that were frozen, if only that leaves none short.
fn fit_to_frozen(
  edit wants: List<Want>,
  first_day: Day,
  frozen: Supply,
  held: [Supply],
  progress: Progress,
) {
  claim wants.size == old wants.size
  claim every i, want in old wants { is_same_line(want, wants[i]) }

  places = List.filled_by(wants.size, at => at).filter(at => {
    want = wants[at]
    is_late = progress.shop_day + want.night >= first_day and not progress.cooked.has(want.night)
    want.food.id == frozen.food.id and want.entry is none and is_late
  })

  if places.is_empty() { return }
  amounts = shares_in(frozen, places.map(at => wants[at])) else return
  var shared = copy wants
  for i, at in places { give_share(edit shared[at], amounts[i], frozen.item.key) }
  if are_met(shared.filter(it => it.food.id == frozen.food.id), held, progress)
      and not are_met(wants.filter(it => it.food.id == frozen.food.id), held, progress) {
    wants = shared
  }
}

fn are_met(wants: [Want], supplies: [Supply], progress: Progress) -> Bool {
  settle(wants, supplies, progress).all(it => it.lack() == 0)
}

spec fn is_same_line(one: Want, other: Want) -> Bool {
  one.night == other.night and one.line == other.line and identical(one.mention, other.mention)
}

// The key of the oldest entry that has enough for all of one food's wants, and what each takes.
fn fit(wants: [Want], supplies: [Supply], progress: Progress) -> (Text, List<Amount>)? {
  days = wants.map(want => progress.shop_day + want.night)
  (first_day, last_day) = (try days.min(), try days.max())
  entries = supplies.filter(it => it.source is not (:frozen_this_week(_, _) | :thawed(_)))
  in_date = entries.filter(it => it.is_good_on(first_day) and it.is_good_on(last_day))
  for supply in in_date.sorted_by(it => it.use_by) {
    amounts = shares_in(supply, wants) else continue

    // Older food goes first, and its pieces may be any size. So then it's only to spare a purchase.
    older = entries.filter(it => first_day <= it.use_by < supply.use_by)
    has_older = older.any(it => (it.amount?.parts else 0) > 0)
    if has_older and are_met(wants, supplies, progress) { return none }

    return (supply.item.key, amounts)
  }

  none
}

// Lines that all go by count, as they do for steaks, get pieces. Any others get a weight.
fn shares_in(supply: Supply, wants: [Want]) -> List<Amount>? {
  (both, measures) = (try supply.both, supply.food.measures)
  if measures.package?.container is none { return none }

  var lines = List<Sizes>()
  for want in wants {
    (count, weight) = try as_written(want)
    if measures.measure(count).basis != measures.measure(both.count).basis { return none }
    lines.push(try sizes(count.times(want.batch.parts), weight.times(want.batch.parts), measures))
  }

  all = if wants.all(want => want.weight is not none) { both.count } else { both.weight }
  shares = try shares_of(all.parts, try sizes(both.count, both.weight, measures), lines)
  if shares.has(0) { none } else { shares.map(parts => Amount { ..all, parts }) }
}

// A line's count and weight, if it gives both. They aren't those of a stand-in.
fn as_written(want: Want) -> (Amount, Amount)? {
  quantity = try want.mention.quantity
  count = quantity.count?.most else quantity.most
  if count.unit.kind != :pieces or want.replaces is not none { return none }
  (count, try weights_in(quantity).max_by(it => it.size()))
}

fn sizes(count: Amount, weight: Amount, measures: Measures) -> Sizes? {
  Sizes {
    pieces: try Portion.of(measures.measure(count).size),
    weight: try Portion.of(weight.size()),
  }
}

fn give_share(edit want: Want, share: Amount, entry: Text) {
  claim is_same_line(old want, want)

  (_, written) = as_written(want) else panic("only a line with both has a share")
  (want.entry, want.amount, want.left_out) = (entry, share, none)
  if share.unit.kind != :weight { return }

  want.weight = none
  weight = written.times(want.batch.parts)
  if share.size() == weight.size() { want.amount = weight }

  // One line's pieces may be heavier than the entry's, if another's are lighter.
  if falls_short(share.size(), weight.size()) { want.left_out = written }
}
