// Applies the record's freezings and thawings to the supplies. Either moves some food out of the
// supply that it was in, and into one of its own.
import ../rules/keys
import ../rules/ledger { Day, no_date }
import ./lookup { Lookup }
import ./parts { part_frozen_this_week, thawed_part }
import ./record { Freezing, Taking, Thawing }
import ./splitting {
  all_wait, held, take_from_entry, take_from_lines, take_out, total_given, total_of, whole_size,
}
import ./supply { Supply, keeps_entries }

// A tick is one move for each of the supplies that its food came from.
type Move = freezing(Freezing) | thawing(Thawing, number: Size)

// The supplies with less that's fresh, and after them what went in the freezer.
pub fn with_frozen(
  take supplies: List<Supply>,
  freezings: [Freezing],
  lookup: Lookup,
) -> List<Supply> {
  claim if freezings.is_empty() { identical(result, old supplies) }
  claim keeps_entries(old supplies, result)

  // Freezing makes no food and loses none, and never brings back what had spoiled.
  claim every id: Text { total_of(id, result) == total_of(id, old supplies) }
  claim every i in old supplies.size..result.size {
    any freezing in freezings { is_frozen_from(old supplies, result[i], freezing.day) }
  }

  claim every day: Day {
    if all_wait(old supplies, day) { all_wait(result, day) }
  }

  with_moves(supplies, freezings.map(it => Move.freezing(it)), lookup)
}

// The supplies with less in the freezer, and after them what came out of it.
pub fn with_thawed(
  take supplies: List<Supply>,
  thawings: [Thawing],
  lookup: Lookup,
) -> List<Supply> {
  claim keeps_entries(old supplies, result)
  claim every day: Day {
    if all_wait(old supplies, day) { all_wait(result, day) }
  }

  moves = thawings.flat_map(it => List.filled_by(it.from.size, number => Move.thawing(it, number)))
  with_moves(supplies, moves, lookup)
}

// The moves whose own supply is still there go first, so that no stray takes their food.
fn with_moves(take supplies: List<Supply>, moves: [Move], lookup: Lookup) -> List<Supply> {
  claim if moves.is_empty() { identical(result, old supplies) }
  claim keeps_entries(old supplies, result)
  claim every id: Text { total_of(id, result) == total_of(id, old supplies) }
  claim every i in old supplies.size..result.size {
    any move in moves { is_moved_from(old supplies, result[i], move) }
  }

  claim every day: Day {
    if all_wait(old supplies, day) { all_wait(result, day) }
  }

  var moved = List<Supply>(), strays = List<Move>()
  for move in moves {
    invariant is_split(old supplies, supplies, moved, moves)
    invariant every stray in strays { moves.has(stray) }

    edit source = supplies.first_where(it => move.is_from(it)) else {
      // What was done to a purchase goes with it, if that's been removed.
      if not keys.is_of_purchase(move.taking().entry) { strays.push(move) }
      continue
    }

    moved.push(from_its_own(edit source, move) else continue)
  }

  for move in strays {
    invariant is_split(old supplies, supplies, moved, moves)

    moved.append(from_stand_ins(edit supplies, move, lookup))
  }

  supplies + moved
}

fn Move.taking(self) -> read Taking {
  match self {
    :freezing(freezing) => freezing.from
    :thawing(thawing, number) => thawing.from[number]
  }
}

fn Move.is_from(self, supply: Supply) -> Bool {
  supply.item.key == @taking().entry and @is_in_time_for(supply)
}

fn Move.is_in_time_for(self, supply: Supply) -> Bool {
  match self {
    :freezing(freezing) => supply.is_fresh_on(freezing.day)
    :thawing(thawing, _) => supply.since <= thawing.day
  }
}

// Whether a supply of the same food may stand in for the move's own, whose line has been changed.
fn Move.has_stand_in(self, supply: Supply) -> Bool {
  claim if result { @is_in_time_for(supply) }

  match self {
    // Its line may just have been moved under "Freezer", and then no other must lose its date.
    :freezing(freezing) => supply.is_listed()
      and supply.is_fresh_on(freezing.day)
      and not freezing.other_lines.has(supply.item.key)
    :thawing(thawing, _) => {
      is_newer = supply.source is :frozen_this_week(_, press) and press.id >= thawing.id
      was_frozen = supply.item.is_frozen and not is_newer
      supply.purchase() is none and was_frozen and supply.is_good_on(thawing.day)
    }
  }
}

fn Move.part_from(self, source: Supply, size: Size) -> Supply {
  claim held(result) == size and result.food.id == source.food.id
  claim if @is_in_time_for(source) { is_part_of(source, result, self) }

  match self {
    :freezing(freezing) => part_frozen_this_week(source, size, freezing)
    :thawing(thawing, number) => thawed_part(source, size, thawing, number)
  }
}

// If all of it was frozen, and an answer has since said "at least" so much, any more is frozen too.
fn from_its_own(edit source: Supply, move: Move) -> Supply? {
  claim held(source) + (if result is some(part) { held(part) } else { 0 }) == held(old source)

  if not (source.may_be_more and move is :freezing(it) and it.is_all_of(source.item.key)) {
    size = try take_from_entry(edit source, move.taking().helping)
    return move.part_from(source, size)
  }

  size = take_out(edit source, whole_size(source))
  if size == 0 { return none }
  source.may_be_more = false
  Supply { ..move.part_from(source, size), may_be_more: true }
}

fn from_stand_ins(edit supplies: List<Supply>, move: Move, lookup: Lookup) -> List<Supply> {
  claim are_same_entries(old supplies, supplies)
  claim every id: Text {
    total_of(id, supplies) + total_of(id, result) == total_of(id, old supplies)
  }

  claim every part in result { is_moved_from(old supplies, part, move) }

  food = lookup.food_called(move.taking().food)
  lots = List
    .filled_by(supplies.size, lot => Size(lot))
    .filter(lot => supplies[lot].food.id == food.id and move.has_stand_in(supplies[lot]))
  given = take_from_lines(edit supplies, lots, move.taking().helping, food)
  var parts = List<Supply>()
  for at, (lot, size) in given {
    invariant every id: Text {
      total_of(id, parts) == total_given(id, given[..at], old supplies)
    }

    // Each part comes from a stand-in, which was there in time for the move.
    invariant every part in parts { is_moved_from(old supplies, part, move) }

    parts.push(move.part_from(supplies[lot], size))
  }

  parts
}

// What's `left` and what was `moved` together are what there was `before`.
spec fn is_split(before: [Supply], left: [Supply], moved: [Supply], moves: [Move]) -> Bool {
  are_same_entries(before, left)
    and (every id: Text {
      total_of(id, left) + total_of(id, moved) == total_of(id, before)
    })
    and every part in moved {
      any move in moves { is_moved_from(before, part, move) }
    }
}

spec fn is_moved_from(entries: [Supply], part: Supply, move: Move) -> Bool {
  any entry in entries { is_part_of(entry, part, move) }
}

// What's thawed is there no sooner than it was while it was frozen.
spec fn is_part_of(entry: Supply, part: Supply, move: Move) -> Bool {
  if move is :freezing(freezing) { return is_frozen_part_of(entry, part, freezing.day) }
  part.item.dates.arrived == entry.item.dates.arrived and entry.since <= part.since
}

spec fn is_frozen_from(entries: [Supply], part: Supply, day: Day) -> Bool {
  any entry in entries { is_frozen_part_of(entry, part, day) }
}

// It has no date, but is there only from that day, when its entry was fresh and in date.
spec fn is_frozen_part_of(entry: Supply, part: Supply, day: Day) -> Bool {
  part.item.is_frozen
    and part.use_by == no_date
    and part.since == day
    and part.parent()?.key == entry.item.key
    and part.item.dates == entry.item.dates
    and not entry.item.is_frozen
    and entry.since <= day <= entry.use_by
}

spec fn are_same_entries(before: [Supply], after: [Supply]) -> Bool {
  after.size == before.size
    and keeps_entries(before, after)
    and every i, it in before { after[i].since == it.since }
}
