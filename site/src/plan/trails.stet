// Keeps an entry's key on its own line while the kitchen's text is edited. Entries that are worded
// alike are numbered in order, so otherwise deleting one would hand its key to the next.
import json { Json }
import siphash
import ../reading/kitchen { Item, Kitchen }
import ../rules/keys
import ./lookup { meant_by }
import ./week { Week }

// An entry, or a part of a line that's left out, as one is while its date is half typed. Its
// `label` changes with anything on its line, and its `wording` only with its own words. Pieces that
// read exactly alike have one `digest`, and are labeled in order.
pub data Piece { label: Text, digest: u64, wording: Text, line: Size, food: Text?, key: Text? }

// The entries come first, in their own order.
pub fn pieces_of(kitchen: Kitchen, week: Week) -> List<Piece> {
  lines = week.kitchen.lines().map(line => digest_of(line.trim()))
  var pieces = kitchen.items.map(item => Piece {
    label: "",
    digest: digest_of("{lines[item.line]} {item.wording} {item.heading} {item.is_frozen}"),
    wording: item.wording,
    line: item.line,
    food: meant_by(item.mention, week).id,
    key: item.key,
  })

  for (line, _) in kitchen.left_out {
    pieces.push(Piece { label: "", digest: lines[line], wording: "", line, food: none, key: none })
  }

  var counts = Map<u64, Int>()
  for edit piece in pieces {
    edit count = counts.get_or_insert(piece.digest, 0)
    piece.label = "{piece.digest} #{count}"
    count += 1
  }

  pieces
}

// Labels are saved, and one line may list a whole kitchen. Nothing here is secret.
fn digest_of(text: Str) -> u64 { siphash.siphash([0; 16], text.bytes) }

// What one change to the text did. A piece is `carried` to a new label if only the rest of its line
// or its heading changed. The rest of what has `gone` may have been reworded as what has `come`.
pub data Edit {
  carried: List<(Piece, Piece)>,
  gone: List<Piece>,
  come: List<Piece>,
  after: List<Piece>,
}

pub fn Edit.between(before: [Piece], after: [Piece]) -> Edit {
  (gone, come) = (missing_from(after, before), missing_from(before, after))
  var carried = List<(Piece, Piece)>()
  arrivals = come.group_by(it => it.wording)
  for wording, left in gone.filter(it => it.food is not none).group_by(it => it.wording) {
    arrived = arrivals.get(wording) else continue
    if arrived.size != left.size { continue }
    for i, piece in left { carried.push((piece, arrived[i])) }
  }

  Edit {
    gone: missing_from(carried.map(it => it.0), gone),
    come: missing_from(carried.map(it => it.1), come),
    carried,
    after: after.list(),
  }
}

fn missing_from(others: [Piece], pieces: [Piece]) -> List<Piece> {
  labels = Set.of(others.map(it => it.label))
  pieces.filter(it => not labels.has(it.label))
}

// What has become of one entry of this `food`. `now` has the labels of what it is now, even if
// that's no food. Each label that the food has had is either its `own` or one of the `others`, and
// is remembered, so that text can be taken out and put back. Own labels have the same number if the
// entry was split between them.
pub data Trail is Json {
  food: Text,
  now: Set<Text> = Set(),
  own: Map<Text, Int> = Map(),
  others: Set<Text> = Set(),
}

pub fn Trail.begun(food: Text, pieces: [Piece], is_own: fn(Piece) -> Bool) -> Trail {
  var trail = Trail { food, now: Set.of(pieces.filter(it => is_own(it)).map(it => it.label)) }
  trail.remember(pieces)
  trail
}

// If it `takes_new_lines`, a line that's added while the entry is missing is taken for it.
pub fn Trail.follow(edit self, change: Edit, takes_new_lines: Bool) {
  Edit { carried, gone, come, after } = change
  was_twin_changed =
    gone.any(it => after.any(twin => twin.digest == it.digest and @now.has(twin.label)))
  @now = Set.of(@became(change).map(it => it.label))

  if after.any(it => @now.has(it.label) and it.food == @food and not @others.has(it.label)) {
    // Of two that read exactly alike, either may have been the one that changed.
    if not was_twin_changed { @disown_lookalikes(come + carried.map(it => it.1)) }
  } else if takes_new_lines and gone.is_empty() and not after.any(it => @own.has(it.label)) {
    @now.extend(come.map(it => it.label).filter(label => not @others.has(label)))
  }

  // A line that's being typed in may read like the entry for a moment, without being put back.
  if gone.is_empty() or come.any(it => it.line != come[0].line) {
    @now.extend(come.map(it => it.label).filter(label => @own.has(label)))
  }

  @remember(after)
}

// If another entry of the food has gone too, there's no telling which of them was reworded.
fn Trail.became(self, change: Edit) -> List<Piece> {
  (own, others) =
    (change.gone.filter(it => @now.has(it.label)), change.gone.filter(it => not @now.has(it.label)))
  is_reworded = not own.is_empty() and others.all(it => it.food != @food)
  change.after.filter(it => @now.has(it.label))
    + change.carried.filter(it => @now.has(it.0.label)).map(it => it.1)
    + if is_reworded { change.come } else { [] }
}

fn Trail.number(self) -> Int? { @now.filter_map(label => @own.get(label)).first() }

// While the entry is on its own line, a piece that reads as it once did is another's.
fn Trail.disown_lookalikes(edit self, pieces: [Piece]) {
  for piece in pieces {
    if not @now.has(piece.label) and @own.get(piece.label) is some(own) and own != @number() {
      @own.swap_remove(piece.label)
    }
  }
}

fn Trail.remember(edit self, pieces: [Piece]) {
  number = @number() else (@own.values().max() else 0) + 1
  for piece in pieces {
    if piece.food != @food or @own.has(piece.label) or @others.has(piece.label) { continue }
    if @now.has(piece.label) { @own[piece.label] = number } else { @others.add(piece.label) }
  }

  if @number() is not none { @now.retain(label => @own.has(label)) }
}

// A trail's key goes to its own entry, unless that's now worded as another key, and to no other.
pub fn with_lasting_keys(take kitchen: Kitchen, week: Week) -> Kitchen {
  if week.trails.is_empty() { return kitchen }
  pieces = pieces_of(kitchen, week)
  places = Map.of(List.filled_by(kitchen.items.size, at => at), at => (pieces[at].label, at))

  var kept = Map<Int, Text>()
  for key in week.trails.keys().reversed() {
    own = week.trails[key].own.filter_map((label, _) => places.get(label))
    at = own.first_where(
      at => not kept.has(at) and keys.stem_of(kitchen.items[at].key) == keys.stem_of(key)
    ) else continue
    kept[at] = key
  }

  var taken = Set.of(week.trails.keys() + kitchen.items.map(it => it.key))
  for at, edit item in kitchen.items {
    if kept.get(at) is some(key) {
      item.key = key
    } else if week.trails.has(item.key) {
      var number = 0
      while taken.has(item.key) {
        (item.key, number) = (keys.of_entry(keys.stem_of(item.key), number), number + 1)
      }

      taken.add(item.key)
    }
  }

  kitchen
}
