// Follows one entry of the kitchen's list through the edits to its text.
import json { Json }

// An entry, or a part of a line that's left out, as one is while its date is half typed. Its
// `label` changes with anything on its line, and its `wording` only with its own words. Passages
// that read exactly alike have one `digest`, and are labeled in order.
pub data Passage { label: Text, digest: u64, wording: Text, line: Size, food: Text?, key: Text? }

// What one change to the text did. A passage is `carried` to a new label if only the rest of its
// line or its heading changed. The rest of what has `gone` may have been reworded as what has
// `come`.
pub data Edit {
  carried: List<(Passage, Passage)>,
  gone: List<Passage>,
  come: List<Passage>,
  after: List<Passage>,
}

pub fn Edit.between(before: [Passage], after: [Passage]) -> Edit {
  (gone, come) = (missing_from(after, before), missing_from(before, after))
  var carried = List<(Passage, Passage)>()
  arrivals = come.group_by(it => it.wording)
  for wording, left in gone.filter(it => it.food is not none).group_by(it => it.wording) {
    arrived = arrivals.get(wording) else continue
    if arrived.size != left.size { continue }
    for i, passage in left { carried.push((passage, arrived[i])) }
  }

  Edit {
    gone: missing_from(carried.map(it => it.0), gone),
    come: missing_from(carried.map(it => it.1), come),
    carried,
    after: after.list(),
  }
}

fn missing_from(others: [Passage], passages: [Passage]) -> List<Passage> {
  labels = Set.of(others.map(it => it.label))
  passages.filter(it => not labels.has(it.label))
}

// What has become of one entry of this `food`. `now` has the labels of what it is now, even if
// that's no food. Each label that the food has had is either its `own` or one of the `others`, and
// is remembered, so that text can be taken out and put back. Own labels have the same number if the
// entry was split between them.
//
// Say that the text is two lines of mince, A and B, and the trail is A's. trails.tests has this.
//
//   The edit                      The text   now   own          others
//   (the trail is begun)          A, B       A     A: 1         B
//   A is reworded as C            C, B       C     A: 1, C: 2   B
//   C is cut                      B                A: 1, C: 2   B
//   C is pasted back, below B     B, C       C     A: 1, C: 2   B
//   A line like A is added        B, C, A    C     C: 2         B, A
pub data Trail is Json {
  food: Text,
  now: Set<Text> = Set(),
  own: Map<Text, Int> = Map(),
  others: Set<Text> = Set(),
}

pub fn Trail.begun(food: Text, passages: [Passage], is_own: fn(Passage) -> Bool) -> Trail {
  var trail = Trail { food, now: Set.of(passages.filter(it => is_own(it)).map(it => it.label)) }
  trail.remember(passages)
  trail
}

// If it `takes_new_lines`, a line that's added while the entry is missing is taken for it.
pub fn Trail.follow(edit self, change: Edit, takes_new_lines: Bool) {
  has_lost_twin = @has_lost_twin(change)
  @now = Set.of(@became(change).map(it => it.label))
  if @is_among(change.after) {
    if not has_lost_twin {
      @disown_lookalikes(change.come + change.carried.map(it => it.1))
    }
  } else if takes_new_lines {
    @take_up_added(change)
  }

  @take_up_restored(change)
  @remember(change.after)
}

// Of two that read exactly alike, either may have been the one that changed.
fn Trail.has_lost_twin(self, change: Edit) -> Bool {
  change.gone.any(it => change.after.any(twin => twin.digest == it.digest and @now.has(twin.label)))
}

// If another entry of the food has gone too, there's no telling which of them was reworded.
fn Trail.became(self, change: Edit) -> List<Passage> {
  (own, others) =
    (change.gone.filter(it => @now.has(it.label)), change.gone.filter(it => not @now.has(it.label)))
  is_reworded = not own.is_empty() and others.all(it => it.food != @food)
  change.after.filter(it => @now.has(it.label))
    + change.carried.filter(it => @now.has(it.0.label)).map(it => it.1)
    + if is_reworded { change.come } else { [] }
}

// It isn't while it's been cut, reads as no food or reads as another entry once did.
fn Trail.is_among(self, passages: [Passage]) -> Bool {
  passages.any(it => @now.has(it.label) and it.food == @food and not @others.has(it.label))
}

// That's only for an edit that adds and nothing else, and leaves the entry in none of its wordings.
fn Trail.take_up_added(edit self, change: Edit) {
  if change.gone.is_empty() and not change.after.any(it => @own.has(it.label)) {
    @now.extend(change.come.map(it => it.label).filter(label => not @others.has(label)))
  }
}

// A line that's being typed in may read like the entry for a moment, without being put back.
fn Trail.take_up_restored(edit self, change: Edit) {
  if change.gone.is_empty() or change.come.any(it => it.line != change.come[0].line) {
    @now.extend(change.come.map(it => it.label).filter(label => @own.has(label)))
  }
}

// The number of the wording that the entry has now.
fn Trail.number(self) -> Int? { @now.filter_map(label => @own.get(label)).first() }

// While the entry is on its own line, a passage that reads as it once did is another's.
fn Trail.disown_lookalikes(edit self, passages: [Passage]) {
  for passage in passages {
    if not @now.has(passage.label) and @own.get(passage.label) is some(own) and own != @number() {
      @own.swap_remove(passage.label)
    }
  }
}

// Each label of the food that's new becomes its own or another's.
fn Trail.remember(edit self, passages: [Passage]) {
  number = @number() else (@own.values().max() else 0) + 1
  for passage in passages {
    if passage.food != @food or @own.has(passage.label) or @others.has(passage.label) { continue }
    if @now.has(passage.label) { @own[passage.label] = number } else { @others.add(passage.label) }
  }

  if @number() is not none { @now.retain(label => @own.has(label)) }
}
