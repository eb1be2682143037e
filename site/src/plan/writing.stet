// Changes the kitchen's text, and keeps what's been answered or recorded with its own lines.
import ../reading/days { Calendar }
import ../reading/kitchen { Kitchen, read_kitchen }
import ../reading/phrases { Timeframe }
import ../rules/keys
import ../rules/ledger { Day }
import ./lasting_keys { passages_of, with_lasting_keys }
import ./record { Freezing, Taking }
import ./trails { Edit, Passage, Trail }
import ./week { Week }

// A list that's begun afresh counts its days from `today`, and old answers don't apply to it.
pub fn write_kitchen(edit week: Week, text: Str, today: Calendar) {
  if not week.has_list() {
    week.calendar = today
    week.answers.clear()
  } else if edit week.record is some(record) {
    record.had_list = true
  }

  in_use = keys_in_use(week)
  if in_use.is_empty() {
    week.kitchen = text
    return week.trails.clear()
  }

  day = today.today.day_number()
  before = passages_in(kitchen_on(day, week), week)
  begin_trails(edit week, in_use, before)
  week.kitchen = text
  listed = kitchen_on(day, week)
  change = Edit.between(before, passages_of(listed, week))
  frozen = Set.of(freezings_in(week).map(it => it.from.entry))
  for key, edit trail in week.trails { trail.follow(change, frozen.has(key)) }

  note_other_lines(edit week, passages_in(listed, week))
}

// So a freezing whose line has been reworded comes out of that line, and no other. `Freezing` says
// why it keeps these as well as its trail.
fn note_other_lines(edit week: Week, passages: [Passage]) {
  edit record = week.record else return
  for edit freezing in record.frozen {
    trail = week.trails.get(freezing.from.entry) else continue
    lines = passages.filter(it => it.food == trail.food or it.food == freezing.from.food.id)
    freezing.other_lines = lines.filter(it => not trail.own.has(it.label)).filter_map(it => it.key)
  }
}

// Like entries are numbered by when they were bought, so their order can change with no edit, once
// that's believed. So a key gets its trail as soon as it's used.
pub fn keep_keys(edit week: Week, today: Day) {
  in_use = keys_in_use(week)
  if in_use.any(key => not week.trails.has(key)) {
    begin_trails(edit week, in_use, passages_in(kitchen_on(today, week), week))
  }
}

// The keys of the listed entries that were answered, or that food was cooked, frozen or thawed
// from.
fn keys_in_use(week: Week) -> Set<Text> {
  var in_use = Set.of(week.answers.keys())
  record = week.record else return in_use
  cooked =
    record.marks.values().flat_map(mark => if mark is :cooked(takings) { takings } else { [] })
  for taking in cooked + record.frozen.map(it => it.from) + record.thawed.flat_map(it => it.from) {
    if not keys.is_of_purchase(taking.entry) { in_use.add(keys.root_of(taking.entry)) }
  }

  in_use
}

fn freezings_in(week: Week) -> List<Freezing> { week.record?.frozen else [] }

fn kitchen_on(today: Day, week: Week) -> Kitchen {
  now: Day? = if week.record is none { none } else { today }
  read_kitchen(week.kitchen, Timeframe { calendar: week.calendar, now })
}

fn passages_in(kitchen: Kitchen, week: Week) -> List<Passage> {
  passages_of(with_lasting_keys(kitchen, week), week)
}

// Afterwards there's a trail for each key that's `in_use`, and for no other.
fn begin_trails(edit week: Week, in_use: Set<Text>, passages: [Passage]) {
  week.trails.retain((key, _) => in_use.has(key))
  for key in in_use {
    food = passages.first_where(it => it.key == key)?.food
    if edit week.trails.get(key) is some(trail) {
      // It may have been corrected to another food.
      trail.food = food else trail.food
    } else if food is none
        and freezings_in(week).first_where(it => it.from.entry == key) is some(stray) {
      // Its line was changed before there were trails.
      week.trails[key] = Trail.begun(stray.from.food.id, passages, passage => {
        passage.food == stray.from.food.id
          and not stray.other_lines.any(other => other == passage.key)
      })
    } else {
      week.trails[key] = Trail.begun(food else "", passages, passage => passage.key == key)
    }
  }
}
