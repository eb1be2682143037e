// Edits the kitchen's text at random, beside a plain list that knows which line is which.
import ../rules/amounts { Amount }
import ./following { read_week_on }
import ./freezing { freeze }
import ./helpers {
  begun, cooked, date_on, shopped, sunday, takes_on, thawed, to_freeze_on, week_of,
}
import ./supply { Supply }
import ./week { Answer }

const names: List<Str> = ["1 lb ground beef", "1 lb mince"]

// No two lines ever have the same one of these, and none of them changes an entry's key.
const endings: List<Str> = [
  "", ", bought Sat", ", Aldi", ", bought 2/27", " (bought today)", ", Costco", ", got Fri",
  ", bought Feb 26", ", bought yesterday", ", Lidl", ", packed Sun",
]

type Row = Int where 0 <= it < 4
type Name = Int where 0 <= it < 2

type Step =
  | add(Row, Name)
  | change(Row, Name)
  | delete(Row)
  | move(Row, Row)
  | freeze(Row)
  | answer(Row)

// A step is made at once, or else a few letters at a time.
type Steps = List<(Step, Bool)> where it.size <= 8

// An answer is for the line as it was then named. It `may_inherit` if it was added after a frozen
// line was deleted.
data Line {
  name: Name,
  ending: Int,
  answers: [Amount?; 2] = [none, none],
  is_frozen: Bool = false,
  may_inherit: Bool = false,
}

fn Line.text(self) -> Text { "{names[@name]}{endings[@ending]}" }

data Pad { week: Week, lines: List<Line>, next_ending: Int, has_lost_freezing: Bool = false }

// There are three like lines, and the first is frozen or answered.
fn Pad.begun(first: Row) -> Pad {
  lines = List.filled_by(3, at => Line { name: 0, ending: (at + first) % 3 })
  var pad = Pad { week: begun("1 bag rice", []), lines, next_ending: 2 }
  pad.show(pad.texts())
  pad.take_step(if first % 2 == 0 { :freeze(0) } else { :answer(0) }, false)
  pad
}

// The first line is rice, so the kitchen is never empty.
fn Pad.show(edit self, lines: [Text]) {
  write_kitchen(edit @week, "1 bag rice\n{lines.join("\n")}", Calendar { today: sunday })
}

fn Pad.texts(self) -> List<Text> { @lines.map(it => it.text()) }

// Takes the line from `before` to `after`, by deleting back to where they differ and typing on.
fn Pad.retype(edit self, row: Int, before: Str, after: Str) {
  var texts = @texts()
  same = before.bytes.common_prefix(after.bytes).size
  for (text, ends) in [(before, stops(same, before).reversed()), (after, stops(same, after))] {
    for end in ends {
      texts[row] = text.first_bytes(end)
      @show(texts)
    }
  }
}

// Typing stops in the middle of each word, and at its end.
fn stops(start: Int, text: Str) -> List<Int> {
  List
    .filled_by(text.size - start, at => start + at)
    .filter(at => at == start or text[at] is ' ' | ',' or (at > 1 and text[at - 2] == ' '))
}

fn Pad.supplies_on(self, row: Int) -> List<Supply> {
  read_week_on(@week, @week.day_of(0)).supplies
    .filter(it => it.item.line == row + 1 and it.food.id == "ground beef")
}

fn Pad.take_step(edit self, step: Step, is_typed: Bool) {
  (count, ending) = (@lines.size, copy @next_ending)
  @next_ending += 1
  match step {
    :add(row, name) => {
      at = min(row, count)
      @lines.insert(at, Line { name, ending, may_inherit: @has_lost_freezing })
      if is_typed { @retype(at, "", @lines[at].text()) }
    }
    :change(row, name) if row < count => {
      before = @lines[row].text()
      (@lines[row].name, @lines[row].ending) = (name, ending)
      if is_typed { @retype(row, before, @lines[row].text()) }
    }
    :delete(row) if row < count => {
      if is_typed { @retype(row, @lines[row].text(), "") }
      @has_lost_freezing = @lines.remove(row).is_frozen or @has_lost_freezing
    }
    :move(from, to) if max(from, to) < count => {
      line = @lines.remove(from)
      if is_typed { @show(@texts()) }
      @lines.insert(to, line)
    }
    :freeze(row) if row < count and not @lines[row].may_inherit => {
      freeze(edit @week, @supplies_on(row)[0].item.key, @week.day_of(0))
      @lines[row].is_frozen = true
    }
    :answer(row) if row < count and not @lines[row].may_inherit => {
      // Each answer can be told from the others, and all of them are 1 lb.
      amount = if ending % 2 == 0 { Amount.whole(1, :pound) } else { Amount.whole(16, :ounce) }
      @week.answers[@supplies_on(row)[0].item.key] = Answer { amount, is_exact: true }
      @lines[row].answers[@lines[row].name] = amount
    }
    else => {}
  }

  @show(@texts())
}

test "a freezing or an answer stays with its own line, however the lines are edited" (
  first: Row,
  steps: Steps,
) {
  var pad = Pad.begun(first)
  for (step, is_typed) in steps {
    pad.take_step(step, is_typed)
    for row, line in pad.lines {
      if line.may_inherit { continue }
      supplies = pad.supplies_on(row)
      expect supplies.any(it => it.item.is_frozen) == line.is_frozen
      expect pad.week.answers.get(supplies[0].item.key)?.amount == line.answers[line.name]
    }
  }
}

// The text from `from` to `to` is taken out, and put back. Each is done at once, or else a few
// letters at a time. With none, that's the text's start or end.
data Cut { from: u8?, to: u8?, is_backspaced: Bool, is_retyped: Bool }

type Cuts = List<Cut> where it.size <= 3

test "after the shopping, taking text out and putting it back leaves the plan as it was" (
  first: Row,
  steps: Steps,
  cuts: Cuts,
) {
  var pad = Pad.begun(first)
  for (step, is_typed) in steps { pad.take_step(step, is_typed) }

  (text, day) = (copy pad.week.kitchen, pad.week.day_of(3))
  wednesday = Calendar { today: date_on(3) }
  before = read_week_on(pad.week, day)
  for cut in cuts {
    from = Int(cut.from else 0) % (text.size + 1)
    to = max(from, text.size - Int(cut.to else 0) % (text.size + 1))
    ends = stops(from, text.first_bytes(to))
    out = if cut.is_backspaced { ends.reversed() } else { [] }
    back = if cut.is_retyped { ends } else { [] }
    for end in out + [from] + back + [to] {
      write_kitchen(edit pad.week, "{text.first_bytes(end)}{text[to..]}", wednesday)
    }

    expect read_week_on(pad.week, day) == before
  }
}

// The kitchen's text becomes each of these in turn.
fn rewritten(take week: Week, texts: [Str]) -> Week {
  for text in texts { write_kitchen(edit week, text, Calendar { today: sunday }) }

  week
}

// "B" stands for a pound of ground beef.
fn spelled_out(text: Str) -> Text { "1 bag rice\n{text.replace("B", "1 lb ground beef")}" }

fn with_first_frozen(kitchen: Str) -> Week {
  var week = begun(spelled_out(kitchen), [])
  freeze(edit week, to_freeze_on(week, 0)[0], week.day_of(0))
  week
}

// Whether each entry of beef has had some frozen by "Freeze it".
fn frozen_entries(week: Week) -> List<Bool> {
  supplies = read_week_on(week, week.day_of(0)).supplies.filter(it => it.food.id == "ground beef")
  supplies
    .filter(it => it.is_listed())
    .map(entry => supplies.any(it => it.parent()?.key == entry.item.key))
}

// What will spoil first is frozen, and then the text goes through the edits after each ">".
fn frozen_after(edits: Str) -> List<Bool> {
  texts = edits.split('>').list().map(it => "{it.trim()}")
  var week = with_first_frozen(texts[0])
  for text in texts[1..] { week = rewritten(week, [spelled_out(text)]) }

  frozen_entries(week)
}

test frozen_after {
  // Two entries on one line, and two lines that only their headings tell apart.
  "B bought Sat, B > B"                                     => [false]
  "B bought Sat, B > B, B bought Sat"                       => [false, true]
  "B bought Sat, B > B bought Sat, B by T > B bought Sat, B by Tue > B by Tue" => [false]
  "bought Sat:\nB\n\nB > B"                                 => [false]

  // A line that was added since, or changed since, was already there.
  "B > B\nB, by Wed > B, by Wed"                            => [false]
  "B, by Mon\nB > B > B, by Wed"                            => [false]
  "B > B, by Wed > B, by Wed\nB"                            => [true, false]
  "B > B, by Wed > B, by Wed\nB > B"                        => [false]
  "B, by Mon\nB > > B, by Mon\nB\nB, by Wed > B\nB, by Wed" => [false, false]

  // It follows its own line, even into two, and may be taken up by one that's added later.
  "B, by Mon\nB > B, by Wed\nB"                             => [true, false]
  "B, by Mon\nB > B, by Mon\nB\n6 eggs > Use by Monday:\nB, by Mon\nB" => [true, false]
  "2 lb mince > B, by Mon\nB, by Tue > B, by Mon > B, by Mon\nB, by Tue" => [true, true]
  "B, by Mon\nB > B > B\nB, by Thu"                         => [false, true]

  // If both change at once, neither is taken for it.
  "B, by Mon\nB > B, by Wed\nB, by Thu"                     => [false, false]
}

fn answered_first(kitchen: Str) -> Week {
  var week = week_of(kitchen, [])
  key = read_week_on(week, week.day_of(0)).supplies[0].item.key
  week.answers[key] = Answer { amount: Amount.whole(8, :ounce), is_exact: true }
  week
}

fn have_amounts(week: Week) -> List<Bool> {
  read_week_on(week, week.day_of(0)).supplies.map(it => it.amount is not none)
}

test "an answer outlasts a change to another food on its line, and no later line takes it" {
  week = rewritten(answered_first("some ham, some eggs"), ["some milk, some ham"])
  expect have_amounts(week) == [false, true]
  expect have_amounts(rewritten(week, ["some milk", "some milk\nsome ham, bought Sat"]))
    == [false, false]
}

test "an answer stays put when its line's day of buying comes to be believed" {
  var week = answered_first("some ham, bought Feb 28\nsome ham")
  week.calendar.today = date_on(-2)
  keep_keys(edit week, week.day_of(0))
  expect have_amounts(shopped(week, [])) == [true, false]
}

test "what was cooked or thawed stays with its own line when the lines are moved" {
  (older, newer) = ("1 lb mince, bought Sat", "1 lb mince")
  eaten = cooked(begun("{older}\n{newer}", ["1 lb mince"]), 1, 1)
  expect takes_on(rewritten(eaten, ["{newer}\n{older}"]), 1) == takes_on(eaten, 1)

  week = thawed(begun("Freezer\n{older}\n{newer}", ["", "1 lb mince"]), 1)
  moved = read_week_on(rewritten(week, ["Freezer\n{newer}\n{older}"]), week.day_of(1))
  expect moved.supplies.filter(it => it.is_thawed_part()).map(it => it.item.line) == [2]
}

test "a freezing whose line was changed in a week with no trails stays with that line" {
  week = Week { ..with_first_frozen("B, by Mon\nB"), kitchen: spelled_out("B, by Wed\nB") }
  expect frozen_entries(week) == [true, false]
  expect frozen_entries(rewritten(week, [spelled_out("B\nB, by Thu")])) == [false, true]
}
