// Edits the kitchen's text at random, beside a plain list that knows which line is which.
import ../rules/amounts { Amount }
import ./following { read_week_on }
import ./freezing { freeze }
import ./helpers { shopped, sunday, week_of }
import ./inputs { Supply }
import ./week { Answer }

const names: List<Str> = ["1 lb ground beef", "1 lb mince"]

// No two lines ever have the same one of these, and none of them changes an entry's key.
const endings: List<Str> = [
  "", ", bought Sat", ", Aldi", ", bought 2/27", " (bought today)", ", Costco", ", got Fri",
  ", bought Feb 26", ", bought yesterday", ", Lidl", ", packed Sun",
]

type Row = Int where 0 <= it < 4
type Name = Int where 0 <= it < 2

type Step =
  | add(Row, Name)
  | change(Row, Name)
  | delete(Row)
  | move(Row, Row)
  | freeze(Row)
  | answer(Row)

// A step is made at once, or else a few letters at a time.
type Steps = List<(Step, Bool)> where it.size <= 8

// An answer is for the line as it was then named. It `may_inherit` if it was added after a frozen
// line was deleted.
data Line {
  name: Name,
  ending: Int,
  answers: [Amount?; 2] = [none, none],
  is_frozen: Bool = false,
  may_inherit: Bool = false,
}

fn Line.text(self) -> Text { "{names[@name]}{endings[@ending]}" }

data Pad { week: Week, lines: List<Line>, next_ending: Int, has_lost_freezing: Bool = false }

// The first line is rice, so the kitchen is never empty.
fn Pad.show(edit self, lines: [Text]) {
  write_kitchen(edit @week, "1 bag rice\n{lines.join("\n")}", Calendar { today: sunday })
}

fn Pad.texts(self) -> List<Text> { @lines.map(it => it.text()) }

// Takes the line from `before` to `after`, by deleting back to where they differ and typing on.
fn Pad.retype(edit self, row: Int, before: Str, after: Str) {
  var texts = @texts()
  same = before.bytes.common_prefix(after.bytes).size
  for (text, ends) in [(before, stops(same, before).reversed()), (after, stops(same, after))] {
    for end in ends {
      texts[row] = text.first_bytes(end)
      @show(texts)
    }
  }
}

// Typing stops in the middle of each word, and at its end.
fn stops(start: Int, text: Str) -> List<Int> {
  List
    .filled_by(text.size - start, at => start + at)
    .filter(at => at == start or text[at] is ' ' | ',' or (at > 1 and text[at - 2] == ' '))
}

fn Pad.supplies_on(self, row: Int) -> List<Supply> {
  read_week_on(@week, @week.day_of(0)).supplies
    .filter(it => it.item.line == row + 1 and it.food.id == "ground beef")
}

fn Pad.take_step(edit self, step: Step, is_typed: Bool) {
  (count, ending) = (@lines.size, copy @next_ending)
  @next_ending += 1
  match step {
    :add(row, name) => {
      at = min(row, count)
      @lines.insert(at, Line { name, ending, may_inherit: @has_lost_freezing })
      if is_typed { @retype(at, "", @lines[at].text()) }
    }
    :change(row, name) if row < count => {
      before = @lines[row].text()
      (@lines[row].name, @lines[row].ending) = (name, ending)
      if is_typed { @retype(row, before, @lines[row].text()) }
    }
    :delete(row) if row < count => {
      if is_typed { @retype(row, @lines[row].text(), "") }
      @has_lost_freezing = @lines.remove(row).is_frozen or @has_lost_freezing
    }
    :move(from, to) if max(from, to) < count => {
      line = @lines.remove(from)
      if is_typed { @show(@texts()) }
      @lines.insert(to, line)
    }
    :freeze(row) if row < count and not @lines[row].may_inherit => {
      freeze(edit @week, @supplies_on(row)[0].item.key, @week.day_of(0))
      @lines[row].is_frozen = true
    }
    :answer(row) if row < count and not @lines[row].may_inherit => {
      // Each answer can be told from the others, and all of them are 1 lb.
      amount = if ending % 2 == 0 { Amount.whole(1, :pound) } else { Amount.whole(16, :ounce) }
      @week.answers[@supplies_on(row)[0].item.key] = Answer { amount, is_exact: true }
      @lines[row].answers[@lines[row].name] = amount
    }
    else => {}
  }

  @show(@texts())
}

test "a freezing or an answer stays with its own line, however the lines are edited" (
  first: Row,
  steps: Steps,
) {
  lines = List.filled_by(3, at => Line { name: 0, ending: (at + first) % 3 })
  week = shopped(week_of("1 bag rice", []), [])
  var pad = Pad { week, lines, next_ending: 3 }
  pad.show(pad.texts())
  pad.take_step(if first % 2 == 0 { :freeze(0) } else { :answer(0) }, false)
  pad.next_ending = 3
  for (step, is_typed) in steps {
    pad.take_step(step, is_typed)
    for row, line in pad.lines {
      if line.may_inherit { continue }
      supplies = pad.supplies_on(row)
      expect supplies.any(it => it.item.is_frozen) == line.is_frozen
      expect pad.week.answers.get(supplies[0].item.key)?.amount == line.answers[line.name]
    }
  }
}
