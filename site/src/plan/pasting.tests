// Lists as they're pasted from a web page or a notes app.
import ../rules/amounts { Amount }
import ./helpers { week_of }
import ./inputs { read_week }

type Number = Int where 1 <= it <= 30

const lines: List<Str> = [
  "3 onions",
  "1 1/2 lb ground beef",
  "2 (15 oz) cans black beans",
  "a lemon",
  "eggs",
  "freshly cracked pepper",
  "salt and pepper, to taste",
]

fn wanted(recipe: Str) -> List<(Text, Amount?)> {
  read_week(week_of("", [recipe])).wants.map(it => (it.food.name, it.amount))
}

fn held(kitchen: Str) -> List<(Text, Amount?)> {
  read_week(week_of(kitchen, [])).supplies.map(it => (it.food.name, it.amount))
}

test "a number that isn't an amount leaves a line as it was" (number: Number) {
  for line in lines {
    for pasted in [
      "{number}. {line}",
      " {number}) {line}",
      "{line} (${number}.49)",
      "£{number} {line}",
    ] {
      expect wanted(pasted) == wanted(line) and held(pasted) == held(line)
    }

    for remark in [
      " (Note {number})",
      ", cut into {number} pieces",
      ", for {number}",
      " ({number}\")",
    ] {
      expect wanted(line + remark) == wanted(line)
    }
  }
}
