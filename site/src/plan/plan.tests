// A cook who knows nothing of ledgers buys just what the list's words say, does just what the
// reminders say, and has to get every dinner on the table from food that's in date.
import ../rules/amounts { whole }
import ../rules/measures { Measures }
import ./helpers { week_of }
import ./inputs { read_week }
import ./progress { Progress }
import ./week { Night, Week }

// The figures are written out here, and not taken from foods.txt. `package` is in the unit. It's 0
// if the page doesn't know it, as it doesn't for spinach once its measures have been cleared.
table Sample | food: Str        | unit: Str | package: Int | keeps: Int {
  thighs     | "chicken thighs" | "oz"      | 24           | 2
  chickens   | "whole chickens" | ""        | 1            | 2
  steak      | "steak"          | "lb"      | 1            | 3
  baguettes  | "baguettes"      | ""        | 1            | 2
  avocados   | "avocados"       | ""        | 1            | 4
  eggs       | "eggs"           | ""        | 12           | 28
  spinach    | "spinach"        | "cups"    | 0            | 5
  lamb       | "lamb shoulder"  | "lb"      | 0            | 2
  wings      | "chicken wings"  | ""        | 1            | 2
  tuna       | "fresh tuna"     | "oz"      | 12           | 2
  sumac      | "sumac"          | "cups"    | 0            | 7
}

type Count = Int where 1 <= it <= 15
type Place = fridge(last_night: Night) | freezer
type Entries = List<(Count, Place)> where it.size <= 4
type Lines = List<(Count, Night)> where it.size <= 8

data Tub { size: Int, last_night: Int }

// `thawing` has what has come out of the freezer for each night.
data Home { fridge: List<Tub> = [], freezer: Int = 0, thawing: List<Int> = List.filled(7, 0) }

// Takes the oldest that's in date first, and returns how much it couldn't find.
fn Home.take_from_fridge(edit self, size: Int, night: Int) -> Int {
  var missing = size
  @fridge.sort_by(tub => tub.last_night)
  for edit tub in @fridge {
    taken = if night <= tub.last_night { min(missing, tub.size) } else { 0 }
    tub.size -= taken
    missing -= taken
  }

  missing
}

fn week_with(sample: Sample, entries: Entries, lines: Lines) -> Week {
  kitchen = entries.map(((count, place)) => match place {
    :fridge(last) => "{count} {sample.unit} {sample.food}, expires in {last} days"
    :freezer => "{count} {sample.unit} {sample.food} (frozen)"
  })

  var week = week_of(kitchen.join("\n"), [])
  week.measures["spinach"] = Measures {}
  for (count, night) in lines {
    week.dinners[night].ingredients.add("{count} {sample.unit} {sample.food}\n")
  }

  week
}

// Reads "2 packages (1½ lb each)", "3" or "1 package (at least 4 cups)".
fn size_in(row: Str, sample: Sample) -> Int {
  words = row.words().list()
  number = if sample.package == 0 { words[4] } else { words[0] }
  (number.to_int() else panic("no number in {row}")) * max(1, sample.package)
}

fn cook(sample: Sample, entries: Entries, lines: Lines) {
  week = week_with(sample, entries, lines)
  plan = Plan(read_week(week))
  var home = Home {}
  for (count, place) in entries {
    match place {
      :fridge(last_night) => home.fridge.push(Tub { size: count, last_night })
      :freezer => home.freezer += count
    }
  }

  for night in 0..7 {
    chores = plan.reminders.filter(it => it.day == week.day_of(night))
    var bought = 0
    for row in plan.purchases.filter(it => it.day == week.day_of(night)) {
      expect night == 0 or chores.any(it => it.chore == :buy)
      bought += size_in(row.describe(), sample)
    }

    // What goes in the freezer isn't frozen until the next day.
    var freezing = 0
    for it in chores.filter(it => it.chore != :buy) {
      size = (it.amount else panic("no amount")).parts / whole
      if it.chore == :freeze {
        expect it.night > sample.keeps
        freezing += size
      } else {
        expect if it.chore == :thaw { night < it.night } else { night == it.night }

        // It may be in small packages, which thaw in a day.
        expect it.night - night <= 1 + sample.keeps
        home.freezer -= size
        home.thawing[it.night] += size
      }
    }

    expect freezing <= bought and home.freezer >= 0
    home.freezer += freezing
    home.fridge.push(Tub { size: bought - freezing, last_night: night + sample.keeps })

    var wanted = lines.filter(it => it.1 == night).sum(it => Int(it.0)) - home.thawing[night]
    expect wanted >= 0
    wanted = home.take_from_fridge(wanted, night)

    // Vegetables go straight from the freezer to the pan.
    if sample is :avocados | :spinach and wanted <= home.freezer {
      home.freezer -= wanted
      wanted = 0
    }

    expect wanted == 0
  }
}

test "a cook who follows the list and the reminders has every dinner in date" (
  sample: Sample,
  entries: Entries,
  lines: Lines,
) {
  cook(sample, entries, lines)
}

test "a cook who follows the plan has a single large dinner in date, whichever night it's on" {
  (sample, count, night) = (Sample.all[each(0..11)], each(1, 3, 9, 15), each(0..7))
  cook(sample, [], [(count, night)])
}

test "a later day takes the shopping day's place, and the dinners keep their dates" {
  week = week_of("", ["1 cup rice", "", "1 lb ground beef", "", "1 lb ground beef\n1 avocado"])
  inputs = read_week(week)
  plan =
    Plan(Inputs { ..inputs, progress: Progress { ..inputs.progress, buy_day: week.day_of(2) } })
  expect plan.purchases.map(it => (it.food.name, it.count, it.day))
    == [("avocados", 1, week.day_of(2)), ("ground beef", 2, week.day_of(2))]
  expect plan.reminders.map(it => (it.chore, it.day, it.night))
    == [(:freeze, week.day_of(2), 5), (:thaw, week.day_of(4), 5)]
}
