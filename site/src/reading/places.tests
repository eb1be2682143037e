// Which of the foods on one line are frozen.
import ./helpers { timeframe }
import ./kitchen { read_kitchen }

type Sample = chicken | salmon | ham | spinach | peas
type Samples = List<(Sample, Marking)> where 1 <= it.size <= 4

table Marking | before: Str | after: Str   | is_frozen: Bool {
  unmarked    | ""          | ""           | false
  named       | "frozen "   | ""           | true
  bracketed   | ""          | " (frozen)"  | true
  placed      | ""          | " (freezer)" | true
}

table Heading | text: Str  | is_freezer: Bool {
  fridge      | "Fridge:"  | false
  freezer     | "Freezer:" | true
  frozen      | "Frozen:"  | true
  pantry      | "Pantry:"  | false
}

type Sections = List<(Heading, Samples)> where 1 <= it.size <= 3

fn frozen_in(text: Str) -> List<Bool> {
  read_kitchen(text, timeframe).items.map(it => it.is_frozen)
}

fn listed(samples: Samples, joiner: Str) -> Text {
  samples.map(((food, marking)) => "1 lb {marking.before}{food.name}{marking.after}").join(joiner)
}

test "a food on a line with others is frozen just if it or its heading says so" (
  sections: Sections,
) {
  expected = sections.flat_map(((heading, samples)) => {
    samples.map(it => heading.is_freezer or it.1.is_frozen)
  })

  for (joiner, stop) in [(", ", "; "), (" and ", ". ")] {
    line = sections.map(((heading, samples)) => "{heading.text} {listed(samples, joiner)}")
    expect frozen_in(line.join(stop)) == expected
  }
}

test "the freezer at either end of a list goes for all of it" {
  expect frozen_in("chicken and salmon in the freezer") == [true, true]
  expect frozen_in("in the freezer we have chicken and salmon") == [true, true]
  expect frozen_in("chicken in the freezer and salmon") == [true, false]
}

// These are README.md's.
const places: List<Str> = [
  "fridge", "refrigerator", "freezer", "frozen", "cupboard", "pantry", "larder", "cabinet",
  "counter", "spices", "drawer", "shelf", "door", "crisper", "garage", "basement", "cellar",
]

test "a line that's just two places is read as it would be with a colon" {
  var headings: List<Text> = ["Chest freezer", "Meat drawer", "- MEAT DRAWER"]
  for first in places {
    for second in places {
      headings.extend(["{first} {second}", "{first} ({second})", "{first} and {second}"])
    }
  }

  for heading in headings {
    for before in ["Fridge\nmilk", "Freezer\npeas"] {
      expect read_kitchen("{before}\n{heading}\nham", timeframe)
        == read_kitchen("{before}\n{heading}:\nham", timeframe)
    }
  }
}

// Ways to mention the freezer. Only some of them say that the food is in it.
table Aside      | text: Str                         | is_in_it: Bool {
  out_of_it      | "from the freezer"                | false
  terse          | "from freezer"                    | false
  which_one      | "from the garage freezer"         | false
  whose          | "from Mom's freezer"              | false
  meant_for_it   | "for the freezer"                 | false
  bagged         | "in a freezer bag"                | false
  in_bags        | "in freezer-bags"                 | false
  in_it          | "in the freezer"                  | true
  just_the_place | "(freezer)"                       | true
  from_a_shop    | "from Costco in the freezer"      | true
  for_a_dinner   | "for tacos (freezer)"             | true
  bagged_in_it   | "in a freezer bag in the freezer" | true
}

test "food is in the freezer just if its heading or its own words put it there" (
  heading: Heading,
  foods: (Sample, Sample),
  asides: (Aside, Aside),
) {
  (one, other) = ("1 lb {foods.0.name}", "1 lb {foods.1.name}")
  is_frozen = heading.is_freezer or asides.0.is_in_it
  for line in ["{one} {asides.0.text}", "{one} ({asides.0.text})"] {
    expect frozen_in("{heading.text}\n{line}") == [is_frozen]
  }

  // After a comma, an unknown word is listed as a food of its own, and the place is that one's.
  has_name = asides.0 is :whose | :in_bags | :from_a_shop | :for_a_dinner
  expect frozen_in("{heading.text}\n{one}, {asides.0.text}")
    == if has_name { [heading.is_freezer, is_frozen] } else { [is_frozen] }

  expect frozen_in("{heading.text}\n{one} and {other} {asides.0.text}").last() == is_frozen
  expect frozen_in("{heading.text}\n{one} {asides.0.text}, {other} {asides.1.text}")
    == [is_frozen, heading.is_freezer or asides.1.is_in_it]
  if not is_frozen {
    expect frozen_in("{heading.text}\n{one} and {other} {asides.0.text}") == [false, false]
  }
}

test "an entry that mentions the freezer doesn't begin one for the foods after it" {
  for said in ["From the freezer", "For the freezer", "Freezer bags", "20 freezer bags"] {
    for list in ["Fridge\n{said}\nham", "Fridge\n{said}:\nham", "Fridge: milk; {said}: ham"] {
      expect not frozen_in(list).has(true)
    }
  }

  expect frozen_in("Freezer\n2 freezer bags\nham") == [true]
  expect frozen_in("Fridge: ham from the deli. Freezer: salmon") == [false, true]
}
