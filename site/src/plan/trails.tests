// Each letter is a line of mince, and is its label too.
fn passages_in(text: Str) -> List<Passage> {
  List.filled_by(text.size, line => {
    label: Text = text[line..line + 1]
    Passage { label, digest: text[line], wording: label, line, food: "ground beef", key: none }
  })
}

fn Trail.shown(self) -> (Text, Text, Text) {
  own = @own.map((label, number) => "{label}: {number}")
  (@now.keys().join(", "), own.join(", "), @others.keys().join(", "))
}

test "a trail follows its entry as the example above its type says" {
  var passages = passages_in("AB")
  var trail = Trail.begun("ground beef", passages, it => it.label == "A")
  expect trail.shown() == ("A", "A: 1", "B")
  for (text, now, own, others) in [
    ("CB", "C", "A: 1, C: 2", "B"),
    ("B", "", "A: 1, C: 2", "B"),
    ("BC", "C", "A: 1, C: 2", "B"),
    ("BCA", "C", "C: 2", "B, A"),
  ] {
    trail.follow(Edit.between(passages, passages_in(text)), false)
    passages = passages_in(text)
    expect trail.shown() == (now, own, others)
  }
}
