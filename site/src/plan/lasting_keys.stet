// Keeps an entry's key on its own line while the kitchen's text is edited. Entries that are worded
// alike are numbered in order, so otherwise deleting one would hand its key to the next.
import siphash
import ../reading/kitchen { Kitchen }
import ../rules/keys
import ./lookup { meant_by }
import ./trails { Passage }
import ./week { Week }

// A trail's key goes to its own entry, unless that's now worded as another key, and to no other.
pub fn with_lasting_keys(take kitchen: Kitchen, week: Week) -> Kitchen {
  if week.trails.is_empty() { return kitchen }
  passages = passages_of(kitchen, week)
  places = Map.of(List.filled_by(kitchen.items.size, at => at), at => (passages[at].label, at))

  var kept = Map<Int, Text>()
  for key in week.trails.keys().reversed() {
    own = week.trails[key].own.filter_map((label, _) => places.get(label))
    at = own.first_where(
      at => not kept.has(at) and keys.stem_of(kitchen.items[at].key) == keys.stem_of(key)
    ) else continue
    kept[at] = key
  }

  var taken = Set.of(week.trails.keys() + kitchen.items.map(it => it.key))
  for at, edit item in kitchen.items {
    if kept.get(at) is some(key) {
      item.key = key
    } else if week.trails.has(item.key) {
      var number = 0
      while taken.has(item.key) {
        (item.key, number) = (keys.of_entry(keys.stem_of(item.key), number), number + 1)
      }

      taken.add(item.key)
    }
  }

  kitchen
}

// The entries come first, in their own order.
pub fn passages_of(kitchen: Kitchen, week: Week) -> List<Passage> {
  lines = week.kitchen.lines().map(line => digest_of(line.trim()))
  var passages = kitchen.items.map(item => Passage {
    label: "",
    digest: digest_of("{lines[item.line]} {item.wording} {item.heading} {item.is_frozen}"),
    wording: item.wording,
    line: item.line,
    food: meant_by(item.mention, week).id,
    key: item.key,
  })

  for (line, _) in kitchen.left_out {
    passages.push(Passage {
      label: "",
      digest: lines[line],
      wording: "",
      line,
      food: none,
      key: none,
    })
  }

  var counts = Map<u64, Int>()
  for edit passage in passages {
    edit count = counts.get_or_insert(passage.digest, 0)
    passage.label = "{passage.digest} #{count}"
    count += 1
  }

  passages
}

// Labels are saved, and one line may list a whole kitchen. Nothing here is secret.
fn digest_of(text: Str) -> u64 { siphash.siphash([0; 16], text.bytes) }
