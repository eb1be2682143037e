// Tells which foods an entry names, and which of them are frozen.
import ./entries { Entry }
import ./mentions { Mention, read_mentions, without_brackets }
import ./places { without_idle_freezers }
import ./remarks { without_chatter }

// Of foods that are joined by "and", each goes by its `own` part of the entry's words.
pub data EntryFood { mention: Mention, own: List<Text>, is_frozen: Bool }

pub fn foods_of(entry: Entry) -> List<EntryFood> {
  plain = without_chatter(entry.words)
  var mentions = read_mentions(plain)
  parts = own_parts(entry.words, mentions)
  frozen = parts.map(own => is_frozen(own, entry))

  // Peas in the freezer are frozen peas, which is another food.
  if frozen.last() == true { mentions = read_mentions(plain + ["frozen"]) }

  var foods = List<EntryFood>()
  for mention in take mentions {
    at = foods.size
    foods.push(EntryFood {
      mention,
      own: parts.get(at) else entry.words,
      is_frozen: frozen.get(at) == true,
    })
  }

  foods
}

fn own_parts(words: [Text], mentions: [Mention]) -> List<List<Text>> {
  if mentions.size == 1 { return [words.list()] }

  var found = List<List<Text>>(), parts = words.split_where(word => word == "and")
  for mention in mentions {
    at = parts.find_where(part => {
      read_mentions(without_chatter(part)).any(it => it.name == mention.name)
    })

    found.push(if at is some(own) { parts[own].list() } else { [] })
    if at is some(own) { parts.remove_range(0, own + 1) }
  }

  found
}

fn is_frozen(own: [Text], entry: Entry) -> Bool {
  is_in_freezer = entry.hints.has(:under_freezer)
    or without_idle_freezers(own).has("freezer")
    or is_all_in_freezer(without_idle_freezers(entry.words))
  is_said = (is_in_freezer and not entry.hints.has(:elsewhere)) or own.has("frozen")
  is_said and not entry.hints.has(:not_frozen)
}

// A "freezer" before all of an entry's foods, or after them, goes for each.
fn is_all_in_freezer(words: [Text]) -> Bool {
  at = words.find("freezer") else return false
  last_part = words[(words.find_last_where(word => word == "and") else 0)..]
  read_mentions(without_chatter(words[..at])).is_empty()
    or without_brackets(last_part).has("freezer")
}
