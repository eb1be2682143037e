// Tells whether two names are near enough to ask if they mean the same food.
import ../reading/words { split }
import ./pairing { core }

// They are if they end in the same word, as "Vidalia onions" and "onions" do, or if one is the
// other with a word added or a letter wrong.
pub fn are_alike(first: Str, second: Str) -> Bool {
  (these, those) = (stems(first), stems(second))
  if these.is_empty() or those.is_empty() { return false }
  these.last() == those.last() or is_within(these, those) or is_within(those, these)
}

fn stems(name: Str) -> List<Text> {
  split(name).map(word => core([word])).filter(stem => not stem.is_empty())
}

fn is_within(fewer: [Text], more: [Text]) -> Bool {
  fewer.all(word => more.any(other => word == other or is_typo(word, other)))
}

// Short words are left alone, since beef and beet are both food.
fn is_typo(first: [u8], second: [u8]) -> Bool {
  if min(first.size, second.size) < 5 { return false }
  start = first.common_prefix(second).size
  end = first[start..].common_suffix(second[start..]).size
  (these, those) = (first[start..first.size - end], second[start..second.size - end])
  is_transposed = these.size == 2 and these.reversed() == those
  max(these.size, those.size) <= 1 or is_transposed
}

expect are_alike("Vidalia onions", "onions") and are_alike("pasta shells", "pasta")
expect are_alike("spinnach", "spinach") and are_alike("mozzarlela", "mozzarella")
expect not are_alike("beets", "beef") and not are_alike("red wine", "red onions")
