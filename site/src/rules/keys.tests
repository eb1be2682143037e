import ../foods/catalog

test "keys have the form that saved weeks have them in" {
  expect of_entry(entry_stem("ham", "8 oz ham", 20880, false), 0) == "ham: 8 oz ham 20880 false #0"
  expect of_entry(entry_stem("?kefir", "kefir", none, true), 2) == "?kefir: kefir 0 true #2"
  expect frozen_when_bought(of_purchase(3)) == "bought 3, frozen"
  expect thawed(frozen_this_week(of_purchase(3), 5), 6, 0) == "bought 3, frozen 5, thawed 6 #0"
}

test "a key comes apart into what it was built from" (number: u8, id: u8, other_id: u8) {
  stem = entry_stem("ham", "1,5 kg ham", none, false)
  expect stem_of(of_entry(stem, number)) == stem
  for (root, is_bought) in [(of_entry(stem, number), false), (of_purchase(number), true)] {
    frozen = frozen_this_week(root, id)
    for key in [root, frozen, thawed(frozen, other_id, 0)] {
      expect root_of(key) == root and is_of_purchase(key) == is_bought
      expect is_frozen_by(key, other_id) == (key == frozen and id == other_id)
    }
  }
}

test "no known food's entry is taken for a purchase" {
  expect not catalog.entries.any(it => is_of_purchase(entry_stem(it.food.id, "", none, false)))
}
