// What the proof of `settle` says about one food at a time.
part of settle

// Each is a measure of this food, and between them they take in all that's wanted.
spec fn are_bases_for(bases: [Unit], food: Food, wants: [Want]) -> Bool {
  (every basis in bases { food.measures.basis_of(basis) == basis }) and every want in wants {
    if want.amount is some(amount) { bases.has(food.measures.basis_of(amount.unit)) }
  }
}

// The basis of the account that an amount goes in.
spec fn home(amount: Amount?, food: Food, bases: [Unit]) -> Unit {
  opaque

  claim bases.size == 0 or bases.has(result)

  first = bases.first() else :gram
  given = amount else return first
  basis = food.measures.basis_of(given.unit)
  if bases.has(basis) { basis } else { first }
}

// How many times an entry is among the supplies that go in one of these homes.
spec fn times_at(
  homes: [Unit],
  supplies: [Supply],
  entry: Supply,
  food: Food,
  bases: [Unit],
) -> Int {
  supplies.count(it => is_same_entry(it, entry) and homes.has(home(it.amount, food, bases)))
}

proof fn homes_add_up(
  homes: [Unit],
  next: Unit,
  supplies: [Supply],
  entry: Supply,
  food: Food,
  bases: [Unit],
) {
  require not homes.has(next)
  claim times_at(homes + [next], supplies, entry, food, bases)
    == times_at(homes, supplies, entry, food, bases)
      + times_at([next], supplies, entry, food, bases)
}

// This is `is_drawn_up_from` for one food, whose entries have been counted.
spec fn is_made_of(
  account: Account,
  food: Food,
  wants: [Want],
  supplies: [Supply],
  progress: Progress,
) -> Bool {
  opaque

  identical(account.food, food)
    and account.keeps_to(progress)
    and (every want in account.all_wants() { wants.count_of(want) > 0 })
    and every held in account.supplies {
      any given in supplies { is_kept(held, given, food, wants) }
    }
}

spec fn is_counted_as(counted: Supply, given: Supply) -> Bool {
  both = given.both else return identical(counted, given)
  identical(counted, Supply { ..given, amount: both.count })
    or identical(counted, Supply { ..given, amount: both.weight })
}

proof fn belongs_to_the_week(
  account: Account,
  food: Food,
  wants: [Want],
  supplies: [Supply],
  counted: [Supply],
  progress: Progress,
) {
  spec wanted = wants.filter(it => it.food.id == food.id)

  require is_listed(food, wants, supplies) and is_made_of(account, food, wanted, counted, progress)
  require every supply in counted {
    any given in supplies { given.food.id == food.id and is_counted_as(supply, given) }
  }

  claim is_drawn_up_from(account, wants, supplies, progress)
}
