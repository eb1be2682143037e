// Shares out a week's wants and supplies among accounts, one for each food and measure. Amounts
// that no known factor connects go in separate accounts, so they're never added or compared.
import ../foods/food { Food }
import ../rules/amounts { Amount, Unit }
import ./account { Account, fits, is_in }
import ./progress { Progress }
import ./supply { Supply }
import ./want { Want }

part proofs/settle

pub fn settle(wants: [Want], supplies: [Supply], progress: Progress) -> List<Account> {
  // No ingredient is lost, repeated or made up. Only water from the tap is left out.
  claim every want: Want {
    if want.food.aisle != :tap { times_wanted(result, want) == wants.count_of(want) }
  }

  // Nor is anything in the kitchen, so no entry can be promised from two accounts.
  claim every entry: Supply { times_held(result, entry) <= times_listed(supplies, entry) }
  claim every entry in supplies {
    if entry.food.aisle != :tap { times_held(result, entry) == times_listed(supplies, entry) }
  }

  claim every account in result { is_drawn_up_from(account, wants, supplies, progress) }

  // A food has one account in each measure, so its supplies are with the dinners that they suit.
  claim every later in 0..result.size {
    every earlier in 0..later { are_apart(result[earlier], result[later]) }
  }

  foods = wants.map(it => it.food) + supplies.map(it => it.food)
  var accounts = List<Account>(), settled = Set<Text>()
  for at, food in foods {
    invariant every done in foods[..at] { done.aisle == :tap or settled.has(done.id) }
    invariant every want: Want {
      times_wanted(accounts, want)
        == if settled.has(want.food.id) { wants.count_of(want) } else { 0 }
    }

    invariant every entry: Supply {
      times_held(accounts, entry)
        == if settled.has(entry.food.id) { times_listed(supplies, entry) } else { 0 }
    }

    invariant every account in accounts { settled.has(account.food.id) }
    invariant every account in accounts { is_drawn_up_from(account, wants, supplies, progress) }
    invariant every later in 0..accounts.size {
      every earlier in 0..later { are_apart(accounts[earlier], accounts[later]) }
    }

    if food.aisle == :tap or settled.has(food.id) { continue }
    settled.add(food.id)
    wanted = wants.filter(it => it.food.id == food.id)
    held = supplies_of(food, supplies, wanted)
    added = settle_food(food, wanted, held, progress)
    prove every account in added { is_drawn_up_from(account, wants, supplies, progress) } by {
      belongs_to_the_week(account, food, wants, supplies, held, progress)
    }

    accounts.append(added)
  }

  accounts
}

spec fn times_wanted(accounts: [Account], want: Want) -> Int {
  accounts.sum(
    account => account.wants.count_of(want)
      + account.unmeasured.count_of(want)
      + account.cooked.count_of(want)
  )
}

spec fn times_held(accounts: [Account], entry: Supply) -> Int {
  accounts.sum(account => times_listed(account.supplies, entry))
}

spec fn times_listed(supplies: [Supply], entry: Supply) -> Int {
  supplies.count(supply => is_same_entry(supply, entry))
}

spec fn is_same_entry(one: Supply, other: Supply) -> Bool {
  one.food.id == other.food.id and identical(one.item, other.item)
}

spec fn are_apart(one: Account, other: Account) -> Bool {
  one.food.id != other.food.id or one.basis != other.basis
}

// The account is for a food as the lists give it, and has only that food's lines.
spec fn is_drawn_up_from(
  account: Account,
  wants: [Want],
  supplies: [Supply],
  progress: Progress,
) -> Bool {
  opaque

  food = account.food
  account.keeps_to(progress)
    and is_listed(food, wants, supplies)
    and (every want in account.all_wants() { want.food.id == food.id })
    and every held in account.supplies {
      held.food.id == food.id and any given in supplies { is_held_as(held, given, food, wants) }
    }
}

spec fn is_listed(food: Food, wants: [Want], supplies: [Supply]) -> Bool {
  (any want in wants { identical(want.food, food) })
    or any supply in supplies { identical(supply.food, food) }
}

// An entry that gives a count and a weight is held as one of those.
spec fn is_held_as(held: Supply, given: Supply, food: Food, wants: [Want]) -> Bool {
  opaque

  both = given.both else return is_kept(held, given, food, wants)
  is_kept(held, Supply { ..given, amount: both.count }, food, wants)
    or is_kept(held, Supply { ..given, amount: both.weight }, food, wants)
}

// A supply keeps its date and its amount, unless no dinner's amount can be compared to that.
spec fn is_kept(held: Supply, given: Supply, food: Food, wants: [Want]) -> Bool {
  opaque

  is_set_aside = identical(held, Supply { ..given, amount: none, may_be_more: true })
  suits_no_dinner = every want in wants {
    if want.food.id == food.id and want.amount is some(wanted) {
      not is_in(food.measures.basis_of(wanted.unit), given.amount, food)
    }
  }

  identical(held, given) or (is_set_aside and suits_no_dinner)
}

// An offer is tried with other wants than the week's, which may change what an entry counts as.
fn supplies_of(food: Food, supplies: [Supply], wanted: [Want]) -> List<Supply> {
  claim every entry: Supply {
    times_listed(result, entry)
      == if entry.food.id == food.id { times_listed(supplies, entry) } else { 0 }
  }

  claim every supply in result {
    any given in supplies { given.food.id == food.id and is_counted_as(supply, given) }
  }

  var counted = List<Supply>()
  for supply in supplies {
    if supply.food.id == food.id { counted.push(supply.counted_for(wanted)) }
  }

  counted
}

fn settle_food(food: Food, wants: [Want], supplies: [Supply], progress: Progress) -> List<Account> {
  claim every want: Want { times_wanted(result, want) == wants.count_of(want) }
  claim every entry: Supply { times_held(result, entry) == times_listed(supplies, entry) }
  claim every account in result { is_made_of(account, food, wants, supplies, progress) }
  claim every later in 0..result.size {
    every earlier in 0..later { result[earlier].basis != result[later].basis }
  }

  bases = bases_in_use(food, wants, supplies)
  var accounts = List<Account>()
  for at, basis in bases {
    invariant accounts.size == at and every i, account in accounts { account.basis == bases[i] }
    invariant every want: Want {
      times_wanted(accounts, want)
        == if bases[..at].has(home(want.amount, food, bases)) { wants.count_of(want) } else { 0 }
    }

    invariant every entry: Supply {
      times_held(accounts, entry) == times_at(bases[..at], supplies, entry, food, bases)
    }

    accounts.push(account_in(basis, bases, food, wants, supplies, progress))
    prove every entry: Supply {
      times_held(accounts, entry) == times_at(bases[..at + 1], supplies, entry, food, bases)
    } by {
      homes_add_up(bases[..at], basis, supplies, entry, food, bases)
    }
  }

  accounts
}

fn account_in(
  basis: Unit,
  bases: [Unit],
  food: Food,
  wants: [Want],
  supplies: [Supply],
  progress: Progress,
) -> Account {
  proved require bases.has(basis) and are_bases_for(bases, food, wants)
  claim result.basis == basis and is_made_of(result, food, wants, supplies, progress)
  claim every want: Want {
    result.wants.count_of(want) + result.unmeasured.count_of(want) + result.cooked.count_of(want)
      == if home(want.amount, food, bases) == basis { wants.count_of(want) } else { 0 }
  }

  claim every entry: Supply {
    times_listed(result.supplies, entry) == times_at([basis], supplies, entry, food, bases)
  }

  wanted = wants.filter(it => home_of(it.amount, food, bases) == basis)
  var held = List<Supply>()
  for at, supply in supplies {
    invariant every kept in held { fits(basis, kept, food) }
    invariant every kept in held {
      any given in supplies { is_kept(kept, given, food, wants) }
    }

    invariant every entry: Supply {
      times_listed(held, entry) == times_at([basis], supplies[..at], entry, food, bases)
    }

    if home_of(supply.amount, food, bases) != basis { continue }
    seen = as_seen_from(basis, supply, food)
    prove is_kept(seen, supply, food, wants)
    held.push(seen)
  }

  Account(food, basis, wanted, held, progress)
}

// The dinners decide which accounts there are. The first takes whatever fits in no other.
fn bases_in_use(food: Food, wants: [Want], supplies: [Supply]) -> List<Unit> {
  claim result.size > 0
  claim are_bases_for(result, food, wants)
  claim every later in 0..result.size {
    every earlier in 0..later { result[earlier] != result[later] }
  }

  var amounts = wants.filter_map(want => want.amount)
  if amounts.is_empty() {
    amounts = supplies.filter_map(it => it.amount).filter(it => it.parts > 0).first_items(1).list()
  }

  if amounts.is_empty() { amounts = [Amount.whole(1, :package)] }

  prove every want in wants {
    if want.amount is some(amount) { amounts.has(amount) }
  }

  var bases = List<Unit>()
  for amount in amounts {
    invariant every basis in bases { food.measures.basis_of(basis) == basis }

    basis = food.measures.measure(amount).basis
    if not bases.has(basis) { bases.push(basis) }
  }

  bases
}

fn home_of(amount: Amount?, food: Food, bases: [Unit]) -> Unit {
  claim result == home(amount, food, bases)

  basis = amount.map(it => food.measures.measure(it).basis) else bases[0]
  if bases.has(basis) { basis } else { bases[0] }
}

// With no factor, 200 g in the kitchen is an unknown number of spoonfuls.
fn as_seen_from(basis: Unit, take supply: Supply, food: Food) -> Supply {
  amount = supply.amount else return supply
  if amount.parts == 0 or food.measures.measure(amount).basis == basis { return supply }
  Supply { ..supply, amount: none, may_be_more: true }
}
