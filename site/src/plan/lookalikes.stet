// Asks whether something on the shopping list is already in the kitchen under another name.
import ../foods/food { Food }
import ../foods/likeness { are_alike }
import ./account { Account }
import ./inputs { Inputs }
import ./settle { settle }
import ./sharing { fitted }
import ./shopping { least_packages }
import ./supply { Supply }
import ./week { Week }

// At least one of the two isn't in foods.txt, since two that are are known to differ.
pub data Lookalike { wanted: Food, held: Food }

pub fn Lookalike.key(self) -> Text { "pair {@wanted.id} with {@held.id}" }

// The unknown name becomes another name for the known food.
pub fn Lookalike.accept(self, edit week: Week) {
  (alias, food) = @alias_and_food()
  week.pairings[alias.id] = food.name
  for wording, name in copy week.pairings {
    if name == alias.name { week.pairings[wording] = food.name }
  }
}

fn Lookalike.alias_and_food(self) -> (Food, Food) {
  if @held.is_known() { (@wanted, @held) } else { (@held, @wanted) }
}

pub fn lookalikes(inputs: Inputs, accounts: [Account], declined: Set<Text>) -> List<Lookalike> {
  var found = List<Lookalike>()
  for account in accounts.filter(it => it.shortfall() > 0) {
    for supply in inputs.supplies {
      if not looks_like(supply, account) { continue }
      pair = Lookalike { wanted: account.food, held: supply.food }
      is_new = not declined.has(pair.key()) and not found.any(it => it.key() == pair.key())
      if is_new and saves_shopping(pair, inputs) { found.push(pair) }
    }
  }

  found
}

fn looks_like(supply: Supply, account: Account) -> Bool {
  (held, wanted) = (supply.food, account.food)
  if held.id == wanted.id or (held.is_known() and wanted.is_known()) { return false }
  are_alike(held.name, wanted.name)
    or account.wants.any(want => are_alike(supply.item.mention.name, want.mention.name))
}

fn saves_shopping(pair: Lookalike, inputs: Inputs) -> Bool {
  ids = [pair.wanted.id, pair.held.id]
  var wants = inputs.wants.filter(it => ids.has(it.food.id))
  var supplies = inputs.supplies.filter(it => ids.has(it.food.id))
  apart = settle(wants, supplies, inputs.progress)

  food = pair.alias_and_food().1
  for edit want in wants {
    if want.food.id != food.id { want = want.read_as(food) }
  }

  for edit supply in supplies { supply.food = food }
  var progress = copy inputs.progress
  for edit taken in progress.taken {
    if ids.has(taken.food_id) { taken.food_id = copy food.id }
  }

  together = settle(fitted(wants, supplies, progress), supplies, progress)
  least_packages(together) < least_packages(apart)
}
