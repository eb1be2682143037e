// Offers of something in the kitchen in place of something on the shopping list.
import ../foods/food { Food }
import ../foods/substitutes { can_replace }
import ./account { Account }
import ./inputs { Inputs }
import ./settle { settle }
import ./sharing { fitted }
import ./shopping { least_packages }
import ./want { Want }
import ./week { Week, swap_key }

// `wants` are the ingredients that would change, as they'd then be.
pub data Swap { wanted: Food, other: Food, wants: List<Want> }

pub fn Swap.key(self) -> Text { "swap {@wanted.id} for {@other.id}" }

pub fn Swap.accept(self, edit week: Week) {
  for want in @wants {
    week.swaps[swap_key(week.dinners[want.night], @wanted)] = @other.id
  }
}

// There's at most one offer for each food. If it's declined, the next takes its place.
pub fn swaps(inputs: Inputs, accounts: [Account], declined: Set<Text>) -> List<Swap> {
  var found = List<Swap>()
  for account in accounts {
    for swap in candidates(account, inputs) {
      is_new = not declined.has(swap.key()) and not found.any(it => it.wanted.id == swap.wanted.id)
      if is_new and saves_shopping(swap, inputs) { found.push(swap) }
    }
  }

  found
}

// For each stand-in, first every night that's short, and then each of those nights alone.
fn candidates(account: Account, inputs: Inputs) -> List<Swap> {
  wanted = account.food
  nights = account.nights_of(account.ledger.draws.filter(draw => account.is_bought(draw)))
  if nights.is_empty() { return [] }

  var found = List<Swap>()
  for supply in inputs.supplies {
    if not can_replace(wanted, supply.food) { continue }
    wants = inputs.wants
      .filter(want => want.food.id == wanted.id and nights.has(want.night))
      .filter_map(want => want.replaced_by(supply.food))
    for chosen in [wants] + wants.group_by(want => want.night).values() {
      found.push(Swap { wanted, other: supply.food, wants: chosen })
    }
  }

  found
}

// A swap has to spare a package of the one food, without adding any of the other.
fn saves_shopping(swap: Swap, inputs: Inputs) -> Bool {
  nights = swap.wants.map(want => want.night)
  after = inputs.wants.map(want => {
    is_changed = want.food.id == swap.wanted.id and nights.has(want.night)
    if is_changed and want.replaced_by(swap.other) is some(changed) { changed } else { copy want }
  })

  least_to_buy(swap.wanted, after, inputs) < least_to_buy(swap.wanted, inputs.wants, inputs)
    and least_to_buy(swap.other, after, inputs) <= least_to_buy(swap.other, inputs.wants, inputs)
}

fn least_to_buy(food: Food, wants: [Want], inputs: Inputs) -> Int {
  supplies = inputs.supplies.filter(supply => supply.food.id == food.id)
  wanted = fitted(wants.filter(want => want.food.id == food.id), supplies, inputs.progress)
  least_packages(settle(wanted, supplies, inputs.progress))
}
