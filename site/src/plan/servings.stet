// The plan as the cook sees it: for each ingredient of each dinner, where it comes from.
import ../foods/food { Food }
import ../reading/weighing { is_lighter }
import ../rules/amounts { Amount, whole }
import ../rules/ledger { Day, Draw }
import ./account { Account }
import ./record { Taking }
import ./supply { Supply }
import ./want { Want }

pub type Origin = kitchen(Supply) | shop(day: Day)

// `amount` is in the recipe's own unit, and is none for a pinch. `frozen` is how it would be
// recorded, if it's from the freezer.
pub data Share { origin: Origin, amount: Amount?, frozen: Taking? }

// `food` is the account's, whose shelf life the ledger went by. Only a past dinner `is_short`.
pub type Serving {
  pub readonly food: Food,
  pub readonly want: Want,
  pub readonly shares: List<Share>,
  pub readonly is_short: Bool,
}
  claim every share in @shares { share.amount?.unit == @want.amount?.unit }

pub table Standing | label: Str {
  have             | "have"
  part             | "top up"
  buy              | "buy"
  lacked           | "lacked"
}

pub fn Serving.standing(self) -> Standing {
  if @is_short { return :lacked }
  bought = @shares.count(share => share.origin is :shop(_))
  if bought == 0 { :have } else if bought < @shares.size { :part } else { :buy }
}

// The recipe's weight, if the dinner may not get that much. One chicken in the kitchen stands for
// one in the recipe even if its entry says that it's lighter.
pub fn Serving.weight_left_out(self) -> Amount? {
  if @want.left_out is some(weight) { return weight }
  (count, weight) = (try @want.amount, try @want.weight)
  is_light = @shares.any(share => {
    :kitchen(supply) = share.origin else return false
    both = supply.both else return false
    supply.amount == both.count and is_lighter(both, count, weight, @want.food.measures)
  })

  if is_light { weight } else { none }
}

// In the order of the nights, and of each recipe's lines. A cooked dinner has none.
pub fn servings(accounts: [Account]) -> List<Serving> {
  claim every account in accounts { are_served(account, result) }

  accounts.flat_map(servings_from).sorted_by(it => (it.want.night, it.want.line))
}

pub spec fn are_served(account: Account, servings: [Serving]) -> Bool {
  opaque

  every need in 0..account.wants.size {
    any serving in servings { is_serving_of(serving, account, need) }
  }
}

// It has a share from wherever the ledger draws for that need, and covers all that's bought for it.
pub spec fn is_serving_of(serving: Serving, account: Account, need: Int) -> Bool {
  opaque

  want = account.wants.get(need) else return false
  identical(serving.food, account.food)
    and identical(serving.want, want)
    and (every draw in account.ledger.draws {
      draw.need != need or any share in serving.shares { is_from(share, draw.lot, account) }
    })
    and if want.amount is some(wanted) {
      account.bought_for(need) * whole
        <= bought_parts(serving.shares) * account.food.measures.size_of_one(wanted.unit)
    } else {
      true
    }
}

pub spec fn is_from(share: Share, lot: Int, account: Account) -> Bool {
  match share.origin {
    :kitchen(supply) => identical(account.supplies.get(lot), some(supply))
    :shop(day) => account.ledger.lots.get(lot)?.source is some(:bought(_, on)) and on == day
  }
}

pub spec fn bought_parts(shares: [Share]) -> Int {
  shares.sum(share => if share.origin is :shop(_) { Int(share.amount?.parts else 0) } else { 0 })
}

fn servings_from(account: Account) -> List<Serving> {
  claim are_served(account, result)

  var found = List<Serving>()
  for need in 0..account.wants.size {
    invariant found.size == need
      and every i, serving in found { is_serving_of(serving, account, i) }

    found.push(serving_of(need, account))
  }

  for want in account.unmeasured {
    origin: Origin = :kitchen(account.pinch_for(want))
    shares: List<Share> = [
      Share { origin, amount: none, frozen: if_frozen(0, origin, want, account) },
    ]
    found.push(Serving { food: account.food, want, shares, is_short: false })
  }

  found
}

fn serving_of(need: Size, account: Account) -> Serving {
  claim is_serving_of(result, account, need)

  want = account.wants[need]
  var shares = List<Share>()
  for at, draw in account.ledger.draws {
    invariant if want.amount is some(wanted) {
      account.bought_in(account.ledger.draws[..at], need) * whole
        <= bought_parts(shares) * account.food.measures.size_of_one(wanted.unit)
    }

    if draw.need != need { continue }
    amount = want.amount.map(it => account.food.measures.express(draw.size, it.unit))
    origin = origin_of(draw.lot, account)
    shares.push(Share { origin, amount, frozen: if_frozen(draw.size, origin, want, account) })
  }

  drawn = account.ledger.draws.sum(draw => if draw.need == need { Int(draw.size) } else { 0 })
  Serving { food: account.food, want, shares, is_short: drawn < account.ledger.needs[need].size }
}

fn if_frozen(size: Size, origin: Origin, want: Want, account: Account) -> Taking? {
  :kitchen(supply) = origin else return none
  if supply.item.is_frozen { account.taking(size, supply, want) } else { none }
}

pub fn origin_of(lot: Size, account: Account) -> Origin {
  match account.ledger.lots[lot].source {
    :kitchen => :kitchen(account.supplies[lot])
    :bought(_, day) => :shop(day)
  }
}
