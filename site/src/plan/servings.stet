// The plan as the cook sees it: for each ingredient of each dinner, where it comes from.
import ../reading/weighing { is_lighter }
import ../rules/amounts { Amount }
import ../rules/ledger { Day, Draw }
import ./account { Account }
import ./inputs { Supply, Want }

pub type Origin = kitchen(Supply) | shop(day: Day)

// `amount` is in the recipe's own unit, and is none for a pinch.
pub data Share { origin: Origin, amount: Amount? }

pub data Serving { want: Want, shares: List<Share> }

pub table Standing | label: Str {
  have             | "have"
  part             | "top up"
  buy              | "buy"
}

pub fn Serving.standing(self) -> Standing {
  bought = @shares.count(share => share.origin is :shop(_))
  if bought == 0 { :have } else if bought < @shares.size { :part } else { :buy }
}

// The recipe's weight, if the dinner may not get that much. One chicken in the kitchen stands for
// one in the recipe even if its entry says that it's lighter.
pub fn Serving.weight_left_out(self) -> Amount? {
  if @want.left_out is some(weight) { return weight }
  (count, weight) = (try @want.amount, try @want.weight)
  is_light = @shares.any(share => {
    :kitchen(supply) = share.origin else return false
    both = supply.both else return false
    supply.amount == both.count and is_lighter(both, count, weight, @want.food.measures)
  })

  if is_light { weight } else { none }
}

// In the order of the nights, and of each recipe's lines.
pub fn servings(accounts: [Account]) -> List<Serving> {
  accounts.flat_map(servings_from).sorted_by(it => (it.want.night, it.want.line))
}

fn servings_from(account: Account) -> List<Serving> {
  var found = List<Serving>()
  for need, want in account.wants {
    draws = account.ledger.draws.filter(draw => draw.need == need)
    found.push(Serving { want, shares: draws.map(draw => share_of(draw, account)) })
  }

  for want in account.unmeasured {
    day = account.ledger.shop.day + want.night
    supply = account.supplies.first_where(it => it.is_open and day <= it.use_by)
      else panic("an unmeasured want has no supply")
    found.push(Serving { want, shares: [Share { origin: :kitchen(supply), amount: none }] })
  }

  found
}

fn share_of(draw: Draw, account: Account) -> Share {
  wanted = account.wants[draw.need].amount
  amount = wanted.map(it => account.food.measures.express(draw.size, it.unit))
  Share { origin: origin_of(draw.lot, account), amount }
}

pub fn origin_of(lot: Size, account: Account) -> Origin {
  match account.ledger.lots[lot].source {
    :kitchen => :kitchen(account.supplies[lot])
    :bought(_, day) => :shop(day)
  }
}
