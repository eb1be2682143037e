// The page's offers, each of which would shorten the list. Nothing changes until one is accepted.
import locale
import ../plan/lookalikes { Lookalike }
import ../plan/swaps { Swap }
import ../plan/trades { Trade }
import ../plan/week { Night }
import ../rules/wording { describe }
import ../state
import ./card { Card }
import ./labels { dinner_on, night_name }

pub view SwapCard(swap: Swap) {
  fn accept() {
    accepted = copy swap
    state.change(it => accepted.accept(edit it))
  }

  uses = swap.wants.map(want => {
    amount = want.amount.map(describe) else "a little"
    "{amount} in {dinner_on(want.night)}"
  })

  <Card
    icon={swap.other.icon}
    title="Use your {swap.other.name} instead of buying {swap.wanted.name}?"
    detail="That's {locale.list(uses)}."
  >
    <button class="primary" on.click={accept()}>"Use the {swap.other.name}"</button>
    <button on.click={decline(swap.key())}>"Buy the {swap.wanted.name}"</button>
  </Card>
}

pub view LookalikeCard(pair: Lookalike) {
  fn accept() {
    accepted = copy pair
    state.change(it => accepted.accept(edit it))
  }

  (held, wanted) = (pair.held, pair.wanted)

  <Card
    icon={if held.is_known() { held.icon } else { wanted.icon }}
    title="Can your “{held.name}” count as {wanted.name}?"
    detail="The names are alike. If it's the same to you, that's remembered for other weeks."
  >
    <button class="primary" aria-label="Yes, count the {held.name}" on.click={accept()}>
      "Yes"
    </button>
    <button aria-label="No, leave the {held.name}" on.click={decline(pair.key())}>"No"</button>
  </Card>
}

pub view TradeCard(trade: Trade) {
  fn accept() {
    accepted = copy trade
    state.change(it => accepted.accept(edit it))
  }

  (early, late) = (name_of(trade.first), name_of(trade.second))
  (sooner, later) = (night_name(trade.first), night_name(trade.second))
  spared = locale.list(trade.spared.map(food => food.name))

  <Card
    icon="🔁"
    title="Cook {late} on {sooner}, and {early} on {later}?"
    detail="More of the {spared} would be eaten in time, so there'd be less to buy."
  >
    <button class="primary" on.click={accept()}>"Trade nights"</button>
    <button on.click={decline(trade.key)}>"Keep the order"</button>
  </Card>
}

fn name_of(night: Night) -> Text {
  dinner = state.week.dinners[night]
  if dinner.title.is_blank() { dinner_on(night) } else { dinner.name() }
}

fn decline(key: Text) { state.change(it => it.declined.add(key)) }
