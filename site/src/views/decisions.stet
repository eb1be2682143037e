// What there is to decide before the shop, and what has been decided.
import ../plan/week { swap_key }
import ../rules/wording { describe }
import ../state
import ./labels { capitalized, night_name }
import ./offer_cards { LookalikeCard, SwapCard, TradeCard }
import ./question_card { QuestionCard }

pub view Decisions() {
  <section class="decisions screen-only" aria-label="Before you go" tabindex="-1">
    <hgroup>
      <h2>"Before you go"</h2>
      <p class="muted">
        "You're only asked what would change the list. Skip any, and it stays on the safe side."
      </p>
    </hgroup>
    <ul class="cards">
      for pair in state.lookalikes key pair.key() { <LookalikeCard pair={pair}/> }
      for question in state.questions key question.supply.item.key {
        <QuestionCard question={question}/>
      }
      for swap in state.swaps key swap.key() { <SwapCard swap={swap}/> }
      if state.trade is some(trade) { <TradeCard key={trade.key} trade={trade}/> }
    </ul>
    if state.decision_count == 0 {
      <p class="nothing">"There's nothing to ask. The list is ready."</p>
    }
    <Decided/>
  </section>
}

type Choice = answer(key: Text) | swap(key: Text) | pairing(wording: Text) | declined

view Decided() {
  live choices = choices_made()

  fn take_back(choice: Choice) {
    state.change(it => match choice {
      :answer(key) => _ = it.answers.swap_remove(key)
      :swap(key) => _ = it.swaps.swap_remove(key)
      :pairing(wording) => _ = it.pairings.swap_remove(wording)
      :declined => it.declined.clear()
    })
  }

  if @choices.is_empty() { return }
  <h3 class="eyebrow">"Decided"</h3>
  <ul class="decided">
    for choice, text in @choices key choice {
      <li>
        <span>{text}</span>
        <button class="link" aria-label="Take back “{text}”" on.click={take_back(choice)}>
          "Take back"
        </button>
      </li>
    }
  </ul>
}

// Leaves out any choice that's about a line which has since been deleted.
fn choices_made() -> Map<Choice, Text> {
  var made = Map<Choice, Text>()
  for supply in state.inputs.supplies {
    answer = state.week.answers.get(supply.item.key) else continue
    left = if answer.amount.parts == 0 { "none" } else { describe(answer.amount) }
    made[:answer(supply.item.key)] =
      "{capitalized(supply.food.name)}: {if answer.is_exact { "" } else { "at least " }}{left} left"
  }

  for want in state.inputs.wants {
    replaced = want.replaces else continue
    if state.week.is_cooked(want.night) { continue }
    key = swap_key(state.week.dinners[want.night], replaced)
    made[:swap(key)] = "{night_name(want.night)}: {want.food.name} instead of {replaced.name}"
  }

  for mention in state.inputs.wants.map(it => it.mention)
      + state.inputs.supplies.map(it => it.item.mention) {
    name = state.week.pairings.get(mention.wording()) else continue
    made[:pairing(mention.wording())] = "{capitalized(mention.name)}: counted as {name}"
  }

  declined = state.week.declined.size
  if declined > 0 {
    made[:declined] = "{declined.with_noun("suggestion", "suggestions")} turned down"
  }

  made
}
