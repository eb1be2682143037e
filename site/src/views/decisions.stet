// What there is to decide before the shop, and what has been decided.
import ../rules/wording { describe }
import ../state
import ./labels { capitalized }
import ./question_card { QuestionCard }

pub view Decisions() {
  <section class="decisions screen-only" aria-label="Before you go" tabindex="-1">
    <hgroup>
      <h2>"Before you go"</h2>
      <p class="muted">
        "You're only asked what would change the list. Skip any, and it stays on the safe side."
      </p>
    </hgroup>
    <ul class="cards">
      for question in state.questions key question.supply.item.key {
        <QuestionCard question={question}/>
      }
    </ul>
    if state.decision_count == 0 {
      <p class="nothing">"There's nothing to ask. The list is ready."</p>
    }
    <Decided/>
  </section>
}

view Decided() {
  fn forget_answer(key: Text) { state.change(it => _ = it.answers.swap_remove(key)) }

  answered = state.inputs.supplies.filter(it => state.week.answers.has(it.item.key))

  if answered.is_empty() { return }
  <h3 class="eyebrow">"Decided"</h3>
  <ul class="decided">
    for supply in answered key supply.item.key {
      amount = supply.amount else continue
      left = if amount.parts == 0 { "none" } else { describe(amount) }
      <Decision
        text="{capitalized(supply.food.name)}: {if supply.is_open { "at least " } else { "" }}{left} left"
        on.forget={forget_answer(supply.item.key)}
      />
    }
  </ul>
}

view Decision(text: Str, on.forget) {
  <li>
    <span>{text}</span>
    <button class="link" aria-label="Take back “{text}”" on.click={on.forget()}>"Take back"</button>
  </li>
}
