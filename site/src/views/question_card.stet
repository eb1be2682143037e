// One how-much-is-left question.
import locale
import ../plan/questions { Question }
import ../plan/week { Answer }
import ../reading/kitchen { read_amount }
import ../rules/amounts { Amount }
import ../rules/wording { describe }
import ../state
import ./card { Card }
import ./labels { explain_refusal, night_name, use_by }

pub view QuestionCard(question: Question) {
  var typed = ""
  var problem: Text? = none

  fn answer(amount: Amount, is_exact: Bool) {
    asked = copy question
    state.change(it => asked.answer(edit it, Answer { amount, is_exact }))
  }

  fn answer_as_typed() {
    match read_amount(@typed, question.supply.food) {
      some(amount) if question.accepts(amount) => answer(amount, true)
      some(_) => @problem = explain_refusal(:incomparable, question.enough)
      none => @problem = explain_refusal(:unsure, question.enough)
    }
  }

  supply = question.supply
  name = supply.food.name
  sure = supply.amount else Amount { ..question.enough, parts: 0 }

  <Card icon={supply.food.icon} title={wording_of(question)} detail={background(question)}>
    <button
      class="primary"
      aria-label="At least {describe(question.enough)} of {name}"
      on.click={answer(question.enough, false)}
    >
      "At least {describe(question.enough)}"
    </button>
    least = if sure.parts == 0 { "None" } else { "Just {describe(sure)}" }
    <button aria-label="{least} of the {name}" on.click={answer(sure, true)}>{least}</button>
    <form class="input" on.submit={answer_as_typed()}>
      <input
        aria-label="Amount of {name}"
        placeholder="Another amount"
        value={edit @typed}
        on.input={@problem = none}
      />
      <button
        class="ghost small"
        aria-label="Save the amount of {name}"
        disabled={@typed.is_blank()}
      >
        "Save"
      </button>
    </form>
    if @problem is some(message) { <p class="danger" role="alert">{message}</p> }
  </Card>
}

fn wording_of(question: Question) -> Text {
  name = question.supply.food.name
  is_new = not question.supply.was_there_on(state.week.day_of(0))
  if question.supply.purchase() is not none or (is_new and question.about_the_start) {
    return "How much did you buy of the {name}?"
  }

  if question.about_the_start { return "How much was there of the {name} before the week?" }
  "How much is left of the {name}?"
}

fn background(question: Question) -> Text {
  supply = question.supply
  nights = locale.list(question.nights.map(night => night_name(night)))
  which = if not supply.is_date_guessed and use_by(supply) is some(date) {
    "This is the one to use {date}. "
  } else {
    ""
  }

  unconverted = if supply.amount is none and supply.item.amount is some(listed) {
    "You listed {describe(listed)}, but there's no known way to convert that. "
  } else {
    ""
  }

  "{which}{unconverted}{nights} could use it."
}
