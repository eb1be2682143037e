// The how-much-is-left questions. Until one is answered, the plan counts on none of that food.
import ../rules/amounts { Amount }
import ../rules/wording { tidy }
import ./account { Account }
import ./buying { correct_purchase }
import ./record { Got }
import ./shopping { purchases }
import ./supply { Supply }
import ./week { Answer, Night, Week }

// With `enough` of the supply, there'd be as little to buy as there can be. `nights` would use it.
// If it's `about_the_start`, the answer has to count some that's been used or thawed since.
pub data Question { supply: Supply, enough: Amount, nights: List<Night>, about_the_start: Bool }

// A supply is only asked about if plenty of it would give a different list than none would.
pub fn questions(accounts: [Account]) -> List<Question> {
  var found = List<Question>()
  for account in accounts {
    for lot, supply in account.supplies {
      // An answer in another measure couldn't be shared out between the frozen and the rest.
      if supply.amount is none and not supply.is_whole_entry() { continue }
      if supply.may_be_more and question_about(lot, account) is some(question) {
        found.push(question)
      }
    }
  }

  found
}

fn question_about(lot: Size, account: Account) -> Question? {
  if account.shortfall() == 0 { return none }

  supply = account.supplies[lot]
  overdrawn = supply.overdrawn.filter(it => it.basis == account.basis).sum(it => Int(it.size))
  sure = account.entry_size(supply) + overdrawn
  plenty = account.with_plenty(it => it.item.key == supply.item.key)
  if purchases(plenty).map(it => it.key()) == purchases(account).map(it => it.key()) { return none }

  nights = Set.of(plenty.taken_from([lot]).map(it => it.0)).keys().sorted()
  Question {
    supply,
    enough: tidy(account.amount(sure + account.lack() - plenty.lack()), rounding: :up),
    nights,
    about_the_start: supply.fate() != :untouched
      or overdrawn > 0
      or nights.any(night => account.progress.is_over(night)),
  }
}

// An answer has to be in units that can be set against the recipes'.
pub fn Question.accepts(self, amount: Amount) -> Bool {
  measures = @supply.food.measures
  amount.parts == 0 or measures.measure(amount).basis == measures.measure(@enough).basis
}

// An answer about a purchase corrects it. One about what was frozen is for the entry that it was.
pub fn Question.answer(self, edit week: Week, given: Answer) {
  if @supply.purchase() is some(bought) {
    correct_purchase(edit week, bought.id, Got {
      ..Got.of(given.amount, @supply.food),
      is_exact: given.is_exact,
    })
  } else {
    week.answers[@supply.parent()?.key else @supply.item.key] = given
  }
}
