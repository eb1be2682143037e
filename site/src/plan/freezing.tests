import ../rules/amounts { Amount }
import ./buying { correct_purchase, remove_purchase }
import ./helpers {
  begun, chores_on, cooked, frozen, list_for, on_friday, plan_on, shopped, spoils, takes_on, thawed,
  to_freeze_on, week_of,
}
import ./marking { mark_skipped, trade_nights }
import ./next_week { next_week }
import ./questions { questions }
import ./record { Got, Record }
import ./week { Answer }

fn beef() -> Week {
  begun("1 lb ground beef, by Tue", on_friday("1 lb ground beef"))
}

test "frozen beef outlasts its date, and is thawed for a later dinner" {
  week = frozen(beef(), 1)
  expect list_for(beef(), day: 1).size == 1 and list_for(week, day: 1).is_empty()
  expect spoils(week, day: 1).is_empty() and week.kitchen == beef().kitchen
  expect chores_on(week, 3) == ["thaw 1 lb ground beef on day 4"]
}

test "what was frozen this week keeps its usual life from when it's thawed" {
  var week = thawed(frozen(beef(), 1), 4)
  expect list_for(week, day: 5).is_empty()
  week.dinners[5].ingredients = ""
  expect plan_on(week, 5).accounts[0].supplies.map(it => it.use_by).has(week.day_of(0) + 7)
}

// Whether the entry's row has the button on Tuesday.
fn has_button(entry: Str) -> Bool {
  week = begun(entry, [])
  expect spoils(week, day: 2).size == 1
  not to_freeze_on(week, 2).is_empty()
}

test has_button {
  "1 lb ground beef, by Tue"          => true
  "1 lb ground beef, by Mon"          => false
  "1 lb lamb"                         => true
  "2 salmon fillets, thawed"          => true
  "some salmon"                       => false
  "1 baguette"                        => true
  "1 bag spinach, by Tue"             => false
  "Freezer: 1 lb ground beef, by Tue" => false
}

test "what's still to be bought can't be frozen, and nor can what was ticked as thawed" {
  to_buy = begun("", ["1 lb chicken thighs"])
  expect spoils(to_buy, day: 1) == ["½ lb chicken thighs on day 3"]
  expect to_freeze_on(to_buy, 1).is_empty()

  var week = thawed(begun("Freezer: 1 lb ground beef", ["", "1 lb ground beef"]), 1)
  mark_skipped(edit week, 2)
  expect spoils(week, day: 2) == ["1 lb ground beef on day 4"] and to_freeze_on(week, 2).is_empty()
}

test "a freezing that comes too late, or twice, records nothing" {
  entry = to_freeze_on(beef(), 2)[0]
  (before, day) = each((beef(), 3), (frozen(beef(), 2), 2))
  var week = copy before
  freeze(edit week, entry, week.day_of(0) + day)
  expect week == before
}

test "a dinner gets none of what was frozen on a later day" {
  var week = frozen(beef(), 2)
  week.dinners[1].ingredients = "1 lb ground beef"
  expect takes_on(week, 2) == ["0 oz ground beef:", "1 lb ground beef: 1 lb on day 5"]
}

test "what a skipped dinner leaves can be frozen after the rest" {
  var week = frozen(begun("3 lb ground beef, by Tue", ["", "1 lb ground beef"]), 1)
  mark_skipped(edit week, 2)
  expect spoils(week, day: 2) == ["1 lb ground beef on day 2"]
  expect takes_on(frozen(week, 2), 2)
    == ["0 oz ground beef:", "2 lb ground beef:", "1 lb ground beef:"]
}

// 1½ lb is bought, Monday's dinner is cooked, and the spare 8 oz is frozen on Tuesday.
fn spare_thighs() -> Week {
  bought = shopped(week_of("", ["1 lb chicken thighs"]), ["chicken thighs"])
  frozen(cooked(bought, 1, 1), 2)
}

fn corrected(ounces: Int) -> Week {
  var week = spare_thighs()
  correct_purchase(edit week, 1, Got { amount: Amount.whole(ounces, :ounce) })
  week
}

test "if a purchase is corrected up, only the row's amount of it stays frozen" {
  expect spoils(corrected(32), day: 2) == ["8 oz chicken thighs on day 2"]
}

test "if a purchase is corrected down, a cooked dinner's share comes before what's frozen" {
  var week = corrected(20)
  week.dinners[5].ingredients = "8 oz chicken thighs"
  expect takes_on(week, 2).first_items(2)
    == ["12 oz chicken thighs: 12 oz on day 1", "8 oz chicken thighs: 4 oz on day 1, 4 oz on day 5"]
}

test "a freezing goes with a purchase that's removed" {
  var week = Week { ..spare_thighs(), kitchen: "2 lb chicken thighs" }
  remove_purchase(edit week, 1)
  expect takes_on(week, 2) == ["2 lb chicken thighs: 1 lb on day 1"]
}

// What each night takes on Thursday, once the line that Monday's 1 lb was frozen from has become
// this one.
fn once_changed_to(line: Str) -> Text {
  takes_on(Week { ..frozen(beef(), 1), kitchen: line }, 4).join("; ").replace(" ground beef", "")
}

test once_changed_to {
  "1 lb mince, by Tue"       => "0 oz:; 1 lb: 1 lb on day 5"
  "3 lb mince, by Wed"       => "2 lb:; 1 lb: 1 lb on day 5"
  "8 oz mince, by Tue"       => "0 oz:; 8 oz: 8 oz on day 5"
  "1 lb mince, by Sun"       => "1 lb:"
  "1 lb mince, bought Mar 2" => "1 lb:"
  "Freezer: 1 lb mince"      => "1 lb: 1 lb on day 5"
  "1 lb cod, by Tue"         => "1 lb white fish:"
}

test "moving a frozen line under the freezer doesn't freeze the food's other line" {
  var week = begun("1 lb ground beef, by Tue\n2 lb ground beef, by Wed", [])
  freeze(edit week, to_freeze_on(week, 1)[0], week.day_of(1))
  week.kitchen = "2 lb ground beef, by Wed\nFreezer: 1 lb ground beef"
  expect spoils(week, day: 1) == ["2 lb ground beef on day 3"]
}

test "what was frozen and then thawed stays thawed when its line is changed" {
  line = each("1 lb mince, by Tue", "Freezer: 1 lb mince")
  week = Week { ..thawed(frozen(beef(), 1), 4), kitchen: line }
  expect chores_on(week, 5).is_empty() and list_for(week, day: 5).is_empty()
}

test "an earlier tick doesn't thaw what's frozen after it" {
  var week = thawed(begun("Freezer: 1 lb mince", ["", "1 lb mince"]), 1)
  week.kitchen = "1 lb mince, by Mon"
  expect chores_on(frozen(week, 1), 2) == ["thaw_quickly 1 lb ground beef on day 2"]
}

fn taken_back(take week: Week) -> Week {
  take_freezing_back(edit week, week.record?.frozen.last()?.id else panic("nothing is frozen"))
  week
}

test "taking a freezing back is as if it had never been, even once it's thawed or cooked" {
  freezer = each("", "\nFreezer: 4 oz ground beef")
  unpressed = begun("1 lb ground beef, by Tue{freezer}", on_friday("1 lb ground beef"))
  expect taken_back(frozen(unpressed, 1)).record
    == unpressed.record.map(it => Record { ..it, next_id: 1 })

  (back, plain) = (taken_back(thawed(frozen(unpressed, 1), 4)), thawed(unpressed, 4))
  expect list_for(back, day: 4) == list_for(plain, day: 4)
    and spoils(back, day: 4) == spoils(plain, day: 4)
  expect takes_on(back, 4) == takes_on(plain, 4)
  expect chores_on(back, 4)
    == if freezer == "" { [] } else { ["done: thaw 4 oz ground beef on day 4"] }

  eaten = taken_back(cooked(thawed(frozen(unpressed, 1), 4), 5, 5))
  expect takes_on(eaten, 5) == takes_on(cooked(plain, 5, 5), 5)
}

test "taking one freezing back leaves the others frozen and thawed" {
  week = frozen(begun("1 lb mince, by Mon\n1 lb cod, by Tue", on_friday("1 lb mince\n1 lb cod")), 1)
  back = taken_back(thawed(week, 4))
  expect chores_on(back, 4) == ["done: thaw 1 lb ground beef on day 4"]
  expect spoils(back, day: 4) == ["1 lb white fish on day 2"]
}

const two_breasts = "2 chicken breasts (8 oz)"

test "a dinner's count and weight are set against the pieces that were frozen" {
  dinners: List<Str> = ["", "", "", two_breasts, two_breasts]
  week = frozen(begun("4 chicken breasts (1 lb), by Tue", dinners), 1)
  expect list_for(week, day: 1).is_empty()
  expect chores_on(week, 1)
    == ["thaw 8 oz chicken breasts on day 3", "thaw 8 oz chicken breasts on day 4"]

  eaten = cooked(thawed(thawed(week, 3), 4), 4, 4)
  expect list_for(eaten, day: 5).is_empty() and chores_on(eaten, 5).is_empty()
}

test "a dinner that's put off takes the frozen pieces of an entry whose rest was cooked" {
  var week = cooked(begun("4 chicken breasts (1 lb), by Tue", [two_breasts, two_breasts]), 1, 1)
  trade_nights(edit week, 2, 4, week.day_of(2))
  expect list_for(week, day: 2).size == 1 and list_for(frozen(week, 2), day: 2).is_empty()
  expect takes_on(frozen(week, 2), 2)
    == ["8 oz chicken breasts: 8 oz on day 1", "8 oz chicken breasts: 8 oz on day 4"]
}

test "freezing the spare pieces leaves an earlier dinner its share, and both are carried over" {
  week = frozen(begun("4 chicken breasts (1 lb), by Tue", [two_breasts]), 1)
  expect list_for(week, day: 1).is_empty() and chores_on(week, 1).is_empty()
  expect next_week(week, holdings(plan_on(week, 7).accounts), week.calendar).kitchen
    == "Freezer\n2 chicken breasts (8 oz)"
}

test "more pieces than were frozen are still bought" {
  dinners: List<Str> = [two_breasts, "", "", "3 chicken breasts (12 oz)"]
  expect list_for(frozen(begun("5 chicken breasts (20 oz), by Tue", dinners), 1), day: 1).size == 1
}

test "an amount that the dinner's can't be compared to is frozen whole, and then asked about" {
  var week = frozen(begun("2 steaks, by Tue", on_friday("1 lb steak")), 1)
  expect spoils(week, day: 1).is_empty() and list_for(week, day: 1).size == 1
  question = questions(plan_on(week, 1).accounts)[0]
  question.answer(edit week, Answer { amount: question.enough, is_exact: each(true, false) })
  expect spoils(week, day: 1).is_empty() and list_for(week, day: 1).is_empty()
  expect chores_on(week, 1) == ["thaw 1 lb steak on day 4"]
}

test "an answer of \"at least\" about what was frozen is asked again if the dinners need more" {
  var week = frozen(begun("2 steaks, by Tue", []), 1)
  for pounds in 1..=2 {
    week.dinners[5].ingredients = "{pounds} lb steak"
    question = questions(plan_on(week, 1).accounts)[0]
    expect question.enough == Amount.whole(pounds, :pound)
    question.answer(edit week, Answer { amount: question.enough, is_exact: false })
    expect spoils(week, day: 1).is_empty() and list_for(week, day: 1).is_empty()
  }
}

test "once all of an entry is frozen, a dinner that's in time for it takes its pieces too" {
  var week = frozen(begun("4 chicken breasts (1 lb), by Tue", on_friday(two_breasts)), 1)
  week.dinners[2].ingredients = two_breasts
  expect list_for(week, day: 1).is_empty()
}

test "freezing the rest of an entry doesn't take the later dinners' pieces from them" {
  dinners: List<Str> = ["1 chicken breast (4 oz)", "", "", "3 chicken breasts (12 oz)"]
  var week = frozen(begun("5 chicken breasts (20 oz), by Wed", dinners), 1)
  week.kitchen.add("\n2 lb chicken breasts, by Mon")
  week.dinners[1].ingredients = "4 chicken breasts (2 lb)"
  expect list_for(week, day: 1).is_empty() and to_freeze_on(week, 1).size == 1
  expect list_for(frozen(week, 1), day: 1).is_empty()
}
