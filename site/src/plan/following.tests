// Lives through a week at random, beside a plain kitchen in which food is really moved about.
import ../reading/days { Calendar }
import ../rules/amounts { Amount }
import ../rules/measures { Measures }
import ./buying { correct_purchase, finish_shopping, remove_purchase }
import ./freezing { freeze, take_freezing_back }
import ./helpers { begun, date_on, frozen, plan_on, to_freeze_on }
import ./holdings { holdings, spoiling }
import ./lookalikes { lookalikes }
import ./marking { mark_cooked, mark_skipped, take_mark_back, trade_nights }
import ./next_week { next_week }
import ./plan { Plan }
import ./questions { questions }
import ./record { Got }
import ./supply { Part }
import ./swaps { swaps }
import ./thawing { toggle_thawing }
import ./trades { best_trade }
import ./week { Answer }

type Pounds = Int where 0 <= it <= 4
type Place = fridge(last_night: Night) | freezer
type Entries = List<(Pounds, Place)> where it.size <= 3

type Step =
  | sleep
  | write(Night, Pounds)
  | shop(Pounds?)
  | bring_home(Pounds, is_frozen: Bool)
  | cook(Night)
  | skip(Night)
  | unmark(Night)
  | trade(Night, Night)
  | thaw
  | freeze

type Steps = List<Step> where it.size <= 24

// All of it is ground beef, which comes in 1 lb packages and keeps for two days.
const never_spoils = 99

// Of tubs with one date, the page takes them in this order.
type Source = thawed | listed | shop | rescued

data Tub { pounds: Int, from: Int, until: Int, source: Source }

// `took` has the tubs and the pounds, once it's cooked.
data Meal { pounds: Int = 0, is_skipped: Bool = false, took: List<(Int, Int)>? = none }

data Home { tubs: List<Tub>, meals: List<Meal>, today: Int = 0 }

// What each night would take and be short of, and what would then be left in each tub.
data Outlook { takes: List<List<(Int, Int)>>, short: List<Int>, left: List<Int> }

fn Home.outlook(self) -> Outlook {
  var seen = Outlook {
    takes: List.filled(7, []),
    short: List.filled(7, 0),
    left: @tubs.map(it => it.pounds),
  }

  order =
    List.filled_by(@tubs.size, at => at).sorted_by(at => (@tubs[at].until, Int(@tubs[at].source)))
  for night, meal in @meals {
    if meal.is_skipped or meal.took is not none { continue }
    var wanted = meal.pounds
    for at in order.filter(at => @tubs[at].from <= night <= @tubs[at].until) {
      pounds = min(wanted, seen.left[at])
      if pounds > 0 { seen.takes[night].push((at, pounds)) }
      seen.left[at] -= pounds
      wanted -= pounds
    }

    if night >= @today { seen.short[night] = wanted }
  }

  seen
}

fn Home.frozen_for(self, night: Int) -> List<(Int, Int)> {
  @outlook().takes[night].filter(it => @tubs[it.0].until == never_spoils)
}

// With 4 lb at most, a day in the fridge is enough, unless it only went in the freezer today.
fn Home.thaw(edit self) {
  var moves = List<(Int, Int, Int)>()
  for night in @today..=min(6, @today + 1) {
    frozen = @frozen_for(night)
    if night > @today and frozen.any(it => @tubs[it.0].from == @today) { continue }
    for (at, pounds) in frozen { moves.push((at, pounds, night)) }
  }

  for (at, pounds, from) in moves {
    @tubs[at].pounds -= pounds
    @tubs.push(Tub { pounds, from, until: from + 2, source: :thawed })
  }
}

// Whatever would spoil this week goes in the freezer, unless it has spoiled or been thawed.
fn Home.freeze(edit self) {
  for at, pounds in @outlook().left {
    tub = copy @tubs[at]
    if pounds == 0 or tub.source == :thawed or not (@today <= tub.until < 7) { continue }
    @tubs[at].pounds -= pounds
    @tubs.push(Tub { pounds, from: @today, until: never_spoils, source: :rescued })
  }
}

fn Home.shop(edit self, typed: Int?) {
  short = @outlook().short
  if short.sum() == 0 { return }
  got = typed else short.sum()
  soon = short.first_items(min(7, @today + 3)).sum()
  frozen = (got - soon).clamp(0, short.sum() - soon)
  @tubs.push(Tub { pounds: got - frozen, from: @today, until: @today + 2, source: :shop })
  @tubs.push(Tub { pounds: frozen, from: @today, until: never_spoils, source: :shop })
}

// What's listed on the shopping day was there before the week.
fn Home.bring_home(edit self, pounds: Int, is_frozen: Bool) {
  @tubs.push(Tub {
    pounds,
    from: if @today == 0 { -1 } else { @today },
    until: if is_frozen { never_spoils } else { @today + 2 },
    source: :listed,
  })
}

fn Home.live(edit self, step: Step) {
  match step {
    :sleep => @today = min(7, @today + 1)
    :write(night, pounds) => if @meals[night].took is none { @meals[night].pounds = pounds }
    :shop(typed) => @shop(typed)
    :bring_home(pounds, is_frozen) => @bring_home(pounds, is_frozen)
    :cook(night) => if @is_unmarked(night) and night <= @today {
      took = @outlook().takes[night]
      for (at, pounds) in took { @tubs[at].pounds -= pounds }
      @meals[night].took = took
    }
    :skip(night) => if @is_unmarked(night) { @meals[night].is_skipped = true }
    :unmark(night) => {
      for (at, pounds) in @meals[night].took.take() else [] { @tubs[at].pounds += pounds }
      @meals[night].is_skipped = false
    }
    :trade(one, other) => if one != other and @can_move(one, other) and @can_move(other, one) {
      @meals.swap(one, other)
      (@meals[one].is_skipped, @meals[other].is_skipped) = (false, false)
    }
    :thaw => if @today < 7 { @thaw() }
    :freeze => @freeze()
  }
}

fn Home.is_unmarked(self, night: Int) -> Bool {
  @meals[night].pounds > 0 and not @meals[night].is_skipped and @meals[night].took is none
}

fn Home.can_move(self, from: Int, to: Int) -> Bool {
  @meals[from].took is none and (@meals[from].pounds == 0 or to >= @today)
}

// Takes the same step in the page's week. `line` writes an amount of the food.
fn take_step(edit week: Week, step: Step, day: Int, line: fn(Int) -> Text) {
  today = week.day_of(0) + day
  match step {
    :sleep => {}
    :write(night, count) =>
      week.edit_dinner(night, it => it.ingredients = if count == 0 { "" } else { line(count) })
    :shop(typed) => {
      for row in plan_on(week, day).purchases {
        week.ticked.add(row.key())
        if typed is some(count) {
          week.typed[row.key()] = if count == 0 { "none" } else { line(count) }
        }
      }

      finish_shopping(edit week, today) catch _ { week.typed.clear() }
    }
    :bring_home(count, is_frozen) => {
      verb = ["bought", "purchased", "got", "bought at Aldi on"][count % 4]
      state = if is_frozen { " (frozen)" } else { "" }
      week.kitchen.add("\n{line(count)}{state}, {verb} {written_date(day)}")
    }
    :cook(night) => mark_cooked(edit week, night, today)
    :skip(night) => mark_skipped(edit week, night)
    :unmark(night) => take_mark_back(edit week, night)
    :trade(one, other) => trade_nights(edit week, one, other, today)
    :thaw => for reminder in plan_on(week, day).reminders.filter(it => it.done_as is none) {
      toggle_thawing(edit week, reminder, today)
    }
    :freeze => week = frozen(week, day)
  }
}

fn written_date(day: Int) -> Text {
  date = date_on(day)
  "{date.month}/{date.day}"
}

fn pounds_in(amounts: [Amount?]) -> Int {
  amounts.sum(it => it?.size() else 0) / Amount.whole(1, :pound).size()
}

test "the plan agrees with a plain kitchen, whatever happens in the week" (
  entries: Entries,
  dinners: [Pounds; 7],
  steps: Steps,
) {
  listed = entries.filter(it => it.0 > 0)
  kitchen = listed.map(((pounds, place)) => match place {
    :fridge(last) => "{pounds} lb ground beef, expires in {last} days"
    :freezer => "{pounds} lb ground beef (frozen)"
  })

  tubs = listed.map(((pounds, place)) => Tub {
    pounds,
    from: -1,
    until: if place is :fridge(last) { last } else { never_spoils },
    source: :listed,
  })

  var week = begun(kitchen.join("\n"), [])
  var home = Home { tubs, meals: List.filled(7, Meal {}) }
  for step in List.filled_by(7, night => Step.write(night, dinners[night])) + steps {
    take_step(edit week, step, home.today, pounds => "{pounds} lb ground beef")
    home.live(step)
    expect_the_same(week, home)
  }
}

fn expect_the_same(week: Week, home: Home) {
  (plan, seen, today) = (plan_on(week, home.today), home.outlook(), week.day_of(0) + home.today)
  expect plan.purchases.sum(it => it.count) == seen.short.sum()
  expect plan.purchases.all(it => it.day == today) and plan.reminders.all(it => it.day >= today)
  for night in home.today..7 {
    to_thaw =
      plan.reminders.filter(it => it.night == night and it.is_to_thaw() and it.done_as is none)
    to_freeze = if night > home.today + 2 { seen.short[night] } else { 0 }
    expect pounds_in(to_thaw.map(it => it.amount))
      == home.frozen_for(night).sum(it => it.1) + to_freeze
  }

  lots = holdings(plan.accounts)
  places = List.filled_by(home.tubs.size, at => at)
  for night in 0..7 {
    spoiled = spoiling(lots, week.last_day()).filter(it => it.fresh_until == week.day_of(night))
    expect pounds_in(spoiled.map(it => it.left))
      == places.filter(at => home.tubs[at].until == night).sum(at => seen.left[at])
  }

  carried = read_week(next_week(week, lots, Calendar { today: date_on(7) })).supplies

  for is_frozen in [false, true] {
    kept = places.filter(
      at => home.tubs[at].until >= 7 and (home.tubs[at].until == never_spoils) == is_frozen
    )
    expect pounds_in(carried.filter(it => it.item.is_frozen == is_frozen).map(it => it.amount))
      == kept.sum(at => seen.left[at])
  }
}

const foods: List<Str> = [
  "chicken thighs", "steak", "bread", "lamb shoulder", "spinach", "chickpeas", "sumac",
]

const wordings: List<Str> = [
  "", "2", "2/3 cup", "7 oz", "1 package", "2 (6 oz)", "some", "6 (3 lb)",
]

const sure_amounts: List<Str> = [
  "7", "3 lb", "2 cups", "1 package", "6 (1 lb)", "6 (3 lb)", "9 slices",
]

type Twist =
  | plain(Step)
  | list(List<(u8, Place)>)
  | correct(Pounds)
  | remove
  | answer
  | forget_measures
  | untick
  | unfreeze

type Twists = List<(Twist, u8)> where it.size <= 20

// What the record adds to the kitchen.
fn recorded_food(week: Week, day: Int) -> List<(Text, Amount?, Part?, Day, Day)> {
  supplies = read_week_on(week, week.day_of(0) + day).supplies
    .filter(it => not it.is_listed() and it.both is none)
  supplies.map(it => (it.item.key, it.amount, it.part, it.since, it.use_by))
}

test "in any measures, and with any corrections, the record's rules hold" (
  food: u8,
  twists: Twists,
) {
  name = foods[Int(food) % foods.size]
  var week = begun("Freezer: 7 oz {name}", ["7 oz {name}", "", "2 {name}", "", "7 oz {name}"])
  var day = 0
  for (twist, pick) in twists {
    (before, amount) = (recorded_food(week, day), wordings[Int(pick) % wordings.size])
    take_twist(edit week, twist, day, name, amount)
    if twist == :plain(:sleep) { day += 1 }
    if twist is :plain(step) and step is not (:shop(_) | :bring_home(_, _) | :thaw | :freeze) {
      expect recorded_food(week, day) == before
    }

    inputs = read_week_on(week, week.day_of(0) + day)
    plan = Plan(inputs)
    expect plan.purchases.all(it => it.day >= week.day_of(0) + day)
    expect plan.reminders.all(it => it.day >= week.day_of(0) + day)
    expect Set.of(inputs.supplies.map(it => it.item.key)).size == inputs.supplies.size
    expect swaps(inputs, plan.accounts, Set())
      .all(it => it.wants.all(want => not inputs.progress.is_over(want.night)))
    expect_nothing_taken_early(week, plan, day)
    expect_freezing_does_no_harm(week, day)
    _ = (lookalikes(inputs, plan.accounts, Set()), best_trade(week, inputs, plan.accounts))
    _ = read_week(next_week(week, holdings(plan.accounts), week.calendar))
  }
}

// No dinner has any of a line, thawed or not, before the day that ends it.
fn expect_nothing_taken_early(week: Week, plan: Plan, today: Int) {
  lines = week.kitchen.lines()
  for holding in holdings(plan.accounts) {
    :kitchen(supply) = holding.origin else continue
    if supply.purchase() is not none { continue }
    for day in 0..=today {
      if lines[supply.item.line].ends_with(" {written_date(day)}") {
        expect holding.taken.first_items(day).all(it => it.parts == 0)
      }
    }
  }
}

// Tries each "Freeze it" that's on the page.
fn expect_freezing_does_no_harm(week: Week, day: Int) {
  for entry in to_freeze_on(week, day) {
    var pressed = copy week
    freeze(edit pressed, entry, week.day_of(0) + day)
    (before, after) = (plan_on(week, day), plan_on(pressed, day))
    expect not to_freeze_on(pressed, day).has(entry)
    for row in after.purchases {
      expect before.purchases.any(it => {
        is_no_more =
          row.count <= it.count and (row.short?.size() else 0) <= (it.short?.size() else 0)
        (it.food.id, it.day, it.package) == (row.food.id, row.day, row.package) and is_no_more
      })
    }

    expect charges_in(after) == charges_in(before)
    take_freezing_back(edit pressed, pressed.record?.next_id else 0)
    expect read_week_on(pressed, week.day_of(0) + day) == read_week_on(week, week.day_of(0) + day)
  }
}

// How much each cooked dinner took, and from which entry.
fn charges_in(plan: Plan) -> List<(Night, Text, Size)> {
  plan.accounts.flat_map(account => account.spent.map(draw => {
    (
      account.progress.taken[draw.need].night,
      copy account.supplies[draw.lot].item.key,
      Size(draw.size),
    )
  }))
}

type Lines = List<(u8, Night)> where 1 <= it.size <= 3

// Here there's always food that will spoil, which the test above seldom has.
test "freezing never adds to the list, or changes what a cooked dinner took" (
  food: u8,
  entries: Lines,
  dinners: Lines,
  twists: Twists,
) {
  name = foods[Int(food) % 4]
  kitchen = entries.map(
    ((pick, last)) => "{sure_amounts[Int(pick) % sure_amounts.size]} {name}, expires in {last} days"
  )
  var week = begun(kitchen.join("\n"), []), day = 0
  for (pick, night) in dinners {
    week.dinners[night].ingredients = "{wordings[Int(pick) % wordings.size]} {name}"
  }

  expect_freezing_does_no_harm(week, day)
  for (twist, pick) in twists {
    take_twist(edit week, twist, day, name, wordings[Int(pick) % wordings.size])
    if twist == :plain(:sleep) { day += 1 }
    expect_freezing_does_no_harm(week, day)
  }
}

fn take_twist(edit week: Week, twist: Twist, day: Int, name: Str, amount: Str) {
  plan = plan_on(week, day)
  last_id = week.record?.bought.last()?.id else 0
  match twist {
    :plain(step) => take_step(edit week, step, day, _ => "{amount} {name}")
    :list(entries) => week.kitchen = entries.first_items(3)
      .map(((pick, place)) => {
        "{wordings[Int(pick) % wordings.size]} {name}{if place is :fridge(last) { ", expires in {last} days" } else { ", frozen" }}"
      })
      .join("\n")
    :correct(pounds) =>
      correct_purchase(edit week, last_id, Got { amount: Amount.whole(pounds, :pound) })
    :remove => remove_purchase(edit week, last_id)
    :forget_measures => if plan.accounts.first() is some(account) {
      week.measures[account.food.id] = Measures {}
    }
    :untick => if plan.reminders.first_where(it => it.done_as is not none) is some(done) {
      toggle_thawing(edit week, done, week.day_of(0) + day)
    }
    :unfreeze => take_freezing_back(edit week, week.record?.frozen.first()?.id else 0)
    :answer => if questions(plan.accounts).first() is some(question) {
      question.answer(edit week, Answer { amount: question.enough, is_exact: false })
      expect plan_on(week, day).purchases.map(it => it.key()) != plan.purchases.map(it => it.key())
    }
  }
}
