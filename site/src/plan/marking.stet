// Marks dinners as cooked or skipped, and moves them, once there's a record.
import ../rules/ledger { Day }
import ./account { Account }
import ./following { read_week_on }
import ./record { Mark, Taking }
import ./settle { settle }
import ./week { Night, Week }

pub fn can_skip(week: Week, night: Night) -> Bool {
  week.record is not none and week.dinners[night].is_planned() and week.mark_on(night) is none
}

pub fn can_cook(week: Week, night: Night, today: Day) -> Bool {
  can_skip(week, night) and week.day_of(night) <= today
}

pub fn mark_cooked(edit week: Week, night: Night, today: Day) {
  claim keeps_the_food(old week, week)
  claim if old week.day_of(night) > today { identical(week, old week) }

  if not can_cook(week, night, today) { return }
  inputs = read_week_on(week, today)
  accounts = settle(inputs.wants, inputs.supplies, inputs.progress)
  set_mark(edit week, night, :cooked(accounts.flat_map(account => takings_on(night, account))))
}

pub fn mark_skipped(edit week: Week, night: Night) {
  claim keeps_the_food(old week, week)

  if can_skip(week, night) { set_mark(edit week, night, :skipped) }
}

pub fn take_mark_back(edit week: Week, night: Night) {
  claim keeps_the_food(old week, week)

  id = week.dinners[night].id
  if edit week.record is some(record) { _ = record.marks.swap_remove(id) }
}

fn set_mark(edit week: Week, night: Night, take mark: Mark) {
  id = week.dinners[night].id
  if edit week.record is some(record) { record.marks[id] = mark }
}

// What's still to be bought for it is what it lacked.
fn takings_on(night: Night, account: Account) -> List<Taking> {
  draws = account.ledger.draws.filter(
    it => account.wants[it.need].night == night and not account.is_bought(it)
  )
  pinches = account.unmeasured.filter(want => want.night == night)
  draws.map(it => account.taking(it.size, account.supplies[it.lot], account.wants[it.need]))
    + pinches.map(want => account.taking(0, account.pinch_for(want), want))
}

pub type Obstacle = cooked | past

pub fn obstacle_to_trading(week: Week, one: Night, other: Night, today: Day) -> Obstacle? {
  if week.is_cooked(one) or week.is_cooked(other) { return :cooked }
  for (from, to) in [(one, other), (other, one)] {
    if week.dinners[from].is_planned() and week.day_of(to) < today { return :past }
  }

  none
}

pub fn trade_nights(edit week: Week, one: Night, other: Night, today: Day) {
  claim keeps_the_food(old week, week)

  // A cooked dinner stays where it is, and none is put in the past.
  claim every night, dinner in week.dinners {
    spec is_fixed =
      old week.is_cooked(night) or (week.day_of(night) < today and dinner.is_planned())
    if is_fixed { dinner == (old week.dinners)[night] }
  }

  if one == other or obstacle_to_trading(week, one, other, today) is not none { return }
  take_mark_back(edit week, one)
  take_mark_back(edit week, other)
  week.dinners.swap(one, other)
}

// What was bought, frozen or thawed, and when, is just as it was.
spec fn keeps_the_food(before: Week, after: Week) -> Bool {
  identical(after.record?.bought, before.record?.bought)
    and identical(after.record?.frozen, before.record?.frozen)
    and identical(after.record?.thawed, before.record?.thawed)
    and after.shop_on == before.shop_on
}
