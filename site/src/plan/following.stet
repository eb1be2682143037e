// Brings what the lists say up to date with the record, and with the day that it is.
import ../rules/ledger { Day }
import ./bought { bought_supplies }
import ./inputs { Inputs, read_week }
import ./lookup { Lookup }
import ./moves { with_frozen, with_thawed }
import ./progress { Progress, Taken }
import ./record { Record }
import ./recorded_reminders { recorded_reminders }
import ./sharing { fitted }
import ./splitting { all_wait }
import ./supply { Supply, keeps_entries }
import ./want { Want }
import ./week { Night, Week, night_count }

pub fn read_week_on(week: Week, today: Day) -> Inputs {
  claim if week.record is none { identical(result, read_week(week)) }
  claim if week.record is not none { result.progress.buy_day == max(today, week.day_of(0)) }
  claim result.progress.shop_day == week.day_of(0)
  claim every night in result.progress.cooked { week.is_cooked(night) }
  claim every reminder in result.recorded { reminder.day >= today }
  claim every supply in result.supplies { supply.waits_until_bought(week.day_of(0)) }

  // Only a skipped dinner's lines are left out, and each entry of the kitchen keeps its date.
  spec lists = read_week(week, now: if week.record is none { none } else { today })
  claim result.wants.size + result.skipped.size == lists.wants.size
  claim every want in result.skipped { week.mark_on(want.night) is some(:skipped) }
  claim every want in result.wants { week.mark_on(want.night) is not some(:skipped) }
  claim keeps_entries(lists.supplies, result.supplies)

  record = week.record else return read_week(week)
  listed = read_week(week, now: today)
  lookup = Lookup(listed.foods(), week)
  stocked = with_purchases(listed.supplies, record, lookup)
  (unskipped, skipped) = apart_from_skipped(listed.wants, week)

  // Thawing some of an entry mustn't change how the dinners are fitted to it.
  unthawed = after_freezing(stocked, unskipped, record, lookup)
  wants = fitted(unskipped, unthawed, progress_on(today, unthawed, lookup, week))
  supplies = with_thawed(after_freezing(stocked, wants, record, lookup), record.thawed, lookup)
  Inputs {
    ..listed,
    progress: progress_on(today, supplies, lookup, week),
    wants,
    supplies,
    skipped,
    recorded: recorded_reminders(record, today, lookup, week),
  }
}

fn with_purchases(listed: [Supply], record: Record, lookup: Lookup) -> List<Supply> {
  claim keeps_entries(listed, result)
  claim every day: Day {
    if all_wait(listed, day) { all_wait(result, day) }
  }

  listed + record.bought.flat_map(it => bought_supplies(it, lookup.food_called(it.food)))
}

// The wants of the dinners that aren't skipped, and then those of the ones that are.
fn apart_from_skipped(wants: [Want], week: Week) -> (List<Want>, List<Want>) {
  claim result.0.size + result.1.size == wants.size
  claim every want in result.0 { week.mark_on(want.night) is not some(:skipped) }
  claim every want in result.1 { week.mark_on(want.night) is some(:skipped) }

  var unskipped = List<Want>(), skipped = List<Want>()
  for want in wants {
    if week.mark_on(want.night) is some(:skipped) {
      skipped.push(want)
    } else {
      unskipped.push(want)
    }
  }

  (unskipped, skipped)
}

// An entry is split in the measure that these wants count it in, so that rounding leaves no crumb.
fn after_freezing(
  supplies: [Supply],
  wants: [Want],
  record: Record,
  lookup: Lookup,
) -> List<Supply> {
  with_frozen(supplies.map(it => it.counted_for(wants)), record.frozen, lookup)
}

fn progress_on(today: Day, supplies: [Supply], lookup: Lookup, week: Week) -> Progress {
  nights = List.filled_by(night_count, night => Night(night))
  Progress {
    shop_day: week.day_of(0),
    buy_day: max(today, week.day_of(0)),
    cooked: nights.filter(night => week.is_cooked(night)),
    taken: nights.flat_map(night => taken_on(night, supplies, lookup, week)),
  }
}

// What a dinner took stays with its entry, even if that's now read as another food.
fn taken_on(night: Night, supplies: [Supply], lookup: Lookup, week: Week) -> List<Taken> {
  some(:cooked(takings)) = week.mark_on(night) else return []
  good = supplies.filter(it => it.is_good_on(week.day_of(night)))
  food_ids = Map.of(good, it => (it.item.key, it.food.id))
  takings.map(it => {
    food_id = food_ids.get(it.entry) else return Taken {
      night,
      food_id: lookup.food_called(it.food).id,
      entry: none,
      helping: it.helping,
    }

    Taken { night, food_id, entry: it.entry, helping: it.helping }
  })
}
