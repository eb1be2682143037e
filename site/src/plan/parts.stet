// Builds the supply that some food becomes once it's been frozen or thawed.
import ../reading/dates { Dates }
import ../reading/kitchen { Item }
import ../rules/keys
import ../rules/ledger { Day, no_date }
import ./record { Freezing, Thawing }
import ./shelf_life { days_once_thawed }
import ./splitting { held, whole_size }
import ./supply { FrozenBy, Part, Source, Supply }

// What a purchase's dinners would take after it spoils is frozen on the day that it's bought.
pub fn part_frozen_when_bought(fresh: Supply, size: Size) -> Supply {
  source: Source = :frozen_when_bought(fresh.as_parent())
  frozen_part(fresh, size, fresh.since, source, keys.frozen_when_bought(fresh.item.key))
}

pub fn part_frozen_this_week(fresh: Supply, size: Size, freezing: Freezing) -> Supply {
  press = FrozenBy {
    id: freezing.id,
    amount: fresh.food.measures.express(size, fresh.amount?.unit else freezing.from.helping.unit),
    took_the_entry: freezing.is_all_of(fresh.item.key),
  }

  source: Source = :frozen_this_week(fresh.as_parent(), press)
  frozen_part(fresh, size, freezing.day, source, keys.frozen_this_week(fresh.item.key, freezing.id))
}

fn frozen_part(
  fresh: Supply,
  size: Size,
  since: Day,
  take source: Source,
  take key: Text,
) -> Supply {
  claim held(result) == size

  Supply {
    ..fresh,
    source,
    item: Item { ..fresh.item, key, is_frozen: true },
    may_be_more: false,
    use_by: no_date,
    is_date_guessed: false,
    since,
    part: Part { size, of: whole_size(fresh) },
    overdrawn: [],
  }
}

// `number` says which of the tick's sources this is.
pub fn thawed_part(frozen: Supply, size: Size, thawing: Thawing, number: Size) -> Supply {
  spec from = thawing.day + if thawing.is_in_fridge { 1 } else { 0 }

  claim held(result) == size

  // It keeps its usual life from then, and a week at most. An earlier written date wins.
  claim result.since == from and not result.item.is_frozen
  claim result.use_by <= min(frozen.use_by, from + min(frozen.food.keeps else 7, 7))
  claim result.item.dates.arrived == frozen.item.dates.arrived
  claim if frozen.item.is_leftover { result.use_by <= from + 4 }

  since = thawing.day + if thawing.is_in_fridge { 1 } else { 0 }
  life = days_once_thawed(frozen.food, frozen.item.is_leftover, frozen.opened is not none)
  Supply {
    ..frozen,
    item: Item {
      ..frozen.item,
      key: keys.thawed(frozen.item.key, thawing.id, number),
      dates: Dates { ..frozen.item.dates, thawed: since },
      is_frozen: false,
    },
    may_be_more: false,
    use_by: min(frozen.use_by, since + life),
    is_date_guessed: since + life < frozen.use_by,
    since,
    source: :thawed(frozen.as_parent()),
    part: Part { size, of: whole_size(frozen) },
    has_pinch: size == 0,
  }
}
