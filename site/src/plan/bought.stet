// Turns a recorded purchase into supplies.
import ../foods/food { Food, long_life }
import ../reading/dates { Dates }
import ../reading/kitchen { Item }
import ../reading/mentions { Mention }
import ../rules/keys
import ./parts { part_frozen_when_bought }
import ./record { Bought }
import ./shelf_life { life_of_purchase }
import ./splitting { whole_size }
import ./supply { Part, Supply }

// What was left fresh, and then any that was frozen.
pub fn bought_supplies(bought: Bought, food: Food) -> List<Supply> {
  fresh = fresh_supply(bought, food)
  portions = bought.frozen(food.measures)
  if portions.is_empty() { return [fresh] }

  (frozen, all) = (portions.sum(it => Int(it.1)), whole_size(fresh))
  [
    Supply { ..fresh, part: Part { size: all - frozen, of: all } },
    Supply { ..part_frozen_when_bought(fresh, frozen), has_pinch: portions.any(it => it.1 == 0) },
  ]
}

fn fresh_supply(bought: Bought, food: Food) -> Supply {
  claim result.since == bought.day
  claim if food.keeps is some(days) and days < long_life { result.use_by <= bought.day + days }

  (amount, has_fraction) = (bought.got.contents(), bought.got.amount.is_fraction_of_one())
  life = life_of_purchase(food, has_fraction, bought.day)
  item = Item {
    key: keys.of_purchase(bought.id),
    line: 0,
    mention: Mention { name: bought.food.name, food, quantity: none },
    amount,
    is_rest_of_more: false,
    has_fraction,
    dates: Dates { bought: bought.day, arrived: bought.day },
    has_own_date: false,
    is_frozen: false,
    is_leftover: false,
  }

  Supply {
    source: :bought(bought),
    item,
    food,
    amount,
    both: none,
    may_be_more: not bought.got.is_exact,
    opened: life.opened,
    use_by: life.use_by,
    is_date_guessed: life.is_guessed,
    since: bought.day,
  }
}
