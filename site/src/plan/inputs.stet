// Turns a week's lists into what its dinners want and what its kitchen can supply.
import ../foods/food { Food }
import ../reading/kitchen { Kitchen, read_kitchen }
import ../reading/phrases { Timeframe }
import ../reading/recipe { Recipe, read_recipe }
import ../rules/ledger { Day }
import ./lasting_keys { with_lasting_keys }
import ./listed { is_fit_to_count, is_supplied_as, listed_supply, without_unknown_ages }
import ./lookup { as_sold, meant_by }
import ./progress { Progress }
import ./reminders { Reminder }
import ./sharing { fitted }
import ./supply { Supply }
import ./want { Want, are_wanted, wants_of }
import ./week { Week }

// `recorded` has the reminders that come from the record, and not from the dinners. The lines of
// `skipped` dinners aren't among the `wants`.
pub data Inputs {
  progress: Progress,
  recipes: List<Recipe>,
  kitchen: Kitchen,
  wants: List<Want>,
  supplies: List<Supply>,
  skipped: List<Want> = [],
  recorded: List<Reminder> = [],
}

// Each food that the lists name, as often as they name it.
pub fn Inputs.foods(self) -> List<Food> {
  @wants.map(it => it.food) + @supplies.map(it => it.food) + @skipped.map(it => it.food)
}

// `now` is the day that it is, once there's a record. Food may be listed as bought up to then.
pub fn read_week(week: Week, now: Day? = none) -> Inputs {
  // Each ingredient that was read is wanted on its own night, and nothing else is.
  claim result.recipes.size == week.dinners.size
  claim result.wants.size == result.recipes.sum(recipe => Int(recipe.ingredients.size))
  claim every night, recipe in result.recipes {
    are_wanted(recipe.ingredients, night, result.wants)
  }

  // With no record, no dinner is past or cooked.
  claim result.progress.shop_day == result.progress.buy_day == week.day_of(0)
  claim result.progress.cooked.is_empty() and result.progress.taken.is_empty()

  // Each entry in the kitchen is one supply.
  claim result.supplies.size == result.kitchen.items.size
  claim every i, item in result.kitchen.items { is_supplied_as(item, result.supplies[i], week) }
  claim every supply in result.supplies { supply.waits_until_bought(week.day_of(0)) }

  // Fresh food of unknown age is never taken for new.
  claim every item in result.kitchen.items { is_fit_to_count(item, week) }

  recipes = week.dinners.map(dinner => read_recipe(dinner.ingredients))
  keyed =
    with_lasting_keys(read_kitchen(week.kitchen, Timeframe { calendar: week.calendar, now }), week)
  kitchen = without_unknown_ages(keyed, week)
  mentions = recipes.flat_map(recipe => recipe.ingredients.map(it => it.mention))
    + kitchen.items.map(item => item.mention)

  stated = mentions.filter_map(it => (meant_by(it, week).id, try it.quantity?.package))

  var wants = List<Want>()
  for night, dinner in week.dinners {
    invariant wants.size == recipes[..night].sum(recipe => Int(recipe.ingredients.size))
    invariant every past in 0..night { are_wanted(recipes[past].ingredients, past, wants) }

    wants.append(wants_of(night, dinner, recipes[night], stated, week))
  }

  listed = kitchen.items.map(item => {
    listed_supply(item, as_sold(meant_by(item.mention, week), stated, week), week)
  })

  progress = Progress.before_shopping(week.day_of(0))
  taken = fitted(wants, listed, progress)
  Inputs {
    progress,
    recipes,
    kitchen,
    wants: taken,
    supplies: listed.map(it => it.counted_for(taken)),
  }
}
