// A picture of each lot going down, night by night.
import fields
import extra/data_table
import ../plan/holdings { Holding }
import ../plan/week { Night, night_count }
import ../state
import ./labels { capitalized, night_name, origin_name, roughly }

// `place` is the lot's place in `state.holdings`.
data Row { place: Size, food: Text }
Row is fields.Fields

pub view Drawdown() {
  var is_narrow = Window.matches_media("(max-width: 40rem)")
  live table = data_table.table(rows(), row => "{row.place}", columns(@is_narrow), is_paged: false)

  <section class="sheet drawdown" aria-label="Night by night">
    <header>
      <div>
        <p class="eyebrow">"Oldest first"</p>
        <h2>"Night by night"</h2>
      </div>
      <ul class="legend">
        <li><i class="have"></i>"In the kitchen"</li>
        <li><i class="part"></i>"Bought"</li>
        <li><i class="have taken"></i>"Cooked that night"</li>
        <li><i class="buy spoiled"></i>"Spoiled"</li>
      </ul>
    </header>
    <data_table.Table
      table={@table}
      label="What each night takes"
      class="pin-first"
      cards={false}
      empty="Once there's a dinner, this shows its food going down through the week."
    >
      view cell(row, field) {
        holding = state.holdings.get(row.place) else return
        if field == "food" {
          <span class="lot">
            <b>"{holding.food.icon} {row.food}"</b>
            " "
            <small>"{start_of(holding)}, {origin_name(holding.origin)}"</small>
          </span>
        } else if field.to_int() is some(number) and Night.of(number) is some(night) {
          <Level holding={holding} night={night}/>
        } else {
          {what_remains(holding)}
        }
      }
    </data_table.Table>
  </section>
}

// The lots of one food stay together, and the foods with the nearest dates come first.
fn rows() -> List<Row> {
  var shown = List<(Size, Holding)>()
  for place, holding in state.holdings {
    is_used = holding.taken.any(amount => amount.parts > 0)
    is_wasted = holding.fresh_until <= state.week.last_day() and holding.left.parts > 0
    if is_used or is_wasted { shown.push((place, holding)) }
  }

  by_food = shown.group_by(it => it.1.food.id).values()
  by_food
    .sorted_by(lots => lots.map(it => it.1.fresh_until).min() else 0)
    .flatten()
    .map(((place, holding)) => Row { place, food: capitalized(holding.food.name) })
}

fn columns(is_narrow: Bool) -> List<data_table.Column> {
  width: data_table.Width? = if is_narrow { 60 } else { none }
  nights = List.filled_by(night_count, night => {
    label = night_name(night, is_short: true)
    data_table.column("{night}", label, width: width, cell_class: "night", has_data: false)
  })

  food =
    data_table.column("food", "Food", width: if is_narrow { 140 } else { 248 }, cell_class: "wrap")
  [food] + nights + [data_table.column("left", "Left", has_data: false)]
}

// The bar is as high as what there is that evening, and its top part is what's cooked.
view Level(holding: Holding, night: Night) {
  day = state.week.day_of(night)

  if not holding.is_there_on(day) { return }

  taken = holding.taken[night]
  before = if night == 0 { 100 } else { holding.percent_left[night - 1] }
  after = holding.percent_left[night]
  is_spoiled = holding.is_spoiled_on(day, state.inputs.progress.shop_day)
  tone: Literal = if is_spoiled {
    "buy spoiled"
  } else if holding.bought_on() is not none {
    "part"
  } else {
    "have"
  }

  <span class="level">
    if taken.parts > 0 {
      <i class="{tone} taken" style.height="{before - after}%"></i>
      <span class="amount">{roughly(taken)}</span>
    }
    if after > 0 {
      <i class="{tone} rest" style.height="{after}%"></i>
    }
  </span>
}

fn start_of(holding: Holding) -> Text {
  if not holding.may_be_more { return roughly(holding.start) }
  if holding.start.parts <= 1 { "some" } else { "at least {roughly(holding.start)}" }
}

fn what_remains(holding: Holding) -> Text {
  if holding.may_be_more { return "?" }
  if holding.percent_left.last() == 0 { "–" } else { roughly(holding.left, rounding: :down) }
}
