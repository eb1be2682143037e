// The week's seven nights. A press opens a dinner, and a drag moves it to another night.
import extra/sortable { Sortable }
import ../plan/week { Dinner }
import ../state
import ./labels { date_of, night_name }

pub view WeekStrip(edit open_id: Int) {
  fn reorder(move: sortable.Move<Int>) {
    state.change(it => move.apply(edit it.dinners, dinner => dinner.id))
  }

  <Sortable
    class="strip"
    label="The week's dinners"
    items={state.week.dinners}
    id={dinner => dinner.id}
    name={dinner => "{if dinner.is_planned() { dinner.name() } else { "Night off" }}"}
    flow={:across}
    on.move={reorder(value)}
  >
    view row(dinner) {
      <Tile dinner={dinner} is_open={dinner.id == @open_id} on.open={@open_id = dinner.id}/>
    }
  </Sortable>
}

view Tile(dinner: Dinner, is_open: Bool, on.open) {
  night = state.week.dinners.find_where(it => it.id == dinner.id) else return
  servings = state.servings.filter(it => it.want.night == night)

  <button
    class="plain tile"
    class.is-off={not dinner.is_planned()}
    aria-label="{night_name(night)}: {if dinner.is_planned() { dinner.name() } else { "add a dinner" }}"
    aria-pressed={is_open}
    on.click={on.open()}
  >
    <span class="eyebrow">
      "{night_name(night, is_short: true)} {date_of(state.week.day_of(night)).day}"
    </span>
    <span class="name">
      if dinner.is_planned() { {dinner.name()} } else { "+ Add a dinner" }
    </span>
    if not servings.is_empty() {
      <span class="pips" aria-hidden="true">
        for i, standing in servings.map(it => it.standing()).sorted_by(it => Int(it)) key i {
          <i class={standing.name}></i>
        }
      </span>
      <small>"{servings.count(it => it.standing() == :have)} of {servings.size} at home"</small>
    } else if night == 0 {
      <small>"Shopping day"</small>
    }
  </button>
}
