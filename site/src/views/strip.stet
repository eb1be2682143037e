// The week's seven nights. A press opens a dinner, and a drag moves it to another night.
import extra/sortable { Sortable }
import widgets/toasts
import ../plan/marking { obstacle_to_trading, trade_nights }
import ../plan/week { Dinner, Night }
import ../state
import ./labels { capitalized, date_of, night_name }
import ./marks { is_asked_about, mark_name }

pub view WeekStrip(edit open_id: Int) {
  fn reorder(move: sortable.Move<Int>) {
    if not state.is_recording {
      return state.change(it => move.apply(edit it.dinners, dinner => dinner.id))
    }

    (from, to, today) = (Night(move.from.index), Night(move.to.index), state.today.day_number())
    match obstacle_to_trading(state.week, from, to, today) {
      some(:cooked) => toasts.show("A cooked dinner can't be moved.", kind: :warning)
      some(:past) => toasts.show("That would put a dinner in the past.", kind: :warning)
      none => state.change(it => trade_nights(edit it, from, to, today))
    }
  }

  <Sortable
    class="strip"
    label="The week's dinners"
    items={state.week.dinners}
    id={dinner => dinner.id}
    name={dinner => "{if dinner.is_planned() { dinner.name() } else { "Night off" }}"}
    flow={:across}
    on.move={reorder(value)}
  >
    view row(dinner) {
      <Tile dinner={dinner} is_open={dinner.id == @open_id} on.open={@open_id = dinner.id}/>
    }
  </Sortable>
}

view Tile(dinner: Dinner, is_open: Bool, on.open) {
  night = state.week.dinners.find_where(it => it.id == dinner.id) else return
  servings = state.servings.filter(it => it.want.night == night)

  <button
    class="plain tile"
    class.is-off={not dinner.is_planned()}
    class.is-cooked={state.week.is_cooked(night)}
    aria-label="{night_name(night)}: {if dinner.is_planned() { dinner.name() } else { "add a dinner" }}"
    aria-pressed={is_open}
    on.click={on.open()}
  >
    <span class="eyebrow">
      "{night_name(night, is_short: true)} {date_of(state.week.day_of(night)).day}"
    </span>
    <span class="name">
      if dinner.is_planned() { {dinner.name()} } else { "+ Add a dinner" }
    </span>
    if mark_name(night) is some(mark) {
      <small>{capitalized(mark)}</small>
    } else if is_asked_about(night) {
      <small>"Cooked?"</small>
    } else if not servings.is_empty() {
      <span class="pips" aria-hidden="true">
        for i, standing in servings.map(it => it.standing()).sorted_by(it => Int(it)) key i {
          <i class={standing.name}></i>
        }
      </span>
      <small>"{servings.count(it => it.standing() == :have)} of {servings.size} at home"</small>
    } else if night == 0 {
      <small>"Shopping day"</small>
    }
  </button>
}
