// Says what became of a dinner, and asks about those that are past.
import ../plan/marking { can_cook, can_skip, mark_cooked, mark_skipped, take_mark_back }
import ../plan/week { Night, night_count }
import ../state
import ./labels { dinner_on, night_name }

// Gives "cooked" or "skipped".
pub fn mark_name(night: Night) -> Text? {
  match try state.week.mark_on(night) {
    :cooked(_) => "cooked"
    :skipped => "skipped"
  }
}

pub fn is_asked_about(night: Night) -> Bool {
  can_skip(state.week, night) and state.inputs.progress.is_past(night)
}

pub view PastDinners() {
  nights = List.filled_by(night_count, night => Night(night)).filter(is_asked_about)

  if nights.is_empty() { return }
  <aside class="notice past screen-only" aria-label="Past dinners">
    for night in nights key night {
      <div class="ask">
        <p>"Did you cook {dinner_on(night)}?"</p>
        <MarkButtons
          night={night}
          cooked_label="Cooked on {night_name(night)}"
          skipped_label="Skipped on {night_name(night)}"
        />
      </div>
    }
  </aside>
}

pub view MarkBar(night: Night) {
  fn take_back() {
    at = night
    state.change(it => take_mark_back(edit it, at))
  }

  if mark_name(night) is some(mark) {
    <div class="ask marks">
      <p>
        if mark == "cooked" {
          "This was cooked, so it can't be changed."
        } else {
          "This is skipped, and takes nothing."
        }
      </p>
      <button class="small" aria-label="Take back “{mark}”" on.click={take_back()}>
        "Take back"
      </button>
    </div>
  } else if can_skip(state.week, night) {
    <div class="ask marks">
      <p>
        if is_asked_about(night) {
          "This counts as cooked until you say."
        } else {
          "Mark this dinner as"
        }
      </p>
      <MarkButtons night={night}/>
    </div>
  }
}

view MarkButtons(night: Night, cooked_label: Str? = none, skipped_label: Str? = none) {
  fn cook() {
    (at, today) = (night, state.today.day_number())
    state.change(it => mark_cooked(edit it, at, today))
  }

  fn skip_it() {
    at = night
    state.change(it => mark_skipped(edit it, at))
  }

  <button
    class="primary small"
    aria-label={cooked_label}
    disabled={not can_cook(state.week, night, state.today.day_number())}
    on.click={cook()}
  >
    "Cooked"
  </button>
  <button class="small" aria-label={skipped_label} on.click={skip_it()}>"Skipped"</button>
}
