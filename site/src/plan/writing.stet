// Changes the kitchen's text.
import ../reading/dates { Calendar }
import ./week { Week }

// A list that's begun afresh counts its days from `today`, and old answers don't apply to it.
pub fn write_kitchen(edit week: Week, text: Str, today: Calendar) {
  if week.kitchen.is_blank() {
    week.calendar = today
    week.answers.clear()
  }

  week.kitchen = text
}
