// What the page's tests share: ways to open it, to act on it and to read it back.
import json
import test_tabs { BrowserTab, css, open_blank_tab, wait }
import ../plan/week { Week }

// The label of the kitchen's text.
pub const kitchen_field = "What's in the kitchen"

// Opens the page with this week saved in the browser.
pub fn open_with(week: Week) -> BrowserTab {
  tab = open_blank_tab()
  tab.store(:local, "week", json.encode(week))
  tab.visit("/")
  tab
}

// Goes to the step with this title.
pub fn go_to(tab: BrowserTab, title: Str) { tab.click(css(".step-title", text: title)) }

// When a page test begins, it's still Sunday evening in Hawaii.
pub const sunday_zone = "Pacific/Honolulu"

pub fn open_on_sunday(week: Week) -> BrowserTab {
  tab = open_blank_tab()
  tab.set_time_zone(sunday_zone)
  tab.store(:local, "week", json.encode(week))
  tab.visit("/")
  tab
}

// Ticks the rows with these labels, and presses "Done shopping".
pub fn shop_for(tab: BrowserTab, labels: [Str]) {
  go_to(tab, "Shop")
  for label in labels { tab.click(label) }
  tab.click("Done shopping")
}

// "Done shopping" is pressed on Sunday with these rows `ticked`, and then so many days go by.
pub fn open_after(days: Int, week: Week, ticked: [Str] = []) -> BrowserTab {
  tab = open_on_sunday(week)
  shop_for(tab, ticked)
  wait(days * 24h)
  go_to(tab, "Paste")
  tab
}

// The rows of the shopping list, if that's the step that shows.
pub fn shopping_rows(tab: BrowserTab) -> List<Text> { tab.texts(css(".shopping li")) }

// This and the next two go to their step first.
pub fn rows_in(tab: BrowserTab) -> List<Text> {
  go_to(tab, "Shop")
  shopping_rows(tab)
}

pub fn reminders_in(tab: BrowserTab) -> List<Text> { agenda_in(tab, ".reminders", "b") }

pub fn spoiling_in(tab: BrowserTab, with_remarks: Bool = false) -> List<Text> {
  agenda_in(tab, ".spoiling", if with_remarks { "li div" } else { "b" })
}

// Each row's day, and then that part of it.
fn agenda_in(tab: BrowserTab, section: Str, part: Str) -> List<Text> {
  go_to(tab, "Cook")
  (days, texts) = (tab.texts(css("{section} .when")), tab.texts(css("{section} {part}")))
  List.filled_by(days.size, i => "{days[i]}: {texts[i]}")
}

// Moves the dinner with this name so many nights later, by the keys.
pub fn move_dinner(tab: BrowserTab, name: Str, nights: Int) {
  go_to(tab, "Paste")
  tab.press_in("Move {name}", "space")
  for _ in 0..nights.abs() {
    tab.press(if nights > 0 { "right" } else { "left" })
  }

  tab.press("space")
}
