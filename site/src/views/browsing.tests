import json
import test_tabs { BrowserTab, css, open_blank_tab }
import ../plan/week { Week }

// Opens the page with this week saved in the browser.
pub fn open_with(week: Week) -> BrowserTab {
  tab = open_blank_tab()
  tab.store(:local, "week", json.encode(week))
  tab.visit("/")
  tab
}

// Goes to the step with this title.
pub fn go_to(tab: BrowserTab, title: Str) { tab.click(css(".step-title", text: title)) }

pub fn shopping_rows(tab: BrowserTab) -> List<Text> { tab.texts(css(".shopping li")) }

// When a page test begins, it's still Sunday evening in Hawaii.
pub fn open_on_sunday(week: Week) -> BrowserTab {
  tab = open_blank_tab()
  tab.set_time_zone("Pacific/Honolulu")
  tab.store(:local, "week", json.encode(week))
  tab.visit("/")
  tab
}

// Ticks the rows with these labels, and presses "Done shopping".
pub fn shop_for(tab: BrowserTab, labels: [Str]) {
  go_to(tab, "Shop")
  for label in labels { tab.click(label) }
  tab.click("Done shopping")
}

pub fn reminders_in(tab: BrowserTab) -> List<Text> {
  go_to(tab, "Cook")
  (days, texts) = (tab.texts(css(".reminders .when")), tab.texts(css(".reminders b")))
  List.filled_by(days.size, i => "{days[i]}: {texts[i]}")
}

pub fn spoiling_in(tab: BrowserTab) -> List<Text> {
  go_to(tab, "Cook")
  (days, texts) = (tab.texts(css(".spoiling .when")), tab.texts(css(".spoiling b")))
  List.filled_by(days.size, i => "{days[i]}: {texts[i]}")
}

// Moves the dinner with this name so many nights later, by the keys.
pub fn move_dinner(tab: BrowserTab, name: Str, nights: Int) {
  go_to(tab, "Paste")
  tab.press_in("Move {name}", "space")
  for _ in 0..nights.abs() {
    tab.press(if nights > 0 { "right" } else { "left" })
  }

  tab.press("space")
}
