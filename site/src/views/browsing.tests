import json
import test_tabs { BrowserTab, open_blank_tab }
import ../plan/week { Week }

// Opens the page with this week saved in the browser.
pub fn open_with(week: Week) -> BrowserTab {
  tab = open_blank_tab()
  tab.store(:local, "week", json.encode(week))
  tab.visit("/")
  tab
}
