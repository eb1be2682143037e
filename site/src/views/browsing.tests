import json
import test_tabs { BrowserTab, css, open_blank_tab }
import ../plan/week { Week }

// Opens the page with this week saved in the browser.
pub fn open_with(week: Week) -> BrowserTab {
  tab = open_blank_tab()
  tab.store(:local, "week", json.encode(week))
  tab.visit("/")
  tab
}

// Goes to the step with this title.
pub fn go_to(tab: BrowserTab, title: Str) { tab.click(css(".step-title", text: title)) }

pub fn shopping_rows(tab: BrowserTab) -> List<Text> { tab.texts(css(".shopping li")) }
