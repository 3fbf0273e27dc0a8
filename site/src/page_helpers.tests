import json
import test_tabs { BrowserTab, css, open_blank_tab }
import ./plan { Plan }
import ./sample

pub fn open_level(level: Plan) -> BrowserTab {
  tab = open_blank_tab()
  tab.store(:local, "level", json.encode(level))
  tab.visit("/")
  tab
}

// Presses each of the keys, which have spaces between them.
pub fn keys(tab: BrowserTab, names: Str) {
  for name in names.split(' ') { tab.press(name) }
}

pub fn said(tab: BrowserTab) -> Text { tab.texts(css(".narration")).join("") }

// The drawing and the text view have the same names, the same number of times.
pub fn expect_text_matches_drawing(tab: BrowserTab) {
  titles = tab.texts(css("[id^=text-] .entry strong"))
  expect tab.count(css(".mark")) == titles.size
  for title in titles {
    expect tab.count(css(".mark[data-name='{title}']")) == titles.count(other => other == title)
  }
}

// The level in the browser's storage, which has the sample only once that's been changed.
pub fn saved_level(tab: BrowserTab) -> Plan {
  text = tab.stored(:local, "level") else return sample.clockmakers_house()
  json.decode<Plan>(text)
}
