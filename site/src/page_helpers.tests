import json
import test_tabs { BrowserTab, css, open_blank_tab }
import ./plan { Plan }
import ./sample

pub fn open_level(level: Plan) -> BrowserTab {
  tab = open_blank_tab()
  tab.store(:local, "level", json.encode(level))
  tab.visit("/")
  tab
}

// Presses each of the keys, which have spaces between them.
pub fn keys(tab: BrowserTab, names: Str) {
  for name in names.split(' ') { tab.press(name) }
}

pub fn said(tab: BrowserTab) -> Text { tab.texts(css(".narration")).join("") }

// The level in the browser's storage, which has the sample only once that's been changed.
pub fn saved_level(tab: BrowserTab) -> Plan {
  text = tab.stored(:local, "level") else return sample.clockmakers_house()
  json.decode<Plan>(text)
}

pub fn download_report(tab: BrowserTab) -> Text {
  tab.click("File")
  tab.click("Download a text report")
  tab.downloads().last()?.text() else panic("the report wasn't downloaded")
}
