import json
import test_tabs { BrowserTab, css, open_blank_tab, wait }
import ./plan { Plan }
import ./sample

pub fn open_level(level: Plan) -> BrowserTab {
  tab = open_blank_tab()
  tab.store(:local, "level", json.encode(level))
  tab.visit("/")
  tab
}

// Presses each of the keys, which have spaces between them.
pub fn keys(tab: BrowserTab, names: Str) {
  for name in names.split(' ') { tab.press(name) }
}

// Clicks an entry in one of the text view's sections. Entries count from 1, as the page's stops and
// doors do.
pub fn go_to_entry(tab: BrowserTab, section: Str, number: Int) {
  tab.click(css("#text-{section} li:nth-child({number}) .entry"))
}

pub fn go_to_stop(tab: BrowserTab, number: Int) { go_to_entry(tab, "stops", number) }

pub fn remove_entry(tab: BrowserTab, section: Str, number: Int) {
  go_to_entry(tab, section, number)
  keys(tab, "delete")
}

pub fn said(tab: BrowserTab) -> Text { tab.texts(css(".narration")).join("") }

// Each warning's entry, as far as its first comma.
pub fn warnings_in_short(tab: BrowserTab) -> List<Text> {
  tab.texts(css("#text-warnings .entry")).map(entry => Text(entry.cut(',').0))
}

// The level in the browser's storage, which has the sample only once that's been changed.
pub fn saved_level(tab: BrowserTab) -> Plan {
  text = tab.stored(:local, "level") else return sample.clockmakers_house()
  json.decode<Plan>(text)
}

// It waits first, since the browser drops downloads after ten in a burst.
pub fn download_report(tab: BrowserTab) -> Text {
  wait(2s)
  earlier = tab.downloads().size
  tab.click("File")
  tab.click("Download a text report")
  tab.downloads()[earlier].text()
}
