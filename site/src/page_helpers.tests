import json
import test_tabs { BrowserTab, TestFile, css, open_blank_tab, open_tab, wait }
import ./plan { Plan }
import ./sample

pub fn open_level(level: Plan) -> BrowserTab {
  tab = open_blank_tab()
  tab.store(:local, "level", json.encode(level))
  tab.visit("/")
  tab
}

// Opens the sample in a real browser. A test moves there once it asks about the layout, and
// `browser_only` won't do instead, since it leaves the test out of an ordinary run.
pub fn open_in_chromium() -> BrowserTab {
  tab = open_tab("/")
  _ = tab.bounding_box(css("#plan"))
  tab
}

// Presses each of the keys, which have spaces between them.
pub fn keys(tab: BrowserTab, names: Str) {
  for name in names.split(' ') { tab.press(name) }
}

// Clicks an entry in one of the text view's sections. Entries count from 1, as the page's stops and
// doors do.
pub fn go_to_entry(tab: BrowserTab, section: Str, number: Int) {
  tab.click(css("#text-{section} li:nth-child({number}) .entry"))
}

pub fn go_to_stop(tab: BrowserTab, number: Int) { go_to_entry(tab, "stops", number) }

pub fn remove_entry(tab: BrowserTab, section: Str, number: Int) {
  go_to_entry(tab, section, number)
  keys(tab, "delete")
}

pub fn said(tab: BrowserTab) -> Text { tab.texts(css(".narration")).join("") }

// Each warning's entry, as far as its first comma.
pub fn warnings_in_short(tab: BrowserTab) -> List<Text> {
  tab.texts(css("#text-warnings .entry")).map(entry => Text(entry.cut(',').0))
}

// The level in the browser's storage, which has the sample only once that's been changed.
pub fn saved_level(tab: BrowserTab) -> Plan {
  text = tab.stored(:local, "level") else return sample.clockmakers_house()
  json.decode<Plan>(text)
}

pub fn choose_in_file_menu(tab: BrowserTab, item: Str) {
  tab.click("File")
  tab.click(item)
}

// The dialog for opening a level has to be showing.
pub fn offer_file(tab: BrowserTab, bytes: [u8]) {
  tab.add_file("level.json", "application/json", bytes)
  tab.type("Level file", "level.json")
}

pub fn open_level_file(tab: BrowserTab, bytes: [u8]) {
  choose_in_file_menu(tab, "Open a level file")
  offer_file(tab, bytes)
}

pub fn downloaded_level(tab: BrowserTab) -> List<u8> { download(tab, "Download the level").body }
pub fn downloaded_report(tab: BrowserTab) -> Text { download(tab, "Download a text report").text() }

// It waits first, since the browser drops downloads after ten in a burst.
fn download(tab: BrowserTab, item: Str) -> TestFile {
  wait(2s)
  earlier = tab.downloads().size
  choose_in_file_menu(tab, item)
  tab.downloads()[earlier]
}
