// The browser's own undo, in the name fields.
import test_tabs { BrowserTab, css, open_tab }
import ./page_helpers { keys, saved_level }

with test_tabs

// The simulated browser has no undo of its own, and asking for a box moves the test to Chromium.
fn open_in_chromium() -> BrowserTab {
  tab = open_tab("/")
  _ = tab.bounding_box(css("#plan"))
  tab
}

test "Ctrl+Z in one room's name doesn't take back what was typed in another's" {
  set_time_limit(120s)
  tab = open_in_chromium()
  keys(tab, "shift+r shift+r enter ctrl+a delete escape shift+r enter ctrl+z")
  expect saved_level(tab).rooms[1..3].map(room => room.name) == ["", "Library"]
  expect tab.value("Name") == "Library"
}

test "Ctrl+Z in a name takes back a letter that was typed there" {
  set_time_limit(120s)
  tab = open_in_chromium()
  keys(tab, "shift+r shift+r enter end s")
  expect saved_level(tab).rooms[1].name == "Halls"
  keys(tab, "ctrl+z")
  expect saved_level(tab).rooms[1].name == "Hall"
}
