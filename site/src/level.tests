// Saving the level in the browser.
import test_tabs { css, open_tab }
import ./helpers { stop_at, three_rooms }
import ./page_helpers { keys, open_level }

with test_tabs

test "the level outlasts a reload, and Undo never erases another tab's work" {
  tab = open_tab("/")
  keys(tab, "6")
  tab.reload()
  keys(tab, "up 6")
  keys(open_tab("/"), "down 8")
  keys(tab, "ctrl+z")
  expect tab.texts(css("#text-sounds strong"))[7..] == ["Bird", "Bird 2", "Engine"]
}

test "a saved level with a flaw gives way to the sample, and the page says so" {
  tab = open_level(Plan { ..three_rooms(), stops: [stop_at(30, 15)] })
  expect tab.count(css(".floor")) == 6
  expect tab.has_text(css(".alert"), "The level saved in this browser couldn't be read")
}

test "work goes on when the browser's storage is full" {
  tab = open_tab("/")
  tab.set_storage_full(true)
  keys(tab, "6 up 6")
  expect tab.texts(css("#text-sounds strong"))[7..] == ["Bird", "Bird 2"]
}
