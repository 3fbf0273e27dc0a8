import test_tabs { css, open_tab }
import ./helpers { at, room, stop_at, stops_on, three_rooms }
import ./page_helpers { go_to_entry, go_to_stop, keys, open_level, said, saved_level }
import ./proofreading { expect_text_matches_drawing }

with test_tabs

// The cursor starts in column 15, row 4.
test "a route is silent until a landmark is placed" {
  tab = open_level(three_rooms())
  keys(tab, "t")
  expect said(tab) == "Added stop 1 at column 15, row 4. 1 warning, up from 0."
  keys(tab, "t")
  expect said(tab) == "Added stop 2 at column 15, row 4."
  keys(tab, "up 1")
  expect said(tab) == "Added Fountain in East. No warnings are left."
  keys(tab, "+ = -")
  expect said(tab) == "Made Fountain a splashing landmark sound, 59 dB, 500 Hz to 4 kHz."
  expect_text_matches_drawing(tab)
}

test "D adds a door only in a shared wall, and then closes and opens it" {
  tab = open_level(three_rooms())
  keys(tab, "d")
  expect said(tab) == "A door goes in a wall that has a room on each side."
  keys(tab, "shift+left d")
  expect said(tab) == "Added door 3, open, between Middle and East."
  keys(tab, "d")
  expect said(tab) == "Closed door 3." and tab.count(css(".door.closed")) == 1
  keys(tab, "d 3")
  expect said(tab) == "Added Humming door in the doorway between Middle and East."
  expect tab.count(css(".door.closed")) == 0
}

test "removing a room says what goes with it, and Undo brings it all back" {
  tab = open_tab("/")
  entries = tab.texts(css(".entry"))
  deed = "Removed Hall. That also removes 2 doors and 1 sound."
  keys(tab, "delete")
  expect said(tab) == "{deed} 2 warnings, down from 3."
  expect_text_matches_drawing(tab)
  keys(tab, "delete")
  expect said(tab) == "There's nothing here to remove."
  keys(tab, "ctrl+z")
  expect said(tab) == "Undone: {deed}" and tab.texts(css(".entry")) == entries
  keys(tab, "ctrl+z")
  expect said(tab) == "There's nothing to undo."
  keys(tab, "ctrl+shift+z")
  expect said(tab) == "Redone: {deed}" and tab.count(css(".floor")) == 5
}
