import test_tabs { css, open_tab }
import ./page_helpers { keys, open_level, said, saved_level }
import ./proofreading { expect_text_matches_drawing }
import ./plan { Plan }
import ./sample

with test_tabs

test "two rooms and a door are laid out from nothing, by keyboard alone" {
  tab = open_level(Plan())
  expect tab.is_visible("Nothing is checked until there's a route.")
  keys(tab, "r right right down")
  expect said(tab) == "Column 17, row 5. New room, 3 by 2."
  expect_text_matches_drawing(tab)
  keys(tab, "enter")
  expect said(tab) == "Added Room 1, 3 by 2."
  keys(tab, "right r")
  expect said(tab).starts_with("Start a room on open ground")
  keys(tab, "right r left enter")
  expect said(tab) == "Rooms need one square between them, for the wall."
  expect tab.count(css(".refused")) == 1
  keys(tab, "right up enter left d")
  expect said(tab) == "Added door 1, open, between Room 1 and Room 2."
}

test "a carried sound goes back if the move is canceled, and nothing else is done meanwhile" {
  tab = open_tab("/")
  entries = tab.texts(css(".entry"))
  keys(tab, "o g right down")
  expect said(tab) == "Column 7, row 5. Carrying Fountain, 1 east and 1 south."
  expect tab.attribute(css("[data-name=Fountain] .sound"), "transform") == "translate(75 55)"
  keys(tab, "delete")
  expect said(tab) == "First press Enter to finish, or Escape to cancel."
  keys(tab, each("escape", "ctrl+z"))
  expect said(tab) == "Canceled. Nothing changed." and tab.texts(css(".entry")) == entries
}

test "resizing takes the nearest corner, and tells of a loss before it happens" {
  tab = open_tab("/")
  keys(tab, "s right")
  expect said(tab) == "Column 13, row 2. Resizing Hall, 9 by 7. That also removes 1 door."
  keys(tab, "left down enter")
  expect tab.has_text(css("#text-rooms"), "10 by 6, from column 12, row 3 to column 21, row 8.")
}

test "a gesture lapses when another tab removes what's being carried" {
  tab = open_tab("/")
  keys(tab, "o g right")
  keys(open_tab("/"), "o delete")
  keys(tab, "right")
  expect said(tab).starts_with("Column 8, row 4. Courtyard.")
}

test "a move that has lapsed isn't taken up again when a door is reopened" {
  tab = open_tab("/")
  keys(tab, "o g right")
  keys(open_tab("/"), "shift+d d")
  keys(tab, "shift+d d enter")
  expect tab.attribute(css("[data-name=Fountain] .sound"), "transform") == "translate(65 45)"
}

test "any gesture that another tab ends stays ended, however the level comes back" {
  (tab, other) = (open_tab("/"), open_tab("/"))
  keys(tab, each("g", "o g", "shift+d g", "shift+t g", "s", "shift+down down r"))
  expect tab.is_visible("Finish")
  keys(other, "shift+d d")
  expect not tab.is_visible("Finish")
  (mender, mending) = each((other, "d"), (other, "ctrl+z"), (tab, "shift+t shift+d d"))
  keys(mender, mending)
  expect saved_level(tab) == sample.clockmakers_house() and not tab.is_visible("Finish")
}
