// Where the keys for the next warning, sound, door, room and stop go after an edit.
import test_tabs { open_tab }
import ./page_helpers { keys, said }

with test_tabs

test "once a warning is mended, W goes to the one that followed it" {
  tab = open_tab("/")
  keys(tab, "w up up up left left")
  tab.type("Character", "humming")
  keys(tab, "escape w")
  expect said(tab).starts_with("A. Silent stretch. Steps 34 to 36")
}

test "W goes to a new warning that has taken the mended one's place" {
  tab = open_tab("/")
  keys(tab, "w w 3 w")
  expect said(tab).starts_with("B. Look-alike sounds. Steps 38 to 42")
}

test "once a sound is removed, O goes to the one that followed it" {
  tab = open_tab("/")
  keys(tab, "o delete o")
  expect said(tab).starts_with("Hall clock.")
}
