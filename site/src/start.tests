// How doors and sounds start out.
import test_tabs { css, open_tab }
import ./helpers { low, three_rooms }
import ./page_helpers { keys, open_level, said, saved_level, warnings_in_short }
import ./plan { DoorState, Plan }
import ./proofreading { expect_text_matches_drawing }
import ./sample

with test_tabs

test "a door is locked by keyboard, and is then drawn, listed and spoken of as locked" {
  tab = open_level(three_rooms())
  keys(tab, "shift+d enter tab space")
  expect said(tab) == "Locked door 1." and tab.is_checked("Locked") and not tab.is_checked("Open")
  expect tab.texts(css("#text-doors small"))[1]
    == "Locked, between West and Middle, column 6, row 3."
  expect tab.attribute(css(".padlock"), "transform") == "translate(65 35) translate(0 0)"
  expect_text_matches_drawing(tab)
  keys(tab, "escape left right")
  expect said(tab).starts_with("Column 6, row 3. Door 1, locked, between West and Middle.")
  tab.click("Locked")
  expect said(tab) == "Unlocked door 1." and saved_level(tab).doors[0].state == :closed
  expect tab.count(css(".padlock")) == 0
}

test "a locked door passes sound as a closed one does, outlasts a reload, and D opens it" {
  var level = Plan { ..three_rooms(), sounds: [low("Clock", 9, 50, :ticking)] }
  level.doors[0].state = each(DoorState.closed, DoorState.locked)
  tab = open_level(level)
  tab.reload()
  keys(tab, "shift+d left h")
  expect said(tab)
    == "Column 5, row 3. Clock to the east through {level.doors[0].state.name} door 1, 34 dB."
  keys(tab, "right d")
  expect said(tab) == "Opened door 1." and saved_level(tab).doors[0].state == :open
}

test "locking the sample's door 4 ends the route at stop 3" {
  tab = open_tab("/")
  keys(tab, "shift+d shift+d shift+d shift+d enter tab space")
  expect said(tab) == "Locked door 4. 4 warnings, up from 3."
  expect tab.is_visible("A sound to steer by at 37 of 40 steps")
  expect warnings_in_short(tab) == [
    "A. Look-alike sounds Steps 21 to 31",
    "B. Silent stretch Steps 34 to 36",
    "C. Missed clue Music box can't be heard anywhere on the route.",
    "D. No way through Locked doors bar every way from stop 3 to stop 4",
  ]
  expect tab.texts(css("#text-warnings small")).last()
    == "Locked doors bar every way from stop 3 to stop 4, so the route ends early."
  expect_text_matches_drawing(tab)
}

test "a clue that starts off is drawn, listed and spoken of as off, and is missed" {
  tab = open_tab("/")
  keys(tab, "o o o o o o o enter")
  tab.press_in("On at the start", "space")
  expect said(tab) == "Made Music box start off. Still 3 warnings, with changes."
  expect tab.texts(css("#text-sounds small")).last()
    == "A chiming clue sound, 49 dB, 1 kHz to 2 kHz. In Vault, column 10, row 15. Off at the start."
  expect warnings_in_short(tab) == [
    "A. Look-alike sounds Steps 21 to 31",
    "B. Silent stretch Steps 34 to 36",
    "C. Missed clue Music box can't be heard anywhere on the route.",
  ]
  expect tab.count(css(".slash")) == 1 and tab.count(css("[data-name='Music box'] .slash")) == 1
  expect_text_matches_drawing(tab)
  keys(tab, "escape up down")
  expect said(tab)
    == "Column 10, row 15. Music box, off. Vault. Steer by Bellows to the east through door 5, 31 dB."
  keys(tab, "ctrl+z")
  expect saved_level(tab) == sample.clockmakers_house() and tab.is_checked("On at the start")
}
