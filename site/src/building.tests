import test_tabs { css, open_tab }
import ./helpers { at, hall_with_radio, three_rooms, with_duckers }
import ./page_helpers { keys, open_level, said, saved_level }
import ./proofreading { expect_text_matches_drawing }
import ./sample

with test_tabs

// The cursor starts in column 15, row 4.
test "a route is silent until a landmark is placed" {
  tab = open_level(three_rooms())
  keys(tab, "t")
  expect said(tab) == "Added stop 1 at column 15, row 4. 1 warning, up from 0."
  keys(tab, "t")
  expect said(tab) == "Added stop 2 at column 15, row 4."
  keys(tab, "up 1")
  expect said(tab) == "Added Fountain in East. No warnings are left."
  keys(tab, "+ = -")
  expect said(tab) == "Made Fountain a splashing landmark sound, 59 dB, 500 Hz to 4 kHz."
  expect_text_matches_drawing(tab)
}

test "D adds a door only in a shared wall, and then closes and opens it" {
  tab = open_level(three_rooms())
  keys(tab, "d")
  expect said(tab) == "A door goes in a wall that has a room on each side."
  keys(tab, "shift+left d")
  expect said(tab) == "Added door 3, open, between Middle and East."
  keys(tab, "d")
  expect said(tab) == "Closed door 3." and tab.count(css(".door.closed")) == 1
  keys(tab, "d 3")
  expect said(tab) == "Added Humming door in the doorway between Middle and East."
  expect tab.count(css(".door.closed")) == 0
}

test "removing a room says what goes with it, and Undo brings it all back" {
  tab = open_tab("/")
  entries = tab.texts(css(".entry"))
  deed = "Removed Hall. That also removes 2 doors and 1 sound."
  keys(tab, "delete")
  expect said(tab) == "{deed} 2 warnings, down from 3."
  expect_text_matches_drawing(tab)
  keys(tab, "delete")
  expect said(tab) == "There's nothing here to remove."
  keys(tab, "ctrl+z")
  expect said(tab) == "Undone: {deed}" and tab.texts(css(".entry")) == entries
  keys(tab, "ctrl+z")
  expect said(tab) == "There's nothing to undo."
  keys(tab, "ctrl+shift+z")
  expect said(tab) == "Redone: {deed}" and tab.count(css(".floor")) == 5
}

test "one move takes a door, its hum and their changes, and the rest are renumbered" {
  var house = sample.clockmakers_house()
  house.stops[1].changes = [:door(3, :open), :door(4, :closed), :sound(4, false), :sound(6, false)]
  tab = open_level(house)
  keys(tab, "o o o o o up right g right enter")
  expect said(tab)
    == "Moved Passage 1 east. That also removes 1 door, 1 sound and 2 changes. Still 4 warnings, with changes."
  expect tab.texts(css("#text-stops .entry small"))[1]
    .ends_with(" Then door 4 is closed and Music box is off.")
  keys(tab, "o")
  expect said(tab).starts_with("Bellows.")
}

test "a key with nothing to do says why, and leaves the level alone" {
  tab = open_tab("/")
  for (presses, answer) in [
    ("+", "There's no sound on this square."),
    ("o o o o o -", "Loudness goes from 35 to 90 dB."),
    ("ctrl+shift+z", "There's nothing to redo."),
    ("up s", "Go inside a room to resize it."),
    ("g", "There's nothing here to move."),
  ] {
    keys(tab, presses)
    expect said(tab) == answer and saved_level(tab) == sample.clockmakers_house()
  }
}

test "a change to only what a silent stretch or a missed clue is blamed on isn't announced" {
  // Bird ducks at the same steps as Radio, and both take the clue away.
  var hall = with_duckers(hall_with_radio(), [1])
  hall.sounds.push(Sound { ..hall.sounds[1], name: "Bird", at: at(18, 3), ducks_others: false })
  hall.sounds.push(Sound { ..Sound(:chiming, at(20, 1)), loudness: 35, role: :clue })
  tab = open_level(hall)
  keys(tab, "o o o")
  tab.click("Ducks the others")
  expect said(tab) == "Made Bird duck the others."
  expect tab.texts(css("#text-warnings .entry small"))
      .map(detail => detail.contains("Ducking by Radio and Bird"))
    == [true, true]
}
