// The browser's own undo, in the name fields. The simulated browser has none, so these use
// Chromium.
import json
import random
import test_tabs
import ./page_helpers { go_to_entry, keys, open_in_chromium, saved_level }
import ./plan { Plan }
import ./sample

with test_tabs

test "Ctrl+Z in one room's name doesn't take back what was typed in another's" {
  tab = open_in_chromium()
  keys(tab, "shift+r shift+r enter ctrl+a delete escape shift+r enter ctrl+z")
  expect saved_level(tab).rooms[1..3].map(room => room.name) == ["", "Library"]
  expect tab.value("Name") == "Library"
}

test "Ctrl+Z in a name takes back a letter that was typed there" {
  tab = open_in_chromium()
  keys(tab, "shift+r shift+r enter end s")
  expect saved_level(tab).rooms[1].name == "Halls"
  keys(tab, "ctrl+z")
  expect saved_level(tab).rooms[1].name == "Hall"
}

fn names(level: Plan) -> List<Text> {
  level.rooms.map(room => room.name) + level.sounds.map(sound => sound.name)
}

test "whatever was typed or undone before, Ctrl+Z in a name gives only a name that the thing had" {
  // It types and undoes ten times in Chromium.
  set_time_limit(120s)

  var rng = random.new(each(0..3))
  tab = open_in_chromium()
  var known = names(saved_level(tab)).map(name => List.filled(1, name))
  for _ in 0..10 {
    // These are two rooms and a sound.
    (section, number, place) = [("rooms", 2, 1), ("rooms", 3, 2), ("sounds", 1, 6)][rng.below(3)]
    go_to_entry(tab, section, number)
    presses = ["ctrl+a delete", "end x", "end backspace"][rng.below(3)]
    keys(tab, "enter {presses}")
    known[place].push(names(saved_level(tab))[place])
    if rng.below(3) == 0 { keys(tab, "escape ctrl+z enter") }
    for _ in 0..rng.below(4) {
      before = names(saved_level(tab))
      tab.press_in("Name", "ctrl+z")
      var after = names(saved_level(tab))
      expect known[place].has(after[place]) and tab.value("Name") == after[place]
      after[place] = before[place]
      expect after == before
    }
  }
}

test "a name that has been changed from elsewhere doesn't get its old typing back" {
  tab = open_in_chromium()
  keys(tab, "{each("shift+r", "o", "up up up")} enter ctrl+a delete")
  if each(true, false) {
    keys(tab, "escape ctrl+z enter")
  } else {
    tab.store(:local, "level", json.encode(sample.clockmakers_house()))
  }

  keys(tab, "ctrl+z")
  expect saved_level(tab) == sample.clockmakers_house() and tab.is_focused("Name")
}

test "two rooms with one name don't share their typing" {
  tab = open_in_chromium()
  keys(tab, "shift+r enter ctrl+a delete escape shift+r enter ctrl+a delete escape")
  keys(tab, "shift+r shift+r shift+r shift+r shift+r enter ctrl+z")
  expect saved_level(tab).rooms[0].name != "Hall" and saved_level(tab).rooms[1].name == ""
}
