import test_tabs { css, open_tab }
import ./helpers { at, room, stop_at, stops_on, three_rooms }
import ./page_helpers { go_to_entry, go_to_stop, keys, open_level, said, saved_level }
import ./proofreading { expect_text_matches_drawing }
import ./plan { Door, Plan }
import ./sample
import ./sound { Sound }

with test_tabs

// In these tests, the cursor starts in column 15, row 4.
test "a route is silent until a landmark is placed" {
  tab = open_level(three_rooms())
  keys(tab, "t")
  expect said(tab) == "Added stop 1 at column 15, row 4. 1 warning, up from 0."
  keys(tab, "t")
  expect said(tab) == "Added stop 2 at column 15, row 4."
  keys(tab, "up 1")
  expect said(tab) == "Added Fountain in East. No warnings are left."
  keys(tab, "+ = -")
  expect said(tab) == "Made Fountain a splashing landmark sound, 59 dB, 500 Hz to 4 kHz."
  expect_text_matches_drawing(tab)
}

test "D adds a door only in a shared wall, and then closes and opens it" {
  tab = open_level(three_rooms())
  keys(tab, "d")
  expect said(tab) == "A door goes in a wall that has a room on each side."
  keys(tab, "shift+left d")
  expect said(tab) == "Added door 3, open, between Middle and East."
  keys(tab, "d")
  expect said(tab) == "Closed door 3." and tab.count(css(".door.closed")) == 1
  keys(tab, "d 3")
  expect said(tab) == "Added Humming door in the doorway between Middle and East."
  expect tab.count(css(".door.closed")) == 0
}

test "removing a room says what goes with it, and Undo brings it all back" {
  tab = open_tab("/")
  entries = tab.texts(css(".entry"))
  deed = "Removed Hall. That also removes 2 doors and 1 sound."
  keys(tab, "delete")
  expect said(tab) == "{deed} 2 warnings, down from 3."
  expect_text_matches_drawing(tab)
  keys(tab, "delete")
  expect said(tab) == "There's nothing here to remove."
  keys(tab, "ctrl+z")
  expect said(tab) == "Undone: {deed}" and tab.texts(css(".entry")) == entries
  keys(tab, "ctrl+z")
  expect said(tab) == "There's nothing to undo."
  keys(tab, "ctrl+shift+z")
  expect said(tab) == "Redone: {deed}" and tab.count(css(".floor")) == 5
}

test "the level outlasts a reload, and Undo never erases another tab's work" {
  tab = open_tab("/")
  keys(tab, "6")
  tab.reload()
  keys(tab, "up 6")
  keys(open_tab("/"), "down 8")
  keys(tab, "ctrl+z")
  expect tab.texts(css("#text-sounds strong"))[7..] == ["Bird", "Bird 2", "Engine"]
}

test "a saved level with a flaw gives way to the sample, and the page says so" {
  tab = open_level(Plan { ..three_rooms(), stops: [stop_at(30, 15)] })
  expect tab.count(css(".floor")) == 6
  expect tab.has_text(css(".alert"), "The level saved in this browser couldn't be read")
}

test "work goes on when the browser's storage is full" {
  tab = open_tab("/")
  tab.set_storage_full(true)
  keys(tab, "6 up 6")
  expect tab.texts(css("#text-sounds strong"))[7..] == ["Bird", "Bird 2"]
}

test "the sample's humming door is moved by going to the door, and takes its hum along" {
  tab = open_tab("/")
  keys(tab, "shift+d shift+d shift+d shift+d g up enter")
  expect said(tab).starts_with("Moved Door 4 1 north.")
  level = saved_level(tab)
  expect level.doors[3].at == at(27, 15) and level.sounds[4].at == at(27, 15)
}

test "removing a stop that's under the fountain leaves the fountain" {
  tab = open_tab("/")
  keys(tab, "o t")
  go_to_stop(tab, 5)
  keys(tab, "delete")
  expect said(tab).starts_with("Removed Stop 5.") and saved_level(tab) == sample.clockmakers_house()
}

// It has every pile: a sound, a stop or both, on a door and in a room of one square.
fn piled_up() -> Plan {
  cells = List.filled_by(7, index => at(index + 1, 1))
  Plan {
    ..Plan(),
    rooms: [0, 2, 4, 6].map(index => room("Room {index}", cells[index], cells[index])),
    doors: [1, 3, 5].map(index => Door { at: cells[index] }),
    sounds: [0, 1, 2, 3].map(index => Sound {
      ..Sound(:ticking, cells[index]),
      name: "Tick {index}",
    }),
    stops: stops_on(cells[2..6]),
  }
}

test "whatever shares its square, an entry's own thing is what's edited, grabbed and removed" {
  set_time_limit(120s)
  (section, heading) = each(
    ("sounds", "This sound"),
    ("stops", "Changes at stop"),
    ("doors", "This door"),
    ("rooms", "This room"),
  )
  tab = open_level(piled_up())
  for index, title in tab.texts(css("#text-{section} .entry strong")) {
    go_to_entry(tab, section, index + 1)
    number = if section == "stops" { " {index + 1}" } else { "" }
    expect tab.texts(css(".inspector h2")) == [heading + number]
    keys(tab, "g")
    expect said(tab).contains("Carrying {title},")
    keys(tab, "escape delete")
    expect said(tab).starts_with("Removed {title}.")
    keys(tab, "ctrl+z")
  }
}

test "a chosen door stays chosen as it's moved and opened, until the cursor leaves it" {
  tab = open_tab("/")
  keys(tab, "shift+d shift+d shift+d shift+d g up enter")
  tab.click("Open")
  expect said(tab).starts_with("Opened door 4.") and tab.is_checked("Open")
  keys(tab, "escape left right")
  expect tab.texts(css(".inspector h2")) == ["This sound"]
}

test "a sound that's placed on a chosen door is the one that Enter edits" {
  tab = open_tab("/")
  keys(tab, "shift+d 3 enter")
  expect tab.is_focused("Name") and tab.value("Name") == "Humming door 2"
}
