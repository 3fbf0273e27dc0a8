// Which thing the commands take, where several share a square.
import json
import random
import test_tabs { BrowserTab, css, open_tab }
import ./helpers { at, low, room, stop_at, stops_on, straight_walk }
import ./mouse { click_on, drag }
import ./page_helpers { go_to_entry, go_to_stop, keys, open_level, said, saved_level }
import ./plan { Door, DoorState, Plan, Thing }
import ./sample
import ./sound { Sound }

with test_tabs

// The heading of the fields, which are for the thing that commands take.
fn fields(tab: BrowserTab) -> Text { tab.texts(css(".inspector h2")).join("") }

test "the sample's humming door is moved by going to the door, and takes its hum along" {
  tab = open_tab("/")
  keys(tab, "shift+d shift+d shift+d shift+d g up enter")
  expect said(tab).starts_with("Moved Door 4 1 north.")
  level = saved_level(tab)
  expect level.doors[3].at == at(27, 15) and level.sounds[4].at == at(27, 15)
}

test "removing a stop that's under the fountain leaves the fountain" {
  tab = open_tab("/")
  keys(tab, "o t")
  go_to_stop(tab, 5)
  keys(tab, "delete")
  expect said(tab).starts_with("Removed Stop 5.") and saved_level(tab) == sample.clockmakers_house()
}

// It has every pile: a sound, a stop or both, on a door and in a room of one square.
fn piled_up() -> Plan {
  cells = List.filled_by(7, index => at(index + 1, 1))
  Plan {
    ..Plan(),
    rooms: [0, 2, 4, 6].map(index => room("Room {index}", cells[index], cells[index])),
    doors: [1, 3, 5].map(index => Door { at: cells[index] }),
    sounds: [0, 1, 2, 3].map(index => Sound {
      ..Sound(:ticking, cells[index]),
      name: "Tick {index}",
    }),
    stops: stops_on(cells[2..6]),
  }
}

test "whatever shares its square, an entry's own thing is what's edited, grabbed and removed" {
  (section, heading) = each(
    ("sounds", "This sound"),
    ("stops", "Changes at stop"),
    ("doors", "This door"),
    ("rooms", "This room"),
  )
  tab = open_level(piled_up())
  for index, title in tab.texts(css("#text-{section} .entry strong")) {
    go_to_entry(tab, section, index + 1)
    number = if section == "stops" { " {index + 1}" } else { "" }
    expect fields(tab) == heading + number
    keys(tab, "g")
    expect said(tab).contains("Carrying {title},")
    keys(tab, "escape delete")
    expect said(tab).starts_with("Removed {title}.")
    keys(tab, "ctrl+z")
  }
}

test "a chosen door stays chosen as it's moved and opened, until the cursor leaves it" {
  tab = open_tab("/")
  keys(tab, "shift+d shift+d shift+d shift+d g up enter")
  tab.click("Open")
  expect said(tab).starts_with("Opened door 4.") and tab.is_checked("Open")
  keys(tab, "escape left right")
  expect fields(tab) == "This sound"
}

test "a sound that's placed on a chosen door is the one that Enter edits" {
  tab = open_tab("/")
  keys(tab, "shift+d 3 enter")
  expect tab.is_focused("Name") and tab.value("Name") == "Humming door 2"
}

test "on a shared square, commands take the stop that was gone to, or else the latest" {
  tab = open_level(Plan {
    ..straight_walk([]),
    stops: [stop_at(15, 3), stop_at(17, 3), stop_at(15, 3)],
  })

  keys(tab, "up")
  expect said(tab) == "Column 15, row 3. Stop 3. Stop 1. East. No landmark to steer by."
  keys(tab, "delete")
  expect saved_level(tab).stops == [stop_at(15, 3), stop_at(17, 3)]
  keys(tab, "ctrl+z shift+t g up enter")
  expect saved_level(tab).stops == [stop_at(15, 2), stop_at(17, 3), stop_at(15, 3)]
}

// The sample with a stop 5 on stop 4's square, which closes door 1.
fn with_fifth_stop() -> BrowserTab {
  tab = open_tab("/")
  keys(tab, "shift+t shift+t shift+t shift+t t")
  tab.click("Add change")
  expect said(tab).starts_with("Made stop 5 close door 1.")
  keys(tab, "escape")
  tab
}

test "once the stop that was gone to is removed, commands take the top one" {
  tab = with_fifth_stop()
  go_to_stop(tab, 4)
  keys(tab, "delete t")
  expect fields(tab) == "Changes at stop 5"
  keys(tab, "delete")
  expect said(tab) == "Removed Stop 5."
}

test "Undo gives back a choice that a new sound had covered" {
  tab = open_tab("/")
  keys(tab, "shift+t shift+t shift+t shift+t t")
  go_to_stop(tab, 4)
  keys(tab, "2")
  expect said(tab) == "Added Clock in Vault." and fields(tab) == "This sound"
  keys(tab, "ctrl+z")
  expect fields(tab) == "Changes at stop 4"
}

test "grabbing a stop that was come to by the arrows doesn't choose it" {
  tab = open_tab("/")
  keys(tab, "shift+t shift+t shift+t up down g {"left ".repeat(19)}enter delete")
  expect said(tab) == "Removed Stop 4."
}

test "a stop stays chosen when it's carried onto a later one" {
  tab = open_tab("/")
  keys(tab, "shift+t shift+t shift+t g {"left ".repeat(19)}enter delete")
  expect said(tab).starts_with("Removed Stop 3.")
}

test "a stop stays chosen when it's moved up the order" {
  tab = with_fifth_stop()
  keys(tab, "shift+t")
  tab.focus("Move stop 5 at column 10, row 16")
  keys(tab, "space up space")
  expect fields(tab) == "Changes at stop 4" and tab.is_visible("Remove the change to Door 1")
}

test "of two stops that are just alike, the one that was gone to stays chosen as they're swapped" {
  tab = open_level(Plan { ..straight_walk([]), stops: [stop_at(1, 3), stop_at(1, 3)] })
  go_to_stop(tab, 2)
  tab.focus("Move stop 2 at column 1, row 3")
  keys(tab, "space up space")
  expect fields(tab) == "Changes at stop 1" and tab.is_disabled("Undo")
}

test "a stop that was left behind by a canceled move isn't chosen again when a sound is put on it" {
  tab = open_level(straight_walk([low("Clock", 2, 50, :ticking)]))
  keys(tab, "shift+t g right escape g left enter delete")
  expect said(tab).starts_with("Removed Clock.")
}

test "a drag takes the stop that was gone to from under the fountain, and a click lets it go" {
  tab = open_tab("/")
  keys(tab, "o t shift+t shift+t shift+t shift+t shift+t")
  drag(tab, at(6, 4), at(8, 4))
  expect said(tab).starts_with("Moved Stop 5 2 east.")
  drag(tab, at(8, 4), at(6, 4))
  expect fields(tab) == "Changes at stop 5"
  click_on(tab, at(6, 4))
  expect fields(tab) == "This sound"
}

// Six stops on three squares, one of which has a sound. Each stop's change tells it from the rest.
fn crowded() -> Plan {
  stops = List.filled_by(6, index => {
    stop_at(2 + index % 3, 3, changes: [:door(index % 2, DoorState.all[index / 2])])
  })

  Plan { ..straight_walk([low("Clock", 3, 50, :ticking)]), stops }
}

test "through any edits, commands take the stop that was gone to while it lasts, or the top thing" {
  // It makes 14 edits in Chromium.
  set_time_limit(120s)

  var rng = random.new(each(0..4)), gone_to = crowded().stops[0].changes, column = 2
  tab = open_level(crowded())
  go_to_stop(tab, 1)
  for _ in 0..14 {
    var level = saved_level(tab)
    if level.stops.size < 2 { break }
    pick = rng.below(level.stops.size)
    is_there = level.stops.any(stop => stop.changes == gone_to)
    match rng.below(6) {
      0 if level.stops[pick].changes.size > 0 => {
        go_to_stop(tab, pick + 1)
        (gone_to, column) = (level.stops[pick].changes, level.stops[pick].at.x)
      }
      1 if is_there => {
        tab.press_in(css("#plan"), "g")
        keys(tab, if column == 4 { "left left enter" } else { "right enter" })
        column = if column == 4 { 2 } else { column + 1 }
      }
      2 if is_there => {
        tab.press_in(css("#plan"), "delete")
        expect saved_level(tab).stops == level.stops.filter(stop => stop.changes != gone_to)
        keys(tab, ["ctrl+z", "t"][rng.below(2)])
      }
      3 if level.stops[pick].changes.size > 0 => {
        // Another tab removes a stop.
        _ = level.stops.remove(pick)
        tab.store(:local, "level", json.encode(level))
      }
      else => {
        tab.focus(css("#text-stops li:nth-child({pick + 1}) button:not(.entry)"))
        keys(tab, if pick == 0 { "space down space" } else { "space up space" })
      }
    }

    level = saved_level(tab)
    wanted = level.stops.find_where(stop => stop.changes == gone_to).map(index => Thing.stop(index))
    expect fields(tab) == match wanted else level.things_at(at(column, 3))[0] {
      :stop(index) => "Changes at stop {index + 1}"
      :sound(_) => "This sound"
      else => "This room"
    }
  }
}
