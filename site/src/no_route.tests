// A level with no route has no warnings, and mustn't be taken for one that has passed.
import random
import test_tabs { css, open_tab }
import ./commands
import ./generated { any_level }
import ./helpers { at, room, sample_report, stop_at, stops_on, three_rooms }
import ./page_helpers {
  choose_in_file_menu, downloaded_report, keys, open_level, remove_entry, said, saved_level,
}
import ./plan { Plan }
import ./sample
import ./sound { Sound }

with test_tabs

const unchecked = "Nothing is checked until there's a route."

fn yard() -> Plan { Plan { ..Plan(), rooms: [room("Yard", at(1, 1), at(5, 5))] } }

test "removing the sample's stops gives no all-clear, on the page or in the report" {
  tab = open_tab("/")
  expect downloaded_report(tab) == sample_report.utf8_lossy()
  for stop in [4, 3, 2] { remove_entry(tab, "stops", stop) }
  expect said(tab) == "Removed Stop 2. 1 warning, down from 2."
  remove_entry(tab, "stops", 1)
  expect said(tab) == "Removed Stop 1. {unchecked}"
  keys(tab, "w")
  expect said(tab) == "{unchecked} Press T in a room to add a stop."
  expect tab.texts(css("#text-warnings h2")) == ["Warnings 0"] and tab.count(css(".flag")) == 0
  expect downloaded_report(tab).contains("\nWarnings (0)\n{unchecked}\n\nSounds (7)\n")
}

test "in a new empty level, W says that nothing is checked" {
  tab = open_tab("/")
  choose_in_file_menu(tab, "New empty level")
  keys(tab, "w")
  expect said(tab) == "{unchecked} Press T in a room to add a stop."
  keys(tab, "shift+t")
  expect said(tab) == "There are no stops."
}

test "removing the room that has every stop says that nothing is checked" {
  tab = open_level(Plan { ..yard(), stops: [stop_at(2, 2), stop_at(4, 4)] })
  remove_entry(tab, "rooms", 1)
  expect said(tab) == "Removed Yard. That also removes 2 stops. {unchecked}"
}

test "one stop is a route, and its loss is told even if there were no warnings" {
  fountain = Sound { ..Sound(:splashing, at(2, 2)), loudness: 56 }
  tab = open_level(Plan { ..yard(), sounds: [fountain], stops: [stop_at(4, 4)] })
  keys(tab, "w")
  expect said(tab) == "There are no warnings."
  expect downloaded_report(tab).contains("\nWarnings (0)\n\nSounds (1)\n")
  remove_entry(tab, "stops", 1)
  expect said(tab) == "Removed Stop 1. {unchecked}"
  keys(tab, "ctrl+z")
  expect said(tab) == "Undone: Removed Stop 1."
  keys(tab, "ctrl+shift+z")
  expect said(tab) == "Redone: Removed Stop 1."
}

// The cursor starts in East, at column 15, row 4. Door 2 is in that room's west wall.
test "every kind of edit that takes the last stop ends by saying that nothing is checked" {
  (stop, presses, deed) = each(
    (at(14, 2), "shift+t delete", "Removed Stop 1."),
    (at(14, 2), "delete", "Removed East. That also removes 1 door and 1 stop."),
    (at(17, 5), "s left enter", "Resized East to 4 by 5. That also removes 1 stop."),
    (at(12, 3), "shift+d shift+d delete", "Removed Door 2. That also removes 1 stop."),
    (at(12, 3), "delete", "Removed East. That also removes 1 door and 1 stop."),
    (at(12, 3), "g right enter", "Moved East 1 east. That also removes 1 door and 1 stop."),
  )

  // Without the fountain the stop is silent, which is a warning.
  fountain = Sound(:splashing, at(9, 3))
  tab = open_level(Plan {
    ..three_rooms(),
    sounds: [fountain][..each(0, 1)],
    stops: stops_on([stop]),
  })

  keys(tab, presses)
  expect said(tab) == "{deed} {unchecked}"
}

test "as a level is taken apart, the page and the report say so just when nothing is checked" {
  seed = u16(each(0..8))
  var rng = random.new(seed)
  tab = open_level(any_level(seed))
  while saved_level(tab).stops.size > 0 {
    section = ["stops", "stops", "doors", "rooms"][rng.below(4)]
    count = tab.count(css("#text-{section} .entry"))
    if count == 0 { continue }
    remove_entry(tab, section, 1 + rng.below(count))
    has_no_route = saved_level(tab).stops.is_empty()
    expect said(tab).ends_with(unchecked) == has_no_route
    if has_no_route { expect not said(tab).contains("warning") }
    keys(tab, "w")
    told = [said(tab), tab.texts(css("#text-warnings"))[0], downloaded_report(tab)]
    expect told.filter(text => text.contains(unchecked) != has_no_route) == []
  }
}

// The test goes by the list of commands, so it covers one that's added later.
test "with no route, no command speaks of warnings without saying that nothing is checked" {
  // It presses every key in one run, and L needs Chromium.
  set_time_limit(120s)

  tab = open_level(Plan { ..sample.clockmakers_house(), stops: [] })
  keys(tab, "o")
  for command in commands.on_the_plan() {
    if command.id == :add_stop { continue }
    tab.press_in(css("#plan"), command.keys.replace("plus", "+"))
    if command.id == :visit_next(:warnings) or said(tab).contains("warning") {
      expect said(tab).contains(unchecked)
    } else {
      expect not said(tab).contains(unchecked)
    }

    keys(tab, "escape")
  }
}
