// A level with no route has no warnings, and mustn't be taken for one that has passed.
import test_tabs { BrowserTab, css, open_tab }
import ./helpers { at, room }
import ./page_helpers { download_report, keys, open_level, said }
import ./plan { Plan }
import ./sound { Sound }

with test_tabs

const unchecked = "Nothing is checked until there's a route."
const sample_report: [u8] = embed "golden/sample_report.txt"

fn remove_entry(tab: BrowserTab, section: Str, number: Int) {
  tab.click(css("#text-{section} li:nth-child({number}) .entry"))
  keys(tab, "delete")
}

fn yard() -> Plan { Plan { ..Plan(), rooms: [room("Yard", at(1, 1), at(5, 5))] } }

test "removing the sample's stops gives no all-clear, on the page or in the report" {
  tab = open_tab("/")
  expect download_report(tab) == sample_report.utf8_lossy()
  for stop in [4, 3, 2] { remove_entry(tab, "stops", stop) }
  expect said(tab) == "Removed Stop 2. 1 warning, down from 2."
  remove_entry(tab, "stops", 1)
  expect said(tab) == "Removed Stop 1. {unchecked}"
  keys(tab, "w")
  expect said(tab) == "{unchecked} Press T in a room to add a stop."
  expect tab.texts(css("#text-warnings h2")) == ["Warnings 0"] and tab.count(css(".flag")) == 0
  expect download_report(tab).contains("\nWarnings (0)\n{unchecked}\n\nSounds (7)\n")
}

test "in a new empty level, W says that nothing is checked" {
  tab = open_tab("/")
  tab.click("File")
  tab.click("New empty level")
  keys(tab, "w")
  expect said(tab) == "{unchecked} Press T in a room to add a stop."
  keys(tab, "shift+t")
  expect said(tab) == "There are no stops."
}

test "removing the room that has every stop says that nothing is checked" {
  tab = open_level(Plan { ..yard(), stops: [at(2, 2), at(4, 4)] })
  remove_entry(tab, "rooms", 1)
  expect said(tab) == "Removed Yard. That also removes 2 stops. {unchecked}"
}

test "one stop is a route, and its loss is told even if there were no warnings" {
  fountain = Sound { ..Sound(:splashing, at(2, 2)), loudness: 56 }
  tab = open_level(Plan { ..yard(), sounds: [fountain], stops: [at(4, 4)] })
  keys(tab, "w")
  expect said(tab) == "There are no warnings."
  expect download_report(tab).contains("\nWarnings (0)\n\nSounds (1)\n")
  remove_entry(tab, "stops", 1)
  expect said(tab) == "Removed Stop 1. {unchecked}"
  keys(tab, "ctrl+z")
  expect said(tab) == "Undone: Removed Stop 1."
  keys(tab, "ctrl+shift+z")
  expect said(tab) == "Redone: Removed Stop 1."
}
